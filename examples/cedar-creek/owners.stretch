# Markers 40+00 to 42+00 come twice, and 80+00 jumps to 85+00.
line 0+00 to 42+00, 40+00 to 80+00, 85+00 to 120+00

table wetlands
  | id  | from  | to
  | W-1 | 39+00 | 43+00
  | W-2 | 79+00 | 86+00

let buffers = widen(wetlands, 50)

report "Permission by owner" for land in parcels by owner {
  let signed = land & agreements matching owner
  total "Land" = length(land)
  total "Signed" = length(signed)
  total "Gaps" = land - agreements matching owner
  total "Payment" = easement(signed, buffers) + crop_damage(signed)
}
