# Payment terms, to share between jobs.

# The agreed rate for each foot, and a quarter more where the ground is sensitive.
fn easement(signed, sensitive) {
  let extra = 25% * price(signed & sensitive, s => s.rate)
  return round(price(signed, s => s.rate) + extra)
}

# $20 for each rod of cropland that's crossed, or part of one.
fn crop_damage(signed) {
  let rods = length(signed.where(s => s.use == "crop")) / 16.5
  return round_up(rods) * $20
}
