// However a script is damaged, the program answers or refuses it.
import tasks
import ./scripts { cut_records, outcome, r1, r2, surveyed, two_legs }

// Makes up to three changes, each of which replaces one byte or deletes it, and runs what's left.
fn run_damaged(script: Str, changes: [(u16, u8?)], run: fn(Str) -> Text) {
  var bytes = copy script.bytes
  for (position, new_byte) in changes.first_items(3) {
    at = Int(position) % bytes.size
    if new_byte is some(byte) { bytes[at] = byte } else { _ = bytes.remove(at) }
  }

  _ = tasks.isolated(
    limits: tasks.Limits { cpu: :total(5s), memory: 1 << 28 },
    () => run(bytes.utf8_lossy()).size,
  )
}

const every_feature = """
  table wetlands
    | id  | from    | to    | share
    | W-1 | 41+00@2 | 86+00 | 12.5%
  fn fee(s) \{ let n = length(s) return if n > 0 and true then round($1 / 3 * n, $5) else -$1 }
  print runs(parcels).map(r => [start(r) + 1, end(r), fee(r)]), max(values(agreements, "rate"))
  print 1+00 to 2+00 & flatten(parcels).where(p => p.parcels.owner != "x") # note
  export parcels & agreements matching owner with rate, owner
  report "Owners" for land in parcels by owner \{
    let signed = land & agreements matching owner
    total "Land" = land
    total "Signed" = signed
    total "Gaps" = land - agreements matching owner
    total "Due" = price(signed, $3) + price(signed & widen(wetlands, 1, 2), $2)
  }
  """

test "the script that's damaged below is sound" {
  expect surveyed(every_feature).contains("\nTotal")
}

test "a damaged script never crashes or hangs the program" (changes: List<(u16, u8?)>) {
  run_damaged(every_feature, changes, surveyed)
}

const with_reroutes = """
  {two_legs} {r1} {r2} {cut_records}
  table t
    | id | from | to       | after_reroute
    | a  | 5+00 | 17+00@R1 | R1
  print t + abandoned, R1 - parcels, widen(t, 9), end(R2) + 1, group(abandoned, length), runs(t)
  export line + abandoned export t with after_reroute
  """

test "the script with reroutes that's damaged below is sound" {
  expect outcome(with_reroutes).starts_with("5+00 to 15+00@R1 (t a), 10+00@1 to 16+00@1")
}

// The new bytes come from the script itself, so that a changed station is often still a station.
test "a damaged script with reroutes never crashes the program" (changes: List<(u16, u16?)>) {
  own_bytes = changes.map(((position, source)) => {
    (position, source.map(from => with_reroutes[Int(from) % with_reroutes.size]))
  })

  run_damaged(with_reroutes, own_bytes, outcome)
}
