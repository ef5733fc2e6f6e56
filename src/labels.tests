import ./scripts { on_line, run, surveyed }

test "a label is read if every record that has it agrees" {
  expect surveyed("let s = parcels & agreements & 20+00 to 50+00 print s.owner, s.rate")
    == "Boyd $3.00"
  expect on_line(
    "table t\n| id | from | to | Owner Name\n| 007 | 1+00 | 2+00 | Lot #4\nprint t.id, t.owner_name"
  ) == "007 Lot #4"
}

test "records that disagree are refused, until the script names a table" {
  expect surveyed("print agreements.rate")
    == "s:1: `rate` is the amount $2.00 in agreements A-1, but the amount $3.00 in agreements A-2"

  both = "let s = parcels & agreements & 10+00 to 12+00"
  expect surveyed("{both} print s.parcels.owner, s.agreements.owner") == "Boyd Ames"
  expect surveyed("{both} print s.owner")
    == "s:1: `owner` is the text \"Boyd\" in parcels P-2, but the text \"Ames\" in agreements A-1. "
      + "Say which table you mean, as in `parcels.owner`"
}

test "a missing label is refused" {
  expect surveyed("print parcels.rate") == "s:1: there's no `rate` in parcels P-1"
  expect surveyed("print line.owner") == "s:1: there's no `owner` in a stretch with no record"
  expect surveyed("print (line - line).owner")
    == "s:1: there are no stretches here to read `owner` from"
  expect on_line("table t\n| id | from | to | rate\n| a | 1+00 | 2+00 |\nprint t.rate")
    == "s:4: there's no `rate` in t a"
}

test "the records that chose a stretch don't lend it their labels" {
  chosen = "let s = if length(agreements) > 0 then parcels & 0+00 to 1+00 else line"
  expect surveyed(chosen + ` print s, s.id, s.agreements, values(s, "rate")`)
    == "0+00 to 1+00 (parcels P-1) P-1 nothing []"
  expect surveyed("print (start(parcels) to end(parcels)).owner")
    == "s:1: there's no `owner` in a stretch with no record"
}

// Each way for a script to read a label, with `LABEL` in its place.
const readings: List<Text> = [
  "print (agreements & 20+00 to 50+00).LABEL",
  "print parcels & agreements matching LABEL",
  "print parcels - agreements matching LABEL",
  `print values(agreements, "LABEL")`,
  `report "T" for s in parcels by LABEL { show "Length" = s }`,
]

test "however a label is read, it's refused by name unless a table has it" (changes: List<u8>) {
  var drawn = copy "owner".bytes
  for at, change in changes.first_items(5) {
    if change % 2 == 1 { drawn[at] = "owner_OWNER"[Int(change) % 11] }
  }

  for label in [drawn.utf8_lossy(), "from", "to"] {
    for reading in readings {
      answer = surveyed(reading.replace("LABEL", label))
      expect answer.contains("`{label}`") == (label != "owner")
    }
  }
}

// A-2 has a blank owner. A-3 has a blank rate, and lies inside A-1.
fn with_blanks(script: Str) -> Text {
  on_line("""
    table parcels
      | id  | from  | to    | owner
      | P-1 | 0+00  | 10+00 | Ames
      | P-2 | 10+00 | 20+00 | Boyd
    table agreements
      | id  | from  | to    | owner | rate
      | A-1 | 0+00  | 10+00 | Ames  | $2.00
      | A-2 | 10+00 | 20+00 |       | $3.00
      | A-3 | 4+00  | 6+00  | Ames  |
    {script}
    """)
}

test "a blank cell doesn't take another record's value" {
  expect with_blanks("let listed = agreements & parcels print parcels - listed matching owner")
    == "s:10: there's no `owner` in agreements A-2"
  expect with_blanks("print price(agreements, s => s.rate)")
    == "s:10: there's no `rate` in agreements A-3"
}

test "records with a blank can be picked out, or left out" {
  script = `print agreements.where(a => count(values(a, "rate")) == 0) `
    + `let rated = agreements.where(a => count(values(a, "rate")) > 0) `
    + "print price(parcels & rated, s => s.rate) "
    + "print (parcels & agreements & 10+00 to 20+00).parcels.owner "
    + `print values(flatten(agreements), "rate")`
  expect with_blanks(script) == "4+00 to 6+00 (agreements A-3)\n$5,000.00\nBoyd\n[$2.00, $3.00]"
}

test "wherever a label is needed, a blank behind the stretch is refused by name" {
  // Each has A-2 behind it, and a parcel that has an owner.
  both = each(
    "agreements & parcels",
    "parcels & agreements",
    "flatten(parcels + agreements)",
    "widen(parcels & agreements, 1) - 0+00 to 11+00",
  )
  reading = each(
    "print s.owner",
    "print price(s, part => if part.owner == \"Boyd\" then $1 else $2)",
    "print s & parcels matching owner",
    "print s - parcels matching owner",
    "print parcels & s matching owner",
    "print parcels - s matching owner",
    `report "T" for land in s by owner { show "Length" = land }`,
  )
  expect with_blanks("let s = {both} {reading}") == "s:10: there's no `owner` in agreements A-2"
}

test "what `where` picks is refused on the left of `&` just if a blank is among it" {
  keeps_blank = each(false, true)
  ids = if keeps_blank { `a.id != "A-3"` } else { `a.id != "A-2"` }
  picked = each("agreements", "(agreements + parcels)", "agreements.where(a => true)")
  script =
    "let s = {picked}.where(a => {ids}) print length(s & (parcels & 0+00 to 1+00) matching owner)"
  expect with_blanks(script)
    == if keeps_blank { "s:10: there's no `owner` in agreements A-2" } else { "100" }
}

test "a label is just what its cell says, even in a row that begins with `#`" {
  parcels = "id,from,to,owner\nP-1,0+00,10+00,Ames\n"
  agreements = """
    id,from,to,owner,bonus,fee,width
    A-1,0+00,4+00,Ames,$500,$0,50 ft
    # A-2,6+00,11+00,Ames,$500,0%,100 ft
    A-3,12+00,15+00,,$70,$0,75 ft
    """
  job = """
    line 0+00 to 20+00
    print count(agreements), sum(agreements, a => a.bonus), sum(values(agreements, "bonus"))
    print values(agreements, "fee"), count(group(agreements, a => a.fee))
    print agreements.where(a => a.width >= "50 ft")
    print agreements.where(a => count(values(a, "owner")) > 0) & parcels matching owner
    """
  expect run([("s", job), ("parcels.csv", parcels), ("agreements.csv", agreements)]) == """
    3 $1,070.00 $570.00
    [$0.00, 0] 1
    0+00 to 4+00 (agreements A-1), 12+00 to 15+00 (agreements A-3)
    0+00 to 4+00 (parcels P-1; agreements A-1), 6+00 to 10+00 (parcels P-1; agreements # A-2)
    """
}
