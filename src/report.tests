import ./scripts { run, surveyed }

fn by_owner(body: Str) -> Text {
  surveyed(`report "Owners" for land in parcels by owner { ` + body + " }")
}

test "a report has a summary, and then each owner's details" {
  body = `let signed = land & agreements matching owner total "Gaps" = land - signed `
    + `show "Share" = length(signed) / length(land) total "Due" = price(signed, s => s.rate)`
  expect by_owner(body) == """
    Owners

    owner   Gaps  Share         Due
    Ames   1,900   0.24   $1,200.00
    Boyd   1,000  16/21   $9,600.00
    Total  2,900         $10,800.00

    Ames
      Gaps   0+00 to 4+00          400  parcels P-1
             70+00 to 90+00      1,500  parcels P-3
      Share                       0.24  parcels P-1, P-3; agreements A-1
      Due                    $1,200.00  parcels P-1; agreements A-1

    Boyd
      Gaps   10+00 to 20+00      1,000  parcels P-2
      Share                      16/21  parcels P-2; agreements A-2, A-3
      Due                    $9,600.00  parcels P-2; agreements A-2, A-3
    """
}

test "rows can go by one table's label, and overlaps are listed once" {
  script =
    `report "T" for s in agreements & parcels & 43+00 to 50+00 by parcels.id { show "L" = s }`
  expect surveyed(script) == """
    T

    id     L
    P-2  700

    P-2
      L  43+00 to 44+00  100  parcels P-2; agreements A-2
         44+00 to 45+00  100  parcels P-2; agreements A-2, A-3
         45+00 to 50+00  500  parcels P-2; agreements A-3
    """
}

test "a report of nothing has only its headings" {
  expect surveyed(`report "T" for s in line - line by owner { total "L" = s }`)
    == "T\n\nowner  L\nTotal  0"
}

test "an owner with no payments is owed $0.00" {
  expect by_owner(`total "Due" = sum(land & 70+00 to 71+00, s => $5)`).contains("Boyd   $0.00")
}

test "a figure that can't be paid or totaled is refused, with its row" {
  expect by_owner(`total "Due" = $1 / 8`)
    == "s:1: the amount $0.125 has a fraction of a cent, so `round` it (in the row for Ames)"
  expect by_owner(`total "Who" = land.owner`)
    == "s:1: the text \"Ames\" can't be totaled, so use `show` for it (in the row for Ames)"
  expect by_owner(`total "Mixed" = if land.owner == "Ames" then $1 else 1`)
    == "s:1: `+` doesn't work on the amount $1.00 and the number 1"
}

test "no stretch is left out for want of a label" {
  expect surveyed(`report "T" for s in parcels + line by owner { show "L" = s }`)
    == "s:1: there's no `owner` in a stretch with no record"
}

// Returns the records that a report gives for a figure, where `p` is parcel P-3 and `a` is A-1.
fn cited(figure: Str) -> Text {
  script = `let a = agreements.where(s => s.id == "A-1") `
    + `report "T" for p in parcels & 70+00 to 90+00 by id { show "X" = `
    + figure
    + " }"
  output = surveyed(script)
  output.split_text("  ").last() else panic("there's a figure")
}

test "a figure names the records that went into it, and no others" {
  expect cited("$5") == "$5.00"
  expect cited(each("p.owner", "-length(p)", "count(p)", "sum(p, s => $5)", "start(p)"))
    == "parcels P-3"
  expect cited(each("round(a.rate * 2)", `max(values(a, "rate"))`, "(parcels & a).rate"))
    == "agreements A-1"

  both = each(
    "length(p) * a.rate",
    "price(p, a.rate)",
    "price(p, s => a.rate)",
    "sum(p, s => a.rate)",
    "min(length(p), length(a))",
    "if not length(a) > 0 then 0 else length(p)",
    "length(a) > 0 and length(p) > 0",
  )
  expect cited(both) == "parcels P-3; agreements A-1"
}

test "a figure names the records that placed or chose what it measures" {
  expect cited("length(start(p) to end(p))") == "parcels P-3"
  expect cited(each("length(0+00 to end(a))", "length(widen(line, length(a)))")) == "agreements A-1"

  chosen = "(if length(a) > 0 then p else line)"
  both = each(
    chosen,
    "price({chosen}, $1)",
    "{chosen}.owner",
    "length({chosen}.parcels)",
    "length(line & {chosen})",
    "length(p & {chosen} matching owner)",
    "count(runs(flatten({chosen})))",
    "length(p - (if length(a) > 0 then line - line else line))",
    "sum(if length(a) > 0 then [length(p)] else [])",
    "price(p, if length(a) > 0 then (s => $1) else (s => $2))",
    "(if length(a) > 0 then length else count)(p)",
    "(if length(a) > 0 then (s => length(s)) else count)(p)",
    "count(map(p + a, s => line))",
  )
  expect cited(both) == "parcels P-3; agreements A-1"
}

test "a figure of nothing names the condition that made it so" {
  nothing = "if length(a) > 0 then line - line else p"
  expect cited(each(nothing, "price({nothing}, $1)")) == "agreements A-1"
}

test "each row names the condition that chose the report's stretches" {
  subject = "if length(agreements & 4+00 to 5+00) > 0 then parcels else line"
  output = surveyed(`report "T" for s in (` + subject + `) by id { show "L" = length(s) }`)
  expect output.ends_with("P-3\n  L    1,500  parcels P-3; agreements A-1")
}

test "a figure names the records behind the tests that picked its stretches" {
  test_of_s = "s => length(s & p) + length(a) > 800"
  picked = "parcels.where({test_of_s})"
  both = each(
    picked,
    "{picked}.owner",
    "count({picked}.parcels)",
    "length(widen({picked}, 1) - a)",
    "length(line & {picked})",
    "price(flatten({picked}), $1)",
    "count([p].where({test_of_s}))",
    "count(p.group({test_of_s}))",
  )
  expect cited(both) == "parcels P-3; agreements A-1"
}

test "a test's records are still named once the stretch is narrowed to another table" {
  expect cited("length((parcels & a).where(s => s.rate > $1).parcels)")
    == "parcels P-1, P-2; agreements A-1"
}

test "a row doesn't name the records that picked another row's stretches" {
  signed = "parcels.where(p => length(p & agreements matching owner) > 0)"
  expect surveyed(`report "T" for s in ` + signed + ` by owner { show "L" = s }`).ends_with("""
    Ames
      L  0+00 to 10+00   1,000  parcels P-1; agreements A-1

    Boyd
      L  10+00 to 50+00  4,200  parcels P-2; agreements A-2, A-3
    """)
}

test "a record's id can't break a report's lines" {
  sheet = "id,from,to\n\"a\nb\",0+00,1+00\n"
  script = `line 0+00 to 1+00 report "T" for s in t by id { show "L" = s }`
  expect run([("t.csv", sheet), ("s", script)])
    .ends_with("\na\u{fffd}b\n  L  0+00 to 1+00  100  t a\u{fffd}b")
}
