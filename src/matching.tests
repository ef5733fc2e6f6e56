import ./scripts { on_line, surveyed }

test "an agreement counts only on its signer's land" {
  expect surveyed("print parcels - agreements matching owner")
    == "0+00 to 4+00 (parcels P-1), 10+00 to 20+00 (parcels P-2), 70+00 to 90+00 (parcels P-3)"
  expect surveyed("print (parcels & 0+00 to 15+00) & agreements matching owner")
    == "4+00 to 10+00 (parcels P-1; agreements A-1)"
}

test "owners match exactly, apart from the spaces around them" {
  tables = """
    table p
      | id | from | to   | owner
      | P  | 0+00 | 3+00 | Ames
    table a
      | id | from | to   | owner
      | A  | 0+00 | 1+00 | \u{a0}Ames\u{a0}
      | B  | 1+00 | 2+00 | AMES
    """
  expect on_line("{tables}\nprint p - a matching owner") == "1+00 to 3+00 (p P)"
}

test "both sides need the label" {
  expect surveyed("print parcels - line matching owner")
    == "s:1: there's no `owner` in a stretch with no record"
  expect surveyed("print parcels & agreements matching rate")
    == "s:1: there's no `rate` in parcels P-1"
  expect surveyed("print 2 - 1 matching owner") == "s:1: expected stretches, but found the number 2"
}

test "every stretch on the left needs the label, and on the right, those that meet the left" {
  unowned = "(parcels + 100+00 to 101+00)"
  expect surveyed("print length(agreements & {unowned} matching owner)") == "3,800"

  refused = each(
    "{unowned} - agreements",
    "{unowned} & agreements",
    "{unowned} & widen(agreements, 0, 9000)",
    "widen(agreements, 0, 9000) & {unowned}",
  )
  expect surveyed("print {refused} matching owner")
    == "s:1: there's no `owner` in a stretch with no record"
}

test "a parcel with a blank owner is refused, though no agreement lies on it" {
  script = """
    table parcels
      | id  | from  | to    | owner
      | P-1 | 0+00  | 10+00 | Ames
      | P-2 | 15+00 | 20+00 |
    table agreements
      | id  | from | to    | owner
      | A-1 | 0+00 | 10+00 | Ames
    print parcels & agreements matching owner
    """
  expect on_line(script) == "s:8: there's no `owner` in parcels P-2"
}

test "a stretch on the left of `&` whose records disagree is refused, wherever it lies" {
  expect surveyed("print (parcels & agreements) & (parcels & 0+00 to 5+00) matching owner")
    .starts_with(
      "s:1: `owner` is the text \"Boyd\" in parcels P-2, but the text \"Ames\" in agreements A-1"
    )
}
