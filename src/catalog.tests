import ./scripts { on_line, surveyed }

test "a table is a stretch for each record, in order along the line" {
  expect on_line(
    "table t\n| ID | From | To |\n| b | 5+00 | 41+00@2 |\n# note\n| a | 1+00 | 2+00 |\nprint t"
  ) == "1+00 to 2+00 (t a), 5+00 to 41+00@2 (t b)"
  expect on_line("table t\n| id | from | to\nprint t") == "nothing"
}

test "parts keep the records behind them" {
  expect surveyed("print parcels - agreements")
    == "0+00 to 4+00 (parcels P-1), 12+00 to 20+00 (parcels P-2), 70+00 to 90+00 (parcels P-3)"
  expect surveyed("print parcels & agreements & 44+00 to 45+00")
    == "44+00 to 45+00 (parcels P-2; agreements A-2, A-3)"
}

test "a label is read if every record that has it agrees" {
  expect surveyed("let s = parcels & agreements & 20+00 to 50+00 print s.owner, s.rate")
    == "Boyd $3.00"
  expect on_line(
    "table t\n| id | from | to | Owner Name\n| 007 | 1+00 | 2+00 | Lot #4\nprint t.id, t.owner_name"
  ) == "007 Lot #4"
}

test "records that disagree are refused, until the script names a table" {
  expect surveyed("print agreements.rate")
    == "s:1: `rate` is the amount $2.00 in agreements A-1, but the amount $3.00 in agreements A-2"

  both = "let s = parcels & agreements & 10+00 to 12+00"
  expect surveyed("{both} print s.parcels.owner, s.agreements.owner") == "Boyd Ames"
  expect surveyed("{both} print s.owner")
    == "s:1: `owner` is the text \"Boyd\" in parcels P-2, but the text \"Ames\" in agreements A-1. "
      + "Say which table you mean, as in `parcels.owner`"
}

test "a missing label is refused" {
  expect surveyed("print parcels.rate") == "s:1: there's no `rate` in parcels P-1"
  expect surveyed("print line.owner") == "s:1: there's no `owner` in a stretch with no record"
  expect surveyed("print (line - line).owner")
    == "s:1: there are no stretches here to read `owner` from"
  expect on_line("table t\n| id | from | to | rate\n| a | 1+00 | 2+00 |\nprint t.rate")
    == "s:4: there's no `rate` in t a"
}

fn with_row(row: Str) -> Text {
  on_line("table t\n| id | from | to\n| a | 1+00 | 2+00\n{row}")
}

test "a bad record is refused on its own line" {
  expect with_row("| a | 3+00 | 4+00") == "s:4: the id a is already used on line 3"
  expect with_row("| b | 3+00") == "s:4: this row has 2 cells, but the header has 3"
  expect with_row("|   | 3+00 | 4+00") == "s:4: this row's `id` is blank"
  expect with_row("| b | 3+00 | 3+00").starts_with("s:4: a stretch has to end after it starts")
  expect with_row("| b | 3+00 | 41+00").starts_with("s:4: station 41+00 could mean more than one")
}

test "a bad header is refused" {
  expect on_line("table t\n| id | from") == "s:2: a table needs a column named `to`"
  expect on_line("table t\n| id | from | to | To") == "s:2: two columns are named `to`"
  expect on_line("table t\n| id | from | to | t") == "s:2: `t` names both a table and a column"
  expect on_line("table t\n| id | from | to |\n| a | 1+00 | 2+00 | x")
    == "s:3: `x` is in a column with no name"
}
