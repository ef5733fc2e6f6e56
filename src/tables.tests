import ./scripts { on_line, surveyed }

test "a table is a stretch for each record, in order along the line" {
  expect on_line(
    "table t\n| ID | From | To |\n| b | 5+00 | 41+00@2 |\n# note\n| a | 1+00 | 2+00 |\nprint t"
  ) == "1+00 to 2+00 (t a), 5+00 to 41+00@2 (t b)"
  expect on_line("table t\n| id | from | to\nprint t") == "nothing"
}

test "parts keep the records behind them" {
  expect surveyed("print parcels - agreements")
    == "0+00 to 4+00 (parcels P-1), 12+00 to 20+00 (parcels P-2), 70+00 to 90+00 (parcels P-3)"
  expect surveyed("print parcels & agreements & 44+00 to 45+00")
    == "44+00 to 45+00 (parcels P-2; agreements A-2, A-3)"
}

fn with_row(row: Str) -> Text {
  on_line("table t\n| id | from | to\n| a | 1+00 | 2+00\n{row}")
}

test "a bad record is refused on its own line" {
  expect with_row("| a | 3+00 | 4+00") == "s:4: the id a is already used on line 3"
  expect with_row("| b | 3+00") == "s:4: this row has 2 cells, but the header has 3"
  expect with_row("|   | 3+00 | 4+00") == "s:4: this row's `id` is blank"
  expect with_row("| b | 3+00 | 3+00").starts_with("s:4: a stretch has to end after it starts")
  expect with_row("| b | 3+00 | 41+00").starts_with("s:4: station 41+00 could mean more than one")
}

test "a bad header is refused" {
  expect on_line("table t\n| id | from") == "s:2: a table needs a column named `to`"
  expect on_line("table t\n| id | from | to | To") == "s:2: two columns are named `to`"
  expect on_line("table t\n| id | from | to | t") == "s:2: `t` names both a table and a column"
  expect on_line("table t\n| id | from | to\ntable u\n| id | from | to | u | t")
    == "s:4: `t` names both a table and a column"
  expect on_line("table t\n| id | from | to | u\ntable u\n| id | from | to")
    == "s:4: `u` names both a table and a column"
  expect on_line("table t\n| id | from | to |\n| a | 1+00 | 2+00 | x")
    == "s:3: `x` is in a column with no name"
}
