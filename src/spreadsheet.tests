import ./scripts { run, with_sheet }

test "a spreadsheet is a table, named for its file" {
  text = "\u{feff}ID,From,To,Owner,Bonus\r\nA-1,1+00,2+00,\"Ames, Jo\",\"$1,250.00\"\r\n,,,,\r\n"
  script = "print signed_deals.owner, signed_deals.bonus * 2"
  expect with_sheet(text, script, name: "2027.1/Signed Deals.CSV") == "Ames, Jo $2,500.00"
}

test "a bad row is refused with its own file and line" {
  expect with_sheet("id,from,to,note\n\na,1+00,2+00,\"two\nlines\"\nb,1+00,82+00,\n")
    .starts_with("t.csv:5: station 82+00 isn't on the line")
  expect with_sheet("id,from,to\n\"a").starts_with("t.csv:2: ")
  expect with_sheet("") == "t.csv:1: this file has no header"
  expect with_sheet("", name: "2027.csv")
    == "2027.csv:1: a table can't be named `2027`, so rename this file"
}

test "a spreadsheet whose lines end in a lone carriage return is refused" {
  expect with_sheet("id,from,to\ra,1+00,2+00\r") == "t.csv:1: a CR isn't followed by an LF"
}

test "a spreadsheet needs a line" {
  expect run([("t.csv", "id,from,to")])
    == "t.csv:1: no script declares the `line` that this table is on"
}
