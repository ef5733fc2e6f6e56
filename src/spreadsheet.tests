import ./session { File }

fn with_sheet(name: Str, text: Str, script: Str = "") -> Text {
  files = [File { name, text }, File { name: "s", text: "line 0+00 to 9+00 {script}" }]
  session.run(files) catch refusal { refusal.message }
}

test "a spreadsheet is a table, named for its file" {
  text = "\u{feff}ID,From,To,Owner,Bonus\r\nA-1,1+00,2+00,\"Ames, Jo\",\"$1,250.00\"\r\n,,,,\r\n"
  expect with_sheet(
    "2027.1/Signed Deals.CSV",
    text,
    "print signed_deals.owner, signed_deals.bonus * 2",
  ) == "Ames, Jo $2,500.00\n"
}

test "a bad row is refused with its own file and line" {
  expect with_sheet("a.csv", "id,from,to,note\n\na,1+00,2+00,\"two\nlines\"\nb,1+00,12+00,\n")
    .starts_with("a.csv:5: station 12+00 isn't on the line")
  expect with_sheet("a.csv", "id,from,to\n\"a").starts_with("a.csv:2: ")
  expect with_sheet("a.csv", "") == "a.csv:1: this file has no header"
  expect with_sheet("2027.csv", "")
    == "2027.csv:1: a table can't be named `2027`, so rename this file"
}

test "a spreadsheet needs a line" {
  expect session.run([File { name: "a.csv", text: "id,from,to" }]) fails session.Refusal {
    message: "a.csv:1: no script declares the `line` that this table is on",
  }
}
