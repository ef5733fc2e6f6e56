import csv
import unicode
import ./scripts { outcome, rerouted, surveyed }
import ./session { File }

// Runs a script with a spreadsheet named t. Returns all that it prints, or else why it's refused.
fn with_sheet(sheet: Str, script: Str) -> Text {
  files = [File { name: "t.csv", text: sheet }, File { name: "s", text: "{rerouted} {script}" }]
  session.run(files) catch refusal { refusal.message }
}

// A spreadsheet with one record, whose id and note are both this text.
fn sheet_with(text: Str) -> Text {
  var sheet = "id,from,to,note\n"
  csv.add_exact_row(edit sheet, ["{text}", "1+00", "2+00", "{text}"], ',')
  sheet
}

test "a cell is quoted only for a comma or a double quote, and is otherwise as `print` has it" {
  (note, cell) = each(
    ("a b; 'c'", "a b; 'c'"),
    ("=1+1", "=1+1"),
    ("\u{feff}a", "\u{feff}a"),
    ("a\r\nb\tc", "a\u{fffd}\u{fffd}b\u{fffd}c"),
    ("\"", "\"\"\"\""),
    (",", "\",\""),
    ("40%", "0.4"),
    ("-$1000", "\"-$1,000.00\""),
  )
  expect with_sheet(sheet_with(note), "export t with note").ends_with(",{cell}\n")
}

const awkward: List<Text> = [",", "\"", "\n", "\r", " ", "\u{feff}", "\u{2028}", "$", "%", "1000"]

test "a later run accepts an export, whatever its labels hold" (pieces: List<(u8, Char?)>) {
  text = pieces
    .map(((pick, other)) => other.map(c => "{c}") else awkward[Int(pick) % awkward.size])
    .join("")
  if unicode.trim(text).is_empty() { return }  // No record can have a blank id.

  sheet = sheet_with(text)
  note = with_sheet(sheet, "print t.note").trim_suffix("\n")
  records = with_sheet(sheet, "print t").trim_prefix("1+00 to 2+00 (").trim_suffix(")\n")
  exported = with_sheet(sheet, "export t with note")
  expect csv.rows(exported, ',') == [
    ["id", "from", "to", "length", "records", "note"],
    ["1", "1+00", "2+00", "100", records, note],
  ]
  expect with_sheet(exported, "print t, t.records, t.note")
    == "1+00 to 2+00 (t 1) {records} {note}\n"
}

test "a label is refused just as it is after a dot" {
  (subject, label) = each(
    ("10+00 to 12+00 & parcels & agreements", "owner"),
    ("0+00 to 1+00 & parcels", "rate"),
    ("line", "owner"),
    ("parcels", "Owner"),
    ("parcels - line", "onwer"),
  )
  refusal = surveyed("print ({subject}).{label}")
  expect refusal.contains("`{label}`")
  expect surveyed("export {subject} with {label}") == refusal
}

test "no label has the name of one of the five columns, or of a table" {
  sheet = "id,from,to,length,records\n1,1+00,2+00,100,none\n"
  label = each("id", "from", "to", "length", "records")
  expect with_sheet(sheet, "export t with {label}")
    == "s:1: the column `{label}` is in every export"
  expect with_sheet(sheet, "export t with t") == "s:1: no table has a label named `t`"
}

test "a label is refused on its own line" {
  expect surveyed("export parcels with owner,\nrate") == "s:2: there's no `rate` in parcels P-1"
  expect surveyed("export parcels with") == "expected a label, but found the end of the file"
}

test "a list of stretches isn't stretches" {
  expect surveyed("export runs(parcels)") == "expected stretches, but found a list"
}

test "`export` and `with` are free to be names" {
  expect outcome("fn export(with) = with + 1 print export(1), 2.export()") == "2 3"
  expect outcome(
    "{rerouted} table export\n| id | from | to | with\n| a | 1+00 | 2+00 | b\n"
      + "let with = export export with with with"
  ) == "id,from,to,length,records,with\n1,1+00,2+00,100,export a,b"
}
