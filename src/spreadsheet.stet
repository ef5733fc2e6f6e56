// Reads a table that was saved from a spreadsheet.
import csv
import ./parser
import ./problem { Problem, SourceLine }
import ./syntax { Row, Statement, Table }
import ./tables { to_name }

pub fn is_spreadsheet(file_name: Str) -> Bool { file_name.lower_ascii().ends_with(".csv") }

// Returns the statement that declares the table. It's named for its file, so "Signed Deals.csv" is
// signed_deals.
pub fn read(file_name: Str, text: Str, file: Size) -> Statement {
  at = SourceLine { file, number: 1 }
  name = to_name(file_name.cut_last('.').0.split('/').last() else panic("a split has a part"))
  if name.is_empty() or name[0].is_digit() or parser.is_reserved(name) {
    fail Problem { at, message: "a table can't be named `{name}`, so rename this file" }
  }

  var rows = read_rows(text, file) catch e {
    fail Problem { at: SourceLine { file, number: e.line }, message: "{e.kind.message()}" }
  }

  if rows.is_empty() { fail Problem { at, message: "this file has no header" } }
  header = rows.remove(0)
  Statement { at, action: :records(Table { name, header, rows }) }
}

fn read_rows(text: Str, file: Size) -> List<Row> {
  var reader = csv.reader(text, ','), rows = List<Row>()
  while reader.next() {
    if reader.row.all(cell => cell.is_blank()) { continue }
    rows.push(Row { at: SourceLine { file, number: reader.line }, cells: reader.row })
  }

  rows
}
