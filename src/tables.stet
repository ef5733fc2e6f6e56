// Turns a table's rows into records, and finds the ground that each lies on.
import unicode
import ./catalog { Catalog, Listing, Record }
import ./ground { Span }
import ./pipeline { Pipeline }
import ./problem { Mistake }
import ./route { Stage }
import ./scalar { Scalar }
import ./stretches { Stretch, Stretches }
import ./syntax { Table }
import ./tokens { name_bytes }
import ./wholes

// Turns a heading such as "Owner name" into a name that a script can use, owner_name.
pub fn to_name(heading: Str) -> Text {
  var spaced = ""
  for byte in heading.bytes {
    spaced.push_char(if name_bytes.has(byte) { Char(byte) } else { ' ' })
  }

  spaced.lower_ascii().words().list().join("_")
}

// The parts of a table's records.
pub data Loaded { on_line: Stretches, abandoned: Stretches }

// Adds the table's records to the catalog.
pub fn load(edit catalog: Catalog, table: Table, pipeline: Pipeline) -> Loaded {
  columns = table.header.cells.map(cell => to_name(cell))
  check_header(catalog, table.name, columns) catch e { fail e.on(table.header.at) }

  first = catalog.next_id()
  var records = List<Record>(), lines_by_id = Map<Text, Int>()
  var on_line = List<Stretch>(), abandoned = List<Stretch>()
  for row in table.rows {
    (record, spans) = read_row(row.cells, columns, pipeline) catch e { fail e.on(row.at) }
    if lines_by_id.get(record.id) is some(earlier) {
      fail Mistake { message: "the id {record.id} is already used on line {earlier}" }.on(row.at)
    }

    lines_by_id[record.id] = row.at.number
    for part in wholes.stretches_of(:record(first + records.size), spans) {
      if pipeline.is_abandoned(part.span) { abandoned.push(part) } else { on_line.push(part) }
    }

    records.push(record)
  }

  catalog.add(Listing(table.name, columns, first, records))

  // Without the notes, a large report that uses these in each row takes minutes (see filled.stet).
  Loaded {
    on_line: Stretches.of(on_line).noting_filled(catalog),
    abandoned: Stretches.of(abandoned).noting_filled(catalog),
  }
}

fn check_header(catalog: Catalog, name: Str, columns: [Text]) {
  for needed in ["id", "from", "to"] {
    if not columns.has(needed) {
      fail Mistake { message: "a table needs a column named `{needed}`" }
    }
  }

  for at, column in columns {
    if not column.is_empty() and columns[..at].has(column) {
      fail Mistake { message: "two columns are named `{column}`" }
    }
  }

  // After a dot, a word has to be a table's name or a label, and not both.
  for table_name in catalog.tables.map(table => copy table.name) + [name] {
    if catalog.has_column(table_name) or columns.has(table_name) {
      fail Mistake { message: "`{table_name}` names both a table and a column" }
    }
  }
}

// Returns a row's record, and the ground that it lies on now, whether on the line or abandoned.
fn read_row(row: [Text], columns: [Text], pipeline: Pipeline) -> (Record, List<Span>) {
  if row.size != columns.size {
    fail Mistake {
      message: "this row has {row.size.with_noun("cell", "cells")}, but the header has {columns.size}",
    }
  }

  var cells = List<Scalar?>()
  for at, column in columns {
    cell = unicode.trim(row[at])
    if column.is_empty() and not cell.is_empty() {
      fail Mistake { message: "`{cell}` is in a column with no name" }
    }

    cells.push(match column {
      "id" => :text(cell)
      "from" | "to" => none
      else => if cell.is_empty() { none } else { Scalar.of_cell(cell) }
    })
  }

  stage = stage_of(row, columns, pipeline)
  from = pipeline.locate_at(required_cell(row, columns, "from"), stage)
  to = pipeline.locate_at(required_cell(row, columns, "to"), stage)
  spans = pipeline.parts_of(from, to, stage)
  (Record { id: required_cell(row, columns, "id"), cells }, spans)
}

// A row is read on the line as first declared, unless it names a reroute.
fn stage_of(row: [Text], columns: [Text], pipeline: Pipeline) -> Stage {
  at = columns.find("after_reroute") else return 0
  name = unicode.trim(row[at])
  if name.is_empty() { return 0 }
  pipeline.stage_after(name)
    else fail Mistake { message: "`after_reroute` is `{name}`, but no reroute has that name" }
}

fn required_cell(row: [Text], columns: [Text], name: Str) -> Text {
  cell = unicode.trim(row[columns.find(name) else panic("the header was checked")])
  if cell.is_empty() { fail Mistake { message: "this row's `{name}` is blank" } }
  cell
}
