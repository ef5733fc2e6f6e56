// The records that a script has listed, such as parcels and agreements.
import printf
import unicode
import ./filled { FilledCells, is_filled }
import ./pipeline { Pipeline }
import ./problem { Mistake }
import ./record_set { RecordId, RecordSet }
import ./route { Stage }
import ./scalar { Scalar }
import ./stretches { Stretch, Stretches }
import ./syntax { Table }
import ./tokens { name_bytes }
import ./wholes

data Header { name: Text, columns: List<Text> }

// A cell is none if it's blank, or is one of the record's stations.
data Record { table: Size, id: Text, cells: List<Scalar?> }

pub type Catalog {
  tables: List<Header> = [],
  records: List<Record> = [],
  // One for each column of each table. Stretches share these, so comparing two copies is quick.
  pub readonly filled: List<Frozen<FilledCells>> = [],
}
  claim every cells in @filled {
    every id: RecordId {
      if is_filled(cells, id) { entry(self, id, cells.label) is not none }
    }
  }

pub fn Catalog.new() -> Catalog { Catalog {} }

// Turns a heading such as "Owner name" into a name that a script can use, owner_name.
pub fn to_name(heading: Str) -> Text {
  var spaced = ""
  for byte in heading.bytes {
    spaced.push_char(if name_bytes.has(byte) { Char(byte) } else { ' ' })
  }

  spaced.lower_ascii().words().list().join("_")
}

pub data Parts { on_line: Stretches, abandoned: Stretches }

// Adds a table's records, and returns their parts.
pub fn Catalog.add_table(edit self, table: Table, pipeline: Pipeline) -> Parts {
  columns = table.header.cells.map(cell => to_name(cell))
  @add_header(table.name, columns) catch e { fail e.on(table.header.at) }

  first = @records.size
  var items = List<Stretch>(), abandoned = List<Stretch>(), lines_by_id = Map<Text, Int>()
  for row in table.rows {
    for part in @add_record(row.cells, pipeline) catch e { fail e.on(row.at) } {
      if pipeline.is_abandoned(part.span) { abandoned.push(part) } else { items.push(part) }
    }

    id = @records[@records.size - 1].id
    if lines_by_id.get(id) is some(earlier) {
      fail Mistake { message: "the id {id} is already used on line {earlier}" }.on(row.at)
    }

    lines_by_id[id] = row.at.number
  }

  for label in columns { @filled.push(Frozen.of(@filled_cells(label, first))) }
  Parts {
    on_line: Stretches.of(items).noting(@filled),
    abandoned: Stretches.of(abandoned).noting(@filled),
  }
}

// Looks through a column of the latest table, whose records begin at `first`.
fn Catalog.filled_cells(self, label: Str, first: RecordId) -> FilledCells {
  require @records[first..].all(record => record.table == @tables.size - 1)
  claim every id: RecordId {
    if is_filled(result, id) { entry(self, id, result.label) is not none }
  }

  at = @tables[@tables.size - 1].columns.find(label) else panic("it's one of the table's columns")
  var blanks = List<RecordId>()
  for id in first..@records.size {
    if @records[id].cells[at] is none { blanks.push(id) }
  }

  FilledCells { label, first, end: @records.size, blanks: RecordSet.of(blanks) }
}

fn Catalog.add_header(edit self, name: Str, take columns: List<Text>) {
  for needed in ["id", "from", "to"] {
    if not columns.has(needed) {
      fail Mistake { message: "a table needs a column named `{needed}`" }
    }
  }

  for at, column in columns {
    if not column.is_empty() and columns[..at].has(column) {
      fail Mistake { message: "two columns are named `{column}`" }
    }
  }

  @tables.push(Header { name, columns })

  // After a dot, a word has to be a table's name or a label, and not both.
  clash = @tables.first_where(table => @has_column(table.name))
  if clash is some(table) {
    fail Mistake { message: "`{table.name}` names both a table and a column" }
  }
}

// Adds a record to the latest table, and returns its parts, whether on the line or abandoned.
fn Catalog.add_record(edit self, row: [Text], pipeline: Pipeline) -> List<Stretch> {
  table = @tables.size - 1
  columns = @tables[table].columns
  if row.size != columns.size {
    fail Mistake {
      message: "this row has {row.size.with_noun("cell", "cells")}, but the header has {columns.size}",
    }
  }

  var cells = List<Scalar?>()
  for at, column in columns {
    cell = unicode.trim(row[at])
    if column.is_empty() and not cell.is_empty() {
      fail Mistake { message: "`{cell}` is in a column with no name" }
    }

    cells.push(match column {
      "id" => :text(cell)
      "from" | "to" => none
      else => if cell.is_empty() { none } else { Scalar.of_cell(cell) }
    })
  }

  stage = stage_of(row, columns, pipeline)
  from = pipeline.locate_at(required_cell(row, columns, "from"), stage)
  to = pipeline.locate_at(required_cell(row, columns, "to"), stage)
  parts = pipeline.parts_of(from, to, stage)
  @records.push(Record { table, id: required_cell(row, columns, "id"), cells })
  wholes.stretches_of(:record(@records.size - 1), parts)
}

// A row is read on the line as first declared, unless it names a reroute.
fn stage_of(row: [Text], columns: [Text], pipeline: Pipeline) -> Stage {
  at = columns.find("after_reroute") else return 0
  name = unicode.trim(row[at])
  if name.is_empty() { return 0 }
  pipeline.stage_after(name)
    else fail Mistake { message: "`after_reroute` is `{name}`, but no reroute has that name" }
}

fn required_cell(row: [Text], columns: [Text], name: Str) -> Text {
  cell = unicode.trim(row[columns.find(name) else panic("the header was checked")])
  if cell.is_empty() { fail Mistake { message: "this row's `{name}` is blank" } }
  cell
}

pub fn Catalog.has_column(self, name: Str) -> Bool {
  not name.is_empty() and @tables.any(table => table.columns.has(name))
}

// What a record's row says in the column with this name.
pub spec fn entry(catalog: Catalog, id: RecordId, label: Str) -> Scalar? {
  record = try catalog.records.get(id)
  header = try catalog.tables.get(record.table)
  at = try header.columns.find(label)
  if at < record.cells.size { record.cells[at] } else { none }
}

// Whether a record's table has a column with this name, even if the record leaves it blank.
pub spec fn has_cell(catalog: Catalog, id: RecordId, label: Str) -> Bool {
  catalog.records.get(id) is some(record)
    and catalog.tables.get(record.table) is some(header)
    and header.columns.has(label)
}

pub fn Catalog.cell(self, id: RecordId, label: Str) -> read Scalar? {
  claim result == entry(self, id, label)

  record = @records[id]
  record.cells[try @tables[record.table].columns.find(label)]
}

pub fn Catalog.is_blank(self, id: RecordId, label: Str) -> Bool {
  claim result == (has_cell(self, id, label) and entry(self, id, label) is none)

  record = @records[id]
  @tables[record.table].columns.find(label) is some(at) and record.cells[at] is none
}

pub fn Catalog.table_name(self, id: RecordId) -> Str { @tables[@records[id].table].name }

// Keeps only what these stretches owe to one table. Returns none if there's no such table.
pub fn Catalog.narrow(self, stretches: Stretches, name: Str) -> Frozen<Stretches>? {
  table = try @tables.find_where(one => one.name == name)
  Frozen.of(Stretches.of(stretches.items.filter_map(item => {
    ids = item.records.ids.filter(id => @records[id].table == table)
    if ids.is_empty() { none } else { Stretch { ..item, records: RecordSet.of(ids) } }
  })))
}

// Names the records by table, as in "parcels P-1; agreements A-1, A-2".
pub fn Catalog.cite(self, records: RecordSet) -> Text {
  var groups = List<Text>()
  for ids in records.ids.chunks_by(id => @records[id].table) {
    names = ids.map(id => copy @records[id].id).join(", ")
    groups.push("{@table_name(ids[0])} {names}")
  }

  printf.replace_control_chars(groups.join("; "))
}
