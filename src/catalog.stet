// The records that a script has listed, such as parcels and agreements.
import printf
import unicode
import ./ground { Span }
import ./pipeline { Pipeline }
import ./problem { Mistake }
import ./record_set { RecordId, RecordSet }
import ./route { Stage }
import ./scalar { Scalar }
import ./stretches { Stretch, Stretches }
import ./syntax { Table }
import ./tokens { name_bytes }
import ./wholes

// A cell is none if it's blank, or is one of the record's stations.
pub data Record { id: Text, cells: List<Scalar?> }

// A table that's been read. Its records' ids count up from `first`.
pub data Listing { name: Text, columns: List<Text>, first: RecordId, records: List<Record> }

pub fn Listing.has(self, id: RecordId) -> Bool { @first <= id < @first + @records.size }

pub fn Listing.record(self, id: RecordId) -> read Record { @records[id - @first] }

pub type Catalog {
  pub readonly tables: List<Frozen<Listing>> = [],
  table_numbers: List<Size> = [],  // For each record, where its table is in `tables`.
}
  claim every number, table in @tables {
    every id: RecordId {
      if table.has(id) { @table_numbers.get(id) == number }
    }
  }

pub fn Catalog.new() -> Catalog { Catalog {} }

pub fn Catalog.next_id(self) -> RecordId { @table_numbers.size }

pub fn Catalog.add(edit self, take table: Listing) {
  require table.first == @next_id()

  @table_numbers.grow_by(table.records.size, @tables.size)
  @tables.push(Frozen.of(table))
}

pub fn Catalog.table_of(self, id: RecordId) -> read Frozen<Listing> { @tables[@table_numbers[id]] }

// Turns a heading such as "Owner name" into a name that a script can use, owner_name.
pub fn to_name(heading: Str) -> Text {
  var spaced = ""
  for byte in heading.bytes {
    spaced.push_char(if name_bytes.has(byte) { Char(byte) } else { ' ' })
  }

  spaced.lower_ascii().words().list().join("_")
}

pub data Parts { on_line: Stretches, abandoned: Stretches }

// Adds a table's records, and returns their parts.
pub fn Catalog.add_table(edit self, table: Table, pipeline: Pipeline) -> Parts {
  columns = table.header.cells.map(cell => to_name(cell))
  @check_header(table.name, columns) catch e { fail e.on(table.header.at) }

  var listing = Listing { name: table.name, columns, first: @next_id(), records: [] }
  var items = List<Stretch>(), abandoned = List<Stretch>(), lines_by_id = Map<Text, Int>()
  for row in table.rows {
    (record, spans) = read_row(row.cells, columns, pipeline) catch e { fail e.on(row.at) }
    if lines_by_id.get(record.id) is some(earlier) {
      fail Mistake { message: "the id {record.id} is already used on line {earlier}" }.on(row.at)
    }

    lines_by_id[record.id] = row.at.number
    for part in wholes.stretches_of(:record(listing.first + listing.records.size), spans) {
      if pipeline.is_abandoned(part.span) { abandoned.push(part) } else { items.push(part) }
    }

    listing.records.push(record)
  }

  @add(listing)

  // Without the notes, a large report that uses these in each row takes minutes (see filled.stet).
  Parts {
    on_line: Stretches.of(items).noting_filled(self),
    abandoned: Stretches.of(abandoned).noting_filled(self),
  }
}

fn Catalog.check_header(self, name: Str, columns: [Text]) {
  for needed in ["id", "from", "to"] {
    if not columns.has(needed) {
      fail Mistake { message: "a table needs a column named `{needed}`" }
    }
  }

  for at, column in columns {
    if not column.is_empty() and columns[..at].has(column) {
      fail Mistake { message: "two columns are named `{column}`" }
    }
  }

  // After a dot, a word has to be a table's name or a label, and not both.
  for table_name in @tables.map(table => copy table.name) + [name] {
    if @has_column(table_name) or columns.has(table_name) {
      fail Mistake { message: "`{table_name}` names both a table and a column" }
    }
  }
}

// Returns a row's record, and the ground that it lies on now, whether on the line or abandoned.
fn read_row(row: [Text], columns: [Text], pipeline: Pipeline) -> (Record, List<Span>) {
  if row.size != columns.size {
    fail Mistake {
      message: "this row has {row.size.with_noun("cell", "cells")}, but the header has {columns.size}",
    }
  }

  var cells = List<Scalar?>()
  for at, column in columns {
    cell = unicode.trim(row[at])
    if column.is_empty() and not cell.is_empty() {
      fail Mistake { message: "`{cell}` is in a column with no name" }
    }

    cells.push(match column {
      "id" => :text(cell)
      "from" | "to" => none
      else => if cell.is_empty() { none } else { Scalar.of_cell(cell) }
    })
  }

  stage = stage_of(row, columns, pipeline)
  from = pipeline.locate_at(required_cell(row, columns, "from"), stage)
  to = pipeline.locate_at(required_cell(row, columns, "to"), stage)
  spans = pipeline.parts_of(from, to, stage)
  (Record { id: required_cell(row, columns, "id"), cells }, spans)
}

// A row is read on the line as first declared, unless it names a reroute.
fn stage_of(row: [Text], columns: [Text], pipeline: Pipeline) -> Stage {
  at = columns.find("after_reroute") else return 0
  name = unicode.trim(row[at])
  if name.is_empty() { return 0 }
  pipeline.stage_after(name)
    else fail Mistake { message: "`after_reroute` is `{name}`, but no reroute has that name" }
}

fn required_cell(row: [Text], columns: [Text], name: Str) -> Text {
  cell = unicode.trim(row[columns.find(name) else panic("the header was checked")])
  if cell.is_empty() { fail Mistake { message: "this row's `{name}` is blank" } }
  cell
}

pub fn Catalog.has_column(self, name: Str) -> Bool {
  not name.is_empty() and @tables.any(table => table.columns.has(name))
}

// What a record's row says in the column with this name.
pub spec fn entry(catalog: Catalog, id: RecordId, label: Str) -> Scalar? {
  table = try catalog.tables.get(try catalog.table_numbers.get(id))
  record = try table.records.get(id - table.first)
  at = try table.columns.find(label)
  if at < record.cells.size { record.cells[at] } else { none }
}

// Whether a record's table has a column with this name, even if the record leaves it blank.
pub spec fn has_cell(catalog: Catalog, id: RecordId, label: Str) -> Bool {
  catalog.table_numbers.get(id) is some(number)
    and catalog.tables.get(number) is some(table)
    and table.columns.has(label)
}

pub fn Catalog.cell(self, id: RecordId, label: Str) -> read Scalar? {
  claim result == entry(self, id, label)

  table = @table_of(id)
  table.record(id).cells[try table.columns.find(label)]
}

pub fn Catalog.is_blank(self, id: RecordId, label: Str) -> Bool {
  claim result == (has_cell(self, id, label) and entry(self, id, label) is none)

  table = @table_of(id)
  table.columns.find(label) is some(at) and table.record(id).cells[at] is none
}

// Keeps only what these stretches owe to one table. Returns none if there's no such table.
pub fn Catalog.narrow(self, stretches: Stretches, name: Str) -> Frozen<Stretches>? {
  table = try @tables.find_where(one => one.name == name)
  Frozen.of(Stretches.of(stretches.items.filter_map(item => {
    ids = item.records.ids.filter(id => @table_numbers[id] == table)
    if ids.is_empty() { none } else { Stretch { ..item, records: RecordSet.of(ids) } }
  })))
}

// Names the records by table, as in "parcels P-1; agreements A-1, A-2".
pub fn Catalog.cite(self, records: RecordSet) -> Text {
  var groups = List<Text>()
  for ids in records.ids.chunks_by(id => @table_numbers[id]) {
    table = @table_of(ids[0])
    names = ids.map(id => copy table.record(id).id).join(", ")
    groups.push("{table.name} {names}")
  }

  printf.replace_control_chars(groups.join("; "))
}
