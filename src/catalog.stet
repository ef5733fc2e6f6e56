// The records that a script has listed, such as parcels and agreements.
import printf
import ./record_set { RecordId, RecordSet, names }
import ./scalar { Scalar }
import ./stretches { Stretch, Stretches }

// A cell is none if it's blank, or is one of the record's stations.
pub data Record { id: Text, cells: List<Scalar?> }

// A table that's been read. Its records' ids count up from `first`.
pub type Listing {
  pub readonly name: Text,
  pub readonly columns: List<Text>,
  pub readonly first: RecordId,
  records: List<Record>,
  // For each column, the records that have no value in it. These are for filled.stet's shortcut.
  pub readonly blanks: List<RecordSet>,
}
  claim every column, ids in @blanks { has_every_blank(ids, @records, column, @first) }

spec fn has_every_blank(ids: RecordSet, records: [Record], column: Size, first: RecordId) -> Bool {
  every id: RecordId {
    if records.get(id - first) is some(record) and not names(ids, id) {
      column < record.cells.size and record.cells[column] is not none
    }
  }
}

pub fn Listing.new(
  name: Str,
  take columns: List<Text>,
  first: RecordId,
  take records: List<Record>,
) -> Listing {
  var blanks = List<RecordSet>()
  for column in 0..columns.size { blanks.push(blanks_in(records, column, first)) }
  Listing { name, columns, first, records, blanks }
}

fn blanks_in(records: [Record], column: Size, first: RecordId) -> RecordSet {
  claim has_every_blank(result, records, column, first)

  var ids = List<RecordId>()
  for row, record in records {
    if record.cells[column] is none { ids.push(first + row) }
  }

  RecordSet.of(ids)
}

pub fn Listing.end(self) -> RecordId { @first + @records.size }

fn Listing.record(self, id: RecordId) -> read Record { @records[id - @first] }

pub type Catalog {
  pub readonly tables: List<Listing> = [],
  table_numbers: List<Size> = [],  // For each record, where its table is in `tables`.
}
  claim every number, table in @tables {
    every id: RecordId {
      if 0 <= id - table.first < table.records.size { @table_numbers.get(id) == number }
    }
  }

pub fn Catalog.new() -> Catalog { Catalog {} }

pub fn Catalog.next_id(self) -> RecordId { @table_numbers.size }

pub fn Catalog.add(edit self, take table: Listing) {
  require table.first == @next_id()

  @table_numbers.grow_by(table.records.size, @tables.size)
  @tables.push(table)
}

pub fn Catalog.table_of(self, id: RecordId) -> read Listing { @tables[@table_numbers[id]] }

pub fn Catalog.has_column(self, name: Str) -> Bool {
  not name.is_empty() and @tables.any(table => table.columns.has(name))
}

// What a record's row says in the column with this name.
pub spec fn entry(catalog: Catalog, id: RecordId, label: Str) -> Scalar? {
  table = try catalog.tables.get(try catalog.table_numbers.get(id))
  record = try table.records.get(id - table.first)
  at = try table.columns.find(label)
  if at < record.cells.size { record.cells[at] } else { none }
}

// Whether a record's table has a column with this name, even if the record leaves it blank.
pub spec fn has_cell(catalog: Catalog, id: RecordId, label: Str) -> Bool {
  catalog.table_numbers.get(id) is some(number)
    and catalog.tables.get(number) is some(table)
    and table.columns.has(label)
}

pub fn Catalog.cell(self, id: RecordId, label: Str) -> read Scalar? {
  claim result == entry(self, id, label)

  table = @table_of(id)
  table.record(id).cells[try table.columns.find(label)]
}

pub fn Catalog.is_blank(self, id: RecordId, label: Str) -> Bool {
  claim result == (has_cell(self, id, label) and entry(self, id, label) is none)

  table = @table_of(id)
  table.columns.find(label) is some(at) and table.record(id).cells[at] is none
}

// Keeps only what these stretches owe to one table. Returns none if there's no such table.
pub fn Catalog.narrow(self, stretches: Stretches, name: Str) -> Frozen<Stretches>? {
  table = try @tables.find_where(one => one.name == name)
  Frozen.of(Stretches.of(stretches.items.filter_map(item => {
    ids = item.records.ids.filter(id => @table_numbers[id] == table)
    if ids.is_empty() { none } else { Stretch { ..item, records: RecordSet.of(ids) } }
  })))
}

// Names the records by table, as in "parcels P-1; agreements A-1, A-2".
pub fn Catalog.cite(self, records: RecordSet) -> Text {
  var groups = List<Text>()
  for ids in records.ids.chunks_by(id => @table_numbers[id]) {
    table = @table_of(ids[0])
    listed = ids.map(id => copy table.record(id).id).join(", ")
    groups.push("{table.name} {listed}")
  }

  printf.replace_control_chars(groups.join("; "))
}
