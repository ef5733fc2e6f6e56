// The records that a script has listed, such as parcels and agreements.
import printf
import ./record_set { RecordId, RecordSet }
import ./scalar { Scalar }
import ./stretches { Stretch, Stretches }

// A cell is none if it's blank, or is one of the record's stations.
pub data Record { id: Text, cells: List<Scalar?> }

// A table that's been read. Its records' ids count up from `first`.
pub data Listing { name: Text, columns: List<Text>, first: RecordId, records: List<Record> }

pub fn Listing.has(self, id: RecordId) -> Bool { @first <= id < @first + @records.size }

pub fn Listing.record(self, id: RecordId) -> read Record { @records[id - @first] }

pub type Catalog {
  pub readonly tables: List<Frozen<Listing>> = [],
  table_numbers: List<Size> = [],  // For each record, where its table is in `tables`.
}
  claim every number, table in @tables {
    every id: RecordId {
      if table.has(id) { @table_numbers.get(id) == number }
    }
  }

pub fn Catalog.new() -> Catalog { Catalog {} }

pub fn Catalog.next_id(self) -> RecordId { @table_numbers.size }

pub fn Catalog.add(edit self, take table: Listing) {
  require table.first == @next_id()

  @table_numbers.grow_by(table.records.size, @tables.size)
  @tables.push(Frozen.of(table))
}

pub fn Catalog.table_of(self, id: RecordId) -> read Frozen<Listing> { @tables[@table_numbers[id]] }

pub fn Catalog.has_column(self, name: Str) -> Bool {
  not name.is_empty() and @tables.any(table => table.columns.has(name))
}

// What a record's row says in the column with this name.
pub spec fn entry(catalog: Catalog, id: RecordId, label: Str) -> Scalar? {
  table = try catalog.tables.get(try catalog.table_numbers.get(id))
  record = try table.records.get(id - table.first)
  at = try table.columns.find(label)
  if at < record.cells.size { record.cells[at] } else { none }
}

// Whether a record's table has a column with this name, even if the record leaves it blank.
pub spec fn has_cell(catalog: Catalog, id: RecordId, label: Str) -> Bool {
  catalog.table_numbers.get(id) is some(number)
    and catalog.tables.get(number) is some(table)
    and table.columns.has(label)
}

pub fn Catalog.cell(self, id: RecordId, label: Str) -> read Scalar? {
  claim result == entry(self, id, label)

  table = @table_of(id)
  table.record(id).cells[try table.columns.find(label)]
}

pub fn Catalog.is_blank(self, id: RecordId, label: Str) -> Bool {
  claim result == (has_cell(self, id, label) and entry(self, id, label) is none)

  table = @table_of(id)
  table.columns.find(label) is some(at) and table.record(id).cells[at] is none
}

// Keeps only what these stretches owe to one table. Returns none if there's no such table.
pub fn Catalog.narrow(self, stretches: Stretches, name: Str) -> Frozen<Stretches>? {
  table = try @tables.find_where(one => one.name == name)
  Frozen.of(Stretches.of(stretches.items.filter_map(item => {
    ids = item.records.ids.filter(id => @table_numbers[id] == table)
    if ids.is_empty() { none } else { Stretch { ..item, records: RecordSet.of(ids) } }
  })))
}

// Names the records by table, as in "parcels P-1; agreements A-1, A-2".
pub fn Catalog.cite(self, records: RecordSet) -> Text {
  var groups = List<Text>()
  for ids in records.ids.chunks_by(id => @table_numbers[id]) {
    table = @table_of(ids[0])
    names = ids.map(id => copy table.record(id).id).join(", ")
    groups.push("{table.name} {names}")
  }

  printf.replace_control_chars(groups.join("; "))
}
