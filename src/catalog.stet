// The records that a script has listed, such as parcels and agreements, and their labels.
import printf
import unicode
import ./filled { FilledCells, is_filled }
import ./pipeline { Pipeline }
import ./problem { Mistake }
import ./record_set { RecordId, RecordSet }
import ./route { Stage }
import ./scalar { Scalar }
import ./stretches { Stretch, Stretches }
import ./syntax { Table }
import ./tokens { name_bytes }
import ./wholes

data Header {
  name: Text,
  columns: List<Text>,
  abandoned: Frozen<Stretches> = Frozen.of(Stretches.of([])),
}

// A cell is none if it's blank, or is one of the record's stations.
data Record { table: Size, id: Text, cells: List<Scalar?> }

pub type Catalog {
  tables: List<Header> = [],
  records: List<Record> = [],
  // One for each column of each table. Stretches share these, so comparing two copies is quick.
  pub readonly filled: List<Frozen<FilledCells>> = [],
  // The abandoned parts of all the records.
  pub readonly abandoned: Frozen<Stretches> = Frozen.of(Stretches.of([])),
}
  claim every cells in @filled {
    every id: RecordId {
      if is_filled(cells, id) { entry(self, id, cells.label) is not none }
    }
  }

pub fn Catalog.new() -> Catalog { Catalog {} }

// Turns a heading such as "Owner name" into a name that a script can use, owner_name.
pub fn to_name(heading: Str) -> Text {
  var spaced = ""
  for byte in heading.bytes {
    spaced.push_char(if name_bytes.has(byte) { Char(byte) } else { ' ' })
  }

  spaced.lower_ascii().words().list().join("_")
}

// Adds a table's records, and returns their parts that are on the line.
pub fn Catalog.add_table(edit self, table: Table, pipeline: Pipeline) -> Stretches {
  columns = table.header.cells.map(cell => to_name(cell))
  @add_header(table.name, columns) catch e { fail e.on(table.header.at) }

  first = @records.size
  var items = List<Stretch>(), abandoned = List<Stretch>(), lines_by_id = Map<Text, Int>()
  for row in table.rows {
    for part in @add_record(row.cells, pipeline) catch e { fail e.on(row.at) } {
      if pipeline.is_abandoned(part.span) { abandoned.push(part) } else { items.push(part) }
    }

    id = @records[@records.size - 1].id
    if lines_by_id.get(id) is some(earlier) {
      fail Mistake { message: "the id {id} is already used on line {earlier}" }.on(row.at)
    }

    lines_by_id[id] = row.at.number
  }

  for label in columns { @filled.push(Frozen.of(@filled_cells(label, first))) }
  @abandoned = Frozen.of(Stretches.of((copy @abandoned.items) + abandoned))
  @tables[@tables.size - 1].abandoned = Frozen.of(Stretches.of(abandoned).noting(@filled))
  Stretches.of(items).noting(@filled)
}

// Looks through a column of the latest table, whose records begin at `first`.
fn Catalog.filled_cells(self, label: Str, first: RecordId) -> FilledCells {
  require @records[first..].all(record => record.table == @tables.size - 1)
  claim every id: RecordId {
    if is_filled(result, id) { entry(self, id, result.label) is not none }
  }

  at = @tables[@tables.size - 1].columns.find(label) else panic("it's one of the table's columns")
  var blanks = List<RecordId>()
  for id in first..@records.size {
    if @records[id].cells[at] is none { blanks.push(id) }
  }

  FilledCells { label, first, end: @records.size, blanks: RecordSet.of(blanks) }
}

fn Catalog.add_header(edit self, name: Str, take columns: List<Text>) {
  for needed in ["id", "from", "to"] {
    if not columns.has(needed) {
      fail Mistake { message: "a table needs a column named `{needed}`" }
    }
  }

  for at, column in columns {
    if not column.is_empty() and columns[..at].has(column) {
      fail Mistake { message: "two columns are named `{column}`" }
    }
  }

  @tables.push(Header { name, columns })

  // After a dot, a word has to be a table's name or a label, and not both.
  clash = @tables.first_where(table => @has_column(table.name))
  if clash is some(table) {
    fail Mistake { message: "`{table.name}` names both a table and a column" }
  }
}

// Adds a record to the latest table, and returns its parts, whether on the line or abandoned.
fn Catalog.add_record(edit self, row: [Text], pipeline: Pipeline) -> List<Stretch> {
  table = @tables.size - 1
  columns = @tables[table].columns
  if row.size != columns.size {
    fail Mistake {
      message: "this row has {row.size.with_noun("cell", "cells")}, but the header has {columns.size}",
    }
  }

  var cells = List<Scalar?>()
  for at, column in columns {
    cell = unicode.trim(row[at])
    if column.is_empty() and not cell.is_empty() {
      fail Mistake { message: "`{cell}` is in a column with no name" }
    }

    cells.push(match column {
      "id" => :text(cell)
      "from" | "to" => none
      else => if cell.is_empty() { none } else { Scalar.of_cell(cell) }
    })
  }

  stage = stage_of(row, columns, pipeline)
  from = pipeline.locate_at(required_cell(row, columns, "from"), stage)
  to = pipeline.locate_at(required_cell(row, columns, "to"), stage)
  parts = pipeline.parts_of(from, to, stage)
  @records.push(Record { table, id: required_cell(row, columns, "id"), cells })
  wholes.stretches_of(:record(@records.size - 1), parts)
}

// A row is read on the line as first declared, unless it names a reroute.
fn stage_of(row: [Text], columns: [Text], pipeline: Pipeline) -> Stage {
  at = columns.find("after_reroute") else return 0
  name = unicode.trim(row[at])
  if name.is_empty() { return 0 }
  pipeline.stage_after(name)
    else fail Mistake { message: "`after_reroute` is `{name}`, but no reroute has that name" }
}

fn required_cell(row: [Text], columns: [Text], name: Str) -> Text {
  cell = unicode.trim(row[columns.find(name) else panic("the header was checked")])
  if cell.is_empty() { fail Mistake { message: "this row's `{name}` is blank" } }
  cell
}

// Refuses a name that no record could have a value for, as it's most likely misspelled.
pub fn Catalog.check_label(self, label: Str) {
  if label is "from" | "to" {
    fail Mistake {
      message: "`{label}` isn't a label: use `start(…)` or `end(…)` for a stretch's ends",
    }
  }

  if @has_column(label) { return }
  hint = if @has_column(to_name(label)) { ". Write it as `{to_name(label)}`" } else { "" }
  fail Mistake { message: "no table has a label named `{label}`{hint}" }
}

fn Catalog.has_column(self, name: Str) -> Bool {
  not name.is_empty() and @tables.any(table => table.columns.has(name))
}

// What a record's row says in the column with this name.
pub spec fn entry(catalog: Catalog, id: RecordId, label: Str) -> Scalar? {
  record = try catalog.records.get(id)
  header = try catalog.tables.get(record.table)
  at = try header.columns.find(label)
  if at < record.cells.size { record.cells[at] } else { none }
}

// Whether a record's table has a column with this name, even if the record leaves it blank.
spec fn has_cell(catalog: Catalog, id: RecordId, label: Str) -> Bool {
  catalog.records.get(id) is some(record)
    and catalog.tables.get(record.table) is some(header)
    and header.columns.has(label)
}

// Whether some record behind the stretch has this value for the label, and so does every other one
// whose table has that column.
pub spec fn is_labeled(catalog: Catalog, item: Stretch, label: Str, value: Scalar) -> Bool {
  item.records.ids.any(id => entry(catalog, id, label) == value)
    and item.records.ids.all(
      id => not has_cell(catalog, id, label) or entry(catalog, id, label) == value
    )
}

pub spec fn all_are_labeled(catalog: Catalog, label: Str, items: [Stretch]) -> Bool {
  every item in items {
    any value: Scalar { is_labeled(catalog, item, label, value) }
  }
}

pub fn Catalog.cell(self, id: RecordId, label: Str) -> read Scalar? {
  claim result == entry(self, id, label)

  record = @records[id]
  record.cells[try @tables[record.table].columns.find(label)]
}

fn Catalog.is_blank(self, id: RecordId, label: Str) -> Bool {
  claim result == (has_cell(self, id, label) and entry(self, id, label) is none)

  record = @records[id]
  @tables[record.table].columns.find(label) is some(at) and record.cells[at] is none
}

// Returns the one value that all of these stretches have for a label. It never picks between
// records that disagree, or fills in a blank, since that could pay the wrong rate or the wrong
// person.
pub fn Catalog.label(self, items: [Stretch], label: Str) -> Scalar {
  claim if succeeds { items.all(item => is_labeled(self, item, label, result)) }
  claim if fails and not items.is_empty() {
    every value: Scalar { not items.all(item => is_labeled(self, item, label, value)) }
  }

  for item in items {
    if item.records.ids.any(id => @is_blank(id, label)) {
      blanks = item.records.filter(id => @is_blank(id, label))
      fail Mistake { message: "there's no `{label}` in {@cite(blanks)}" }
    }
  }

  var found: (RecordId, Scalar)? = none
  for at, item in items {
    invariant (found is none) == (at == 0)
    invariant if found is some((_, agreed)) {
      items[..at].all(done => is_labeled(self, done, label, agreed))
    }

    ids = item.records.ids
    if ids.all(id => @cell(id, label) is none) {
      holder = if ids.is_empty() { "a stretch with no record" } else { @cite(item.records) }
      fail Mistake { message: "there's no `{label}` in {holder}" }
    }

    spec before = found
    for next, id in ids {
      invariant before is none or found == before
      invariant if found is some((_, agreed)) {
        ids[..next].all(
          done => entry(self, done, label) is none or entry(self, done, label) == agreed
        ) and (before is not none or ids[..next].any(done => entry(self, done, label) == agreed))
      } else {
        ids[..next].all(done => entry(self, done, label) is none)
      }

      value = @cell(id, label) else continue
      if found is some((first, first_value)) {
        if value != first_value { fail @disagreement(label, first, id) }
      } else {
        found = (id, value)
      }
    }
  }

  (_, value) = found
    else fail Mistake { message: "there are no stretches here to read `{label}` from" }
  value
}

// Refuses a stretch that has no single value for the label. A report may ask this of a whole table
// for every row, so it doesn't go through stretches that are known to fill the column.
pub fn Catalog.check_labeled(self, stretches: Stretches, label: Str) {
  claim succeeds == all_are_labeled(self, label, stretches.items)

  if stretches.filled.any(cells => cells.label == label and @filled.has(cells)) {
    prove every item in stretches.items {
      entry(self, item.records.ids[0], label) is some(value)
        and is_labeled(self, item, label, value)
    }

    return
  }

  for item in stretches.items { _ = @label([item], label) }
}

fn Catalog.disagreement(self, label: Str, one: RecordId, other: RecordId) -> Mistake {
  sides = [one, other].map(id => {
    value = @cell(id, label) else panic("both records have the label")
    "{value.described()} in {@cite(RecordSet.of([id]))}"
  })

  var message = "`{label}` is {sides[0]}, but {sides[1]}"
  if @records[one].table != @records[other].table {
    message.add(". Say which table you mean, as in `{@tables[@records[one].table].name}.{label}`")
  }

  Mistake { message }
}

// Keeps only what these stretches owe to one table. Returns none if there's no such table.
pub fn Catalog.narrow(self, stretches: Frozen<Stretches>, name: Str) -> Frozen<Stretches>? {
  table = try @tables.find_where(one => one.name == name)

  // A report may use `abandoned.agreements` in every row, as it would a table.
  if stretches == @abandoned { return @tables[table].abandoned }

  Frozen.of(Stretches.of(stretches.items.filter_map(item => {
    ids = item.records.ids.filter(id => @records[id].table == table)
    if ids.is_empty() { none } else { Stretch { ..item, records: RecordSet.of(ids) } }
  })))
}

// Names the records by table, as in "parcels P-1; agreements A-1, A-2".
pub fn Catalog.cite(self, records: RecordSet) -> Text {
  var groups = List<Text>()
  for ids in records.ids.chunks_by(id => @records[id].table) {
    names = ids.map(id => copy @records[id].id).join(", ")
    groups.push("{@tables[@records[ids[0]].table].name} {names}")
  }

  printf.replace_control_chars(groups.join("; "))
}
