// A shortcut for speed, which never changes an answer.
//
// `a & land matching owner` is refused unless every stretch of `a` has an owner, even those far
// from `land`. A report may ask that of a whole table in each of its rows, which would take minutes
// for 100,000 of them. So stretches can carry a note of the columns that they all fill, and
// `labels.check_labeled` doesn't go through them if the note has its label.
//
// A note costs a pass for each column, so it's made only for what scripts use as a table: a table
// itself, its abandoned parts, and what `where` picks, as it does to leave out blank owners. `+`
// mostly mixes tables, which a note can't describe, and each group from `group` is mostly used
// once. If one of those three lost its note, only the time limits in test/large.py would notice.
part of stretches

import ./catalog { Catalog, Listing, entry }

// Each stretch has just one record, which is in this table, and has a value in the columns at these
// positions. The table is shared with the catalog, so it's quick to tell that they're the same.
data Filled { table: Frozen<Listing>, columns: List<Size> }

spec fn fills(item: Stretch, filled: Filled) -> Bool {
  item.records.ids is [id]
    and filled.table.has(id)
    and filled.columns.all(column => has_value(filled.table, id, column))
}

spec fn has_value(table: Listing, id: RecordId, column: Int) -> Bool {
  table.records.get(id - table.first) is some(record)
    and 0 <= column < record.cells.size
    and record.cells[column] is not none
}

// The same stretches, with a note if each is a single record's, and all are from one table.
pub fn Stretches.noting_filled(take self, catalog: Catalog) -> Stretches {
  claim result.items == old @items

  first = @records.ids.first() else return self
  table = catalog.table_of(first)
  if not @items.all(item => item.records.ids is [id] and table.has(id)) { return self }

  var columns = List<Size>()
  for column in 0..table.columns.size {
    if @items.all(item => table.record(item.records.ids[0]).cells[column] is not none) {
      columns.push(column)
    }
  }

  @filled = Frozen.of(Filled { table, columns })
  self
}

// Answers from the note alone, so it may be false of stretches that do fill the column.
pub fn Stretches.is_known_to_fill(self, catalog: Catalog, label: Str) -> Bool {
  claim if result {
    @items.all(item => item.records.ids is [id] and entry(catalog, id, label) is not none)
  }

  @filled is some(filled)
    and filled.table.columns.find(label) is some(column)
    and filled.columns.has(column)
    and catalog.tables.has(filled.table)
}
