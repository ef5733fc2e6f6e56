// A shortcut for speed, which never changes an answer.
//
// `a & land matching owner` is refused unless every stretch of `a` has an owner, even those far
// from `land`. A report may ask that of a whole table in each of its rows, which would take minutes
// for 100,000 of them. So stretches can carry a note of the columns that they all fill, and
// `labels.check_labeled` doesn't go through them if the note has its label.
//
// A note costs a pass for each column, so it's made only for what scripts use as a table: a table
// itself, its abandoned parts, and what `where` picks, as it does to leave out blank owners. `+`
// mostly mixes tables, which a note can't describe, and each group from `group` is mostly used
// once. Dropping one of the three notes would change no answer, but would slow a large report.
part of stretches

import ./catalog { Catalog, Listing, entry }

// The cells of one column that have a value: those of the records from `first` up to `end`, except
// the blanks. A note is compared with the catalog for each row, so it mustn't hold the cells
// themselves. `==` would go through them all, but it's quick on a shared list of ids, and `column`
// comes first to keep it from comparing two columns' lists.
data FilledCells { column: Size, first: RecordId, end: RecordId, blanks: RecordSet }

fn FilledCells.of(table: Listing, column: Size) -> FilledCells {
  FilledCells { column, first: table.first, end: table.end(), blanks: table.blanks[column] }
}

// Whether the stretch has just one record, and its cell is one of these.
spec fn fills(item: Stretch, cells: FilledCells) -> Bool {
  item.records.ids is [id] and cells.first <= id < cells.end and not names(cells.blanks, id)
}

fn FilledCells.has_one(self, item: Stretch) -> Bool {
  claim result == fills(item, self)

  item.records.ids is [id] and @first <= id < @end and not @blanks.has(id)
}

// The same stretches, with a note of the columns that they all fill.
pub fn Stretches.noting_filled(take self, catalog: Catalog) -> Stretches {
  claim result.items == old @items

  table = catalog.table_of(@records.ids.first() else return self)
  columns = List.filled_by(table.columns.size, column => FilledCells.of(table, column))
  @filled = columns.filter(cells => @items.all(item => cells.has_one(item)))
  self
}

// Answers from the note alone, so it may be false of stretches that do fill the column.
pub fn Stretches.is_known_to_fill(self, catalog: Catalog, label: Str) -> Bool {
  claim if result {
    @items.all(item => item.records.ids is [id] and entry(catalog, id, label) is not none)
  }

  table = catalog.table_of(@records.ids.first() else return false)
  table.columns.find(label) is some(column) and @filled.has(FilledCells.of(table, column))
}
