// Which of a table's records have a value in one of its columns.
import ./record_set { RecordId, RecordSet, names }

// The table's records are those from `first` up to `end`.
pub data FilledCells { label: Text, first: RecordId, end: RecordId, blanks: RecordSet }

pub spec fn is_filled(cells: FilledCells, id: RecordId) -> Bool {
  cells.first <= id < cells.end and not names(cells.blanks, id)
}

// Whether there's just one record, and its cell is one of these.
pub spec fn is_one_filled(cells: FilledCells, records: RecordSet) -> Bool {
  records.ids.size == 1 and is_filled(cells, records.ids[0])
}

pub fn FilledCells.has_one(self, records: RecordSet) -> Bool {
  claim result == is_one_filled(self, records)

  records.ids is [id] and @first <= id < @end and not @blanks.has(id)
}
