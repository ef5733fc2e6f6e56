// The abandoned parts of the records, which a script with a reroute knows as `abandoned`.
import ./stretches { Stretch, Stretches }

// A report may use `abandoned` or `abandoned.agreements` in every row, as it would a table. So both
// are kept ready, and only `add` changes them.
pub type Abandoned { pub readonly all: Frozen<Stretches>, by_table: List<TableParts> }
  claim every item: Stretch {
    @all.items.has(item) == @by_table.any(table => table.parts.items.has(item))
  }

data TableParts { name: Text, parts: Frozen<Stretches> }

pub fn Abandoned.new() -> Abandoned { Abandoned { all: Frozen.of(Stretches.of([])), by_table: [] } }

pub fn Abandoned.add(edit self, table: Str, take parts: Stretches) {
  @all = Frozen.of(Stretches.of((copy @all.items) + parts.items))
  @by_table.push(TableParts { name: table, parts: Frozen.of(parts) })
}

// Returns `stretches.table` ready made if the stretches are all of these, and otherwise none.
pub fn Abandoned.narrow(self, stretches: Frozen<Stretches>, table: Str) -> Frozen<Stretches>? {
  found = try @by_table.first_where(one => one.name == table)
  if stretches == @all { found.parts } else { none }
}
