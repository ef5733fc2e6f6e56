// The records behind a stretch or a figure.

// A record's position among all the records that the script has listed.
pub type RecordId = Size

// The ids are in rising order. They're shared, since a total can have thousands of records behind
// it and be used in thousands of places.
pub type RecordSet { pub readonly ids: Frozen<List<RecordId>> }
  claim every i in 0..@ids.size {
    every j in i + 1..@ids.size { @ids[i] < @ids[j] }
  }

pub spec fn names(set: RecordSet, id: RecordId) -> Bool { set.ids.value.has(id) }

pub fn RecordSet.of(ids: [RecordId]) -> RecordSet {
  claim every id: RecordId { names(result, id) == ids.has(id) }

  var distinct = ids.sorted()
  distinct.dedup()
  RecordSet { ids: Frozen.of(distinct) }
}

pub fn RecordSet.new() -> RecordSet { RecordSet.of([]) }

pub fn RecordSet.union(self, other: RecordSet) -> RecordSet {
  claim every id: RecordId { names(result, id) == (names(self, id) or names(other, id)) }

  // The test for equality is much the quicker, and terms of a sum often share one large set.
  if @ids == other.ids or @has_all(other) { return self }
  if other.has_all(self) { return other }
  RecordSet.of(@ids.value + other.ids.value)
}

pub fn RecordSet.filter(self, keep: fn(RecordId) -> Bool) -> RecordSet {
  RecordSet { ids: Frozen.of(@ids.filter(keep)) }
}

// Joins the sets by halves, since adding them one at a time would take quadratic time.
pub fn union_of(sets: [RecordSet]) -> RecordSet {
  claim every id: RecordId { names(result, id) == sets.any(set => names(set, id)) }

  if sets.size <= 1 { return sets.first() else RecordSet() }
  union_of(sets[..sets.size / 2]).union(union_of(sets[sets.size / 2..]))
}

fn RecordSet.has_all(self, other: RecordSet) -> Bool {
  other.ids.size <= @ids.size and other.ids.all(id => @has(id))
}

pub fn RecordSet.has(self, id: RecordId) -> Bool {
  claim result == names(self, id)

  @ids.get(@ids.partition_point(own => own < id)) == id
}

test "a union has each record of each set, once and in order" (lists: List<List<u8>>) {
  union = union_of(lists.map(list => RecordSet.of(list.map(id => RecordId(id)))))
  var expected = List<RecordId>()
  for id in 0..256 {
    if lists.any(list => list.has(u8(id))) { expected.push(id) }
  }

  expect union.ids.value == expected
}
