// The records that went into a value, which a report names beside it.
import ./record_set { RecordId, RecordSet, names, union_of }

// A set of up to this many records is cheap to copy.
const few = 64

// This is more whole tables than one figure is likely to have behind it.
const max_large_sets = 8

// Large sets are kept apart until they're named. So when every parcel's figure uses one average,
// they share that average's records, and don't each have a copy with their own added.
pub type Reasons { sets: List<RecordSet> = [] }
  claim @sets.size <= max_large_sets + 1

pub spec fn includes(reasons: Reasons, id: RecordId) -> Bool { any_names(reasons.sets, id) }

spec fn any_names(sets: [RecordSet], id: RecordId) -> Bool { sets.any(set => names(set, id)) }

pub fn Reasons.new() -> Reasons { Reasons {} }

pub fn Reasons.of(records: RecordSet) -> Reasons {
  claim every id: RecordId { includes(result, id) == names(records, id) }

  if records.ids.is_empty() { Reasons() } else { Reasons { sets: [records] } }
}

pub fn Reasons.of_all(all: [Reasons]) -> Reasons {
  claim every id: RecordId { includes(result, id) == all.any(one => includes(one, id)) }

  gathered(all.flat_map(one => copy one.sets))
}

pub fn Reasons.union(self, other: Reasons) -> Reasons {
  claim every id: RecordId {
    includes(result, id) == (includes(self, id) or includes(other, id))
  }

  if other.is_empty() { return self }
  if @is_empty() { return other }
  gathered(@sets + other.sets)
}

fn gathered(sets: [RecordSet]) -> Reasons {
  claim every id: RecordId { includes(result, id) == any_names(sets, id) }

  var kept = distinct(sets.filter(set => set.ids.size > few))
  if kept.size > max_large_sets { kept = [union_of(kept)] }

  small = sets.filter(set => set.ids.size <= few)
  if not small.is_empty() { kept.push(union_of(small)) }
  Reasons { sets: kept }
}

fn distinct(sets: [RecordSet]) -> List<RecordSet> {
  claim every id: RecordId { any_names(result, id) == any_names(sets, id) }

  // Sorting puts the uses of a shared set side by side.
  var sorted = sets.sorted_by(set => (set.ids.size, set.ids[0]))
  sorted.dedup()
  sorted
}

pub fn Reasons.is_empty(self) -> Bool { @sets.is_empty() }

pub fn Reasons.joined(self) -> RecordSet {
  claim every id: RecordId { names(result, id) == includes(self, id) }

  union_of(@sets)
}

// The same reasons, using `other`'s copy of any set that they both have.
pub fn Reasons.shared_with(self, other: Reasons) -> Reasons {
  claim every id: RecordId { includes(result, id) == includes(self, id) }

  Reasons { sets: @sets.map(set => other.sets.first_where(one => one == set) else set) }
}
