// These tests compare each operation with a plain look at every unit of a short line.
const line_length = 24

type Start = Int where 0 <= it < 16
type Extent = Int where 1 <= it <= 8
data Drawn { from: Start, length: Extent }

// Gives the stretches one record each, numbered from `first_id`.
fn build(drawn: [Drawn], first_id: Size) -> Stretches {
  var items = List<Stretch>()
  for at, one in drawn {
    span = Span { from: one.from, to: one.from + one.length }
    items.push(Stretch { span, records: RecordSet.of([first_id + at]) })
  }

  Stretches.of(items)
}

// The records of each stretch that lies on the unit.
fn seen_at(items: [Stretch], unit: Int) -> List<List<RecordId>> {
  here = items.filter(item => item.span.from <= unit < item.span.to)
  here.map(item => copy item.records.ids.value).sorted()
}

test "each part has just the records that lie on it" (left: List<Drawn>, right: List<Drawn>) {
  parcels = build(left, 0)
  cover = build(right, left.size)
  covered = parcels.overlay(cover)
  gaps = parcels.subtract(cover)
  flat = cover.flatten()
  for unit in 0..line_length {
    own = seen_at(parcels.items, unit)
    over = seen_at(cover.items, unit).flat_map(ids => copy ids)
    if over.is_empty() {
      expect seen_at(gaps.items, unit) == own
      expect seen_at(covered.items, unit).is_empty() and seen_at(flat, unit).is_empty()
    } else {
      expect seen_at(covered.items, unit) == own.map(ids => ids + over)
      expect seen_at(flat, unit) == [over]
      expect seen_at(gaps.items, unit).is_empty()
    }
  }
}

test "`touching` keeps just the stretches that share ground" (
  left: List<Drawn>,
  right: List<Drawn>,
) {
  all = build(left, 0)
  others = build(right, 0)
  expect all.touching(others).items == all.items.filter(item => {
    others.items.any(other => other.span.from < item.span.to and item.span.from < other.span.to)
  })
}

test "overlapping ground is measured once" {
  expect build([Drawn { from: 0, length: 8 }, Drawn { from: 4, length: 8 }], 0).length() == 12
}

test "widening stops at the ends of the line" {
  wide =
    build([Drawn { from: 1, length: 2 }, Drawn { from: 15, length: 8 }], 0).widen(2, 3, line_length)
  expect wide.items.map(item => (item.span.from, item.span.to)) == [(0, 6), (13, 24)]
}

test "runs are the unbroken parts of the ground" (drawn: List<Drawn>) {
  all = build(drawn, 0)
  expect all.runs().flat_map(run => copy run.ground().spans) == all.ground().spans
  expect all.runs().size == all.ground().spans.size
  expect all.runs().flat_map(run => copy run.items) == all.items
}
