// A record that reroutes have cut is several stretches, but one item to `where`, `map`, `count`,
// `sum` and `group`, so that its bonus is paid once. This module says which stretches go together.
import ./ground { Span }
import ./record_set { RecordId, RecordSet }
import ./stretches { Stretch, Stretches }

// What was cut: a record, or the new ground of the reroute at this index.
pub type Source = record(RecordId) | reroute(Size)

// `a + a` has each record twice, and `repeat` tells the two apart.
pub data Part { source: Source, number: Size, repeat: Size = 0 }

// Returns a stretch for each of the source's parts.
pub fn stretches_of(source: Source, spans: [Span]) -> List<Stretch> {
  records = if source is :record(id) { RecordSet.of([id]) } else { RecordSet() }
  if spans is [span] { return [Stretch { span, records }] }
  List.filled_by(spans.size, number => {
    Stretch { span: spans[number], records, part: Frozen.of(Part { source, number }) }
  })
}

spec fn go_together(one: Stretch, other: Stretch) -> Bool {
  one.part is some(a) and other.part is some(b) and a.source == b.source and a.repeat == b.repeat
}

// Returns the number of the whole that each stretch belongs to. They're numbered from 0, in the
// order in which they first appear.
pub fn numbers(items: [Stretch]) -> List<Size> {
  claim result.size == items.size
  claim every i in 0..items.size {
    every j in 0..i { (result[i] == result[j]) == go_together(items[i], items[j]) }
  }

  var found = List<Size>(), known = Map<(Source, Size), Size>(), next = 0
  for at, item in items {
    invariant found.size == at and found.all(number => number < next)
    invariant every key, number in known {
      any i in 0..at {
        found[i] == number and items[i].part is some(part) and key == (part.source, part.repeat)
      }
    }

    invariant every i in 0..at {
      if items[i].part is some(part) { known.get((part.source, part.repeat)) == found[i] }
    }

    invariant every i in 0..at {
      every j in 0..i { (found[i] == found[j]) == go_together(items[i], items[j]) }
    }

    number = if item.part is some(part) {
      known.get_or_insert((part.source, part.repeat), next)
    } else {
      next
    }

    found.push(number)
    if number == next { next += 1 }
  }

  found
}

// Returns the stretches of each whole, in the order of their numbers.
pub fn split(items: [Stretch]) -> List<List<Stretch>> {
  var wholes = List<List<Stretch>>()
  for at, number in numbers(items) {
    if number == wholes.size { wholes.push([items[at]]) } else { wholes[number].push(items[at]) }
  }

  wholes
}

// Returns the stretches of both. Different parts of a record are still one whole, as they are in
// `agreements + abandoned.agreements`, and a part that comes again belongs to the next one.
pub fn add(left: Stretches, right: Stretches) -> Stretches {
  var items = left.items + right.items, parts = List<(Size, Part)>()
  for at, item in items {
    if item.part is some(part) { parts.push((at, part.value)) }
  }

  parts.sort_by(((at, part)) => (at >= left.items.size, part.repeat))
  var times_seen = Map<(Source, Size), Size>()
  for (at, part) in parts {
    edit repeat = times_seen.get_or_insert((part.source, part.number), 0)
    items[at].part = Frozen.of(Part { ..part, repeat })
    repeat += 1
  }

  Stretches.of(items)
}
