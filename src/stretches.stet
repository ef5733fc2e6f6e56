// The language's main value: stretches of the line, each with the records behind it. Stretches may
// overlap, as two agreements for the same ground do, but no unit is ever measured twice.
import ./ground { Ground, Span, covers, far_end, holds, units_before }
import ./record_set { RecordId, RecordSet, union_of }
import ./route { Place }

// `records` lie on the stretch, and give it its labels. `reasons` are behind the tests that picked
// it out from others, and are only named. They aren't joined until then, since many stretches may
// share a large set.
pub data Stretch { span: Span, records: RecordSet, reasons: List<RecordSet> = [] }

pub type Stretches {
  pub readonly items: List<Stretch>,
  // How far the items up to each index reach, so that a search can skip those that end too early.
  reach: List<Place>,
}
  claim every i in 0..@items.size {
    every j in i..@items.size { @items[i].span.from <= @items[j].span.from }
  }
  claim @reach.size == @items.size
  claim every i in 0..@items.size {
    every j in i..@items.size { @items[i].span.to <= @reach[j] }
  }
  claim every i in 0..@reach.size {
    every j in i..@reach.size { @reach[i] <= @reach[j] }
  }

pub spec fn lies_on(items: [Stretch], unit: Int) -> Bool {
  items.any(item => holds(item.span, unit))
}

spec fn spans_of(items: [Stretch]) -> [Span] {
  claim every unit: Int { covers(result, unit) == lies_on(items, unit) }

  items.map(item => item.span)
}

// The true length of the stretches: how many units lie under at least one of them.
pub spec fn units_under(items: [Stretch]) -> Int { units_before(spans_of(items), far_end) }

pub fn Stretches.of(take items: List<Stretch>) -> Stretches {
  claim is_permutation(result.items, old items)
  claim every unit: Int { lies_on(result.items, unit) == lies_on(old items, unit) }

  items.sort_by(item => item.span.from)
  var reach = List<Place>(), furthest: Place = 0
  for at, item in items {
    invariant reach.size == at and reach.all(end => end <= furthest)

    furthest = max(furthest, item.span.to)
    reach.push(furthest)
  }

  Stretches { items, reach }
}

pub fn Stretches.ground(self) -> Ground {
  claim every unit: Int { covers(result.spans, unit) == lies_on(@items, unit) }

  Ground.of(@items.map(item => item.span))
}

pub fn Stretches.length(self) -> Int {
  claim result == units_under(@items)

  @ground().length()
}

// Returns the shortest span that holds all the stretches, or none if there aren't any.
pub fn Stretches.extent(self) -> Span? {
  claim (result is none) == @items.is_empty()
  claim if result is some(whole) {
    @items.all(item => whole.from <= item.span.from and item.span.to <= whole.to)
      and @items.any(item => item.span.from == whole.from)
      and @items.any(item => item.span.to == whole.to)
  }

  // The stretch that starts last may lie inside another, so it needn't be the one that ends last.
  Span { from: (try @items.first()).span.from, to: try @items.map(item => item.span.to).max() }
}

pub fn Stretches.records(self) -> RecordSet {
  if @items is [only] { return only.records }
  RecordSet.of(@items.flat_map(item => copy item.records.ids.value))
}

pub fn Stretches.reasons(self) -> RecordSet {
  // Sorting puts the uses of a shared set side by side, where they cost nothing to join.
  union_of(@items.flat_map(item => copy item.reasons).sorted_by(set => set.ids.size))
}

// Returns the stretches that share any ground with `others`. A report works on one owner at a time,
// and this keeps it from going through every agreement for each of them.
pub fn Stretches.touching(self, others: Stretches) -> Stretches {
  claim every unit: Int {
    if lies_on(others.items, unit) { lies_on(result.items, unit) == lies_on(@items, unit) }
  }

  spans = others.ground().spans
  var found = List<Stretch>(), next = 0
  for at, span in spans {
    invariant every item in found { @items.has(item) }
    invariant every i in 0..next {
      found.has(@items[i]) or every any_span in spans { is_apart(@items[i].span, any_span) }
    }

    invariant every i in next..@items.size {
      every done in spans[..at] { done.to <= @items[i].span.from }
    }

    next = max(next, @reach.partition_point(end => end <= span.from))
    while next < @items.size and @items[next].span.from < span.to {
      if @items[next].span.to > span.from { found.push(@items[next]) }
      next += 1
    }
  }

  Stretches.of(found)
}

spec fn is_apart(a: Span, b: Span) -> Bool { a.to <= b.from or b.to <= a.from }

// Returns the parts of these stretches that `cover` doesn't lie on.
pub fn Stretches.subtract(self, cover: Stretches) -> Stretches {
  claim every unit: Int {
    lies_on(result.items, unit) == (lies_on(@items, unit) and not lies_on(cover.items, unit))
  }

  covered = cover.touching(self).ground()
  var parts = List<Stretch>()
  for at, item in @items {
    invariant every unit: Int {
      lies_on(parts, unit) == (lies_on(@items[..at], unit) and not covers(covered.spans, unit))
    }

    parts.append(covered.cut(item.span).uncovered.map(span => Stretch { ..item, span }))
  }

  Stretches.of(parts)
}

// Returns the parts of these stretches that `cover` lies on, with the records of both. The parts of
// one stretch never overlap: where several of `cover` do, one part has all of their records.
pub fn Stretches.overlay(self, cover: Stretches) -> Stretches {
  claim every unit: Int {
    lies_on(result.items, unit) == (lies_on(@items, unit) and lies_on(cover.items, unit))
  }

  layer = Layer.of(cover.touching(self))
  var parts = List<Stretch>()
  for at, item in @items {
    invariant every unit: Int {
      lies_on(parts, unit) == (lies_on(@items[..at], unit) and covers(layer.ground.spans, unit))
    }

    spans = layer.ground.cut(item.span).covered
    parts.append(spans.map(span => {
      over = layer.part(span)
      Stretch {
        span,
        records: item.records.union(over.records),
        reasons: item.reasons + over.reasons.filter(set => not item.reasons.has(set)),
      }
    }))
  }

  Stretches.of(parts)
}

// `length` returns `units_under`, so this is about the lengths that a script sees.
pub proof fn covered_and_uncovered_add_up(parcel: Stretches, cover: Stretches) {
  claim if parcel.overlay(cover) returns covered {
    if parcel.subtract(cover) returns gaps {
      units_under(covered.items) + units_under(gaps.items) == units_under(parcel.items)
    }
  }
}

// Returns the same ground with no overlaps, broken wherever a stretch begins or ends.
pub fn Stretches.flatten(self) -> List<Stretch> {
  claim every unit: Int { lies_on(result, unit) == lies_on(@items, unit) }
  claim ground.in_order(spans_of(result))

  layer = Layer.of(self)
  layer.ground.spans.map(span => layer.part(span))
}

// Stretches pressed flat: for each span of the ground, the records and reasons of all that lie on
// it.
type Layer { ground: Ground, records: List<RecordSet>, reasons: List<List<RecordSet>> }

fn Layer.of(stretches: Stretches) -> Layer {
  claim every unit: Int {
    covers(result.ground.spans, unit) == lies_on(stretches.items, unit)
  }

  ends = stretches.items.map(item => item.span.from) + stretches.items.map(item => item.span.to)
  broken = stretches.ground().broken_at(ends)
  var ids = List.filled(broken.spans.size, List<RecordId>())
  var reasons = List.filled(broken.spans.size, List<RecordSet>())
  for item in stretches.items {
    for at in broken.first_past(item.span.from)..broken.first_past(item.span.to) {
      ids[at].extend(item.records.ids.value)
      reasons[at].extend(item.reasons)
    }
  }

  Layer { ground: broken, records: ids.map(list => RecordSet.of(list)), reasons }
}

// `span` has to lie within one span of the layer.
fn Layer.part(self, span: Span) -> Stretch {
  at = @ground.first_past(span.from)
  Stretch { span, records: @records[at], reasons: @reasons[at] }
}

// Extends each stretch at both ends, as far as the ends of the line allow.
pub fn Stretches.widen(self, back: Size, ahead: Size, line_length: Size) -> Stretches {
  require @items.all(item => item.span.to <= line_length)
  claim every unit: Int {
    lies_on(result.items, unit)
      == (0 <= unit < line_length
        and @items.any(item => item.span.from - back <= unit < item.span.to + ahead))
  }

  Stretches.of(@items.map(item => {
    span = Span { from: max(item.span.from - back, 0), to: min(item.span.to + ahead, line_length) }
    Stretch { ..item, span }
  }))
}

// Groups the stretches that overlap or touch, in order along the line.
pub fn Stretches.runs(self) -> List<Stretches> {
  var groups = List<List<Stretch>>()
  for at, item in @items {
    if at == 0 or item.span.from > @reach[at - 1] { groups.push([]) }
    groups[groups.size - 1].push(item)
  }

  groups.map(group => Stretches.of(group))
}
