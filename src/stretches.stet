// The language's main value: stretches of the line, each with the records behind it. Stretches may
// overlap, as two agreements for the same ground do, but no unit is ever measured twice.
part filled

import ./ground { Ground, Span, covers, far_end, holds, is_within, units_before }
import ./reasons { Reasons }
import ./record_set { RecordId, RecordSet, names }
import ./route { Place }
import ./wholes { Part }

// `records` lie on the stretch, and give it its labels. `reasons` are behind the tests that picked
// it out from others, and are only named. It has a `part` if it's all of one part of a cut record.
pub data Stretch {
  span: Span,
  records: RecordSet,
  reasons: Reasons = Reasons(),
  part: Frozen<Part>? = none,
}

pub type Stretches {
  pub readonly items: List<Stretch>,
  // How far the items up to each index reach, so that a search can skip those that end too early.
  reach: List<Place>,
  // Those of all the items. They're listed once, for every figure that uses them to share.
  pub readonly records: RecordSet,
  // This is only for speed, and filled.stet has all the code that uses it.
  filled: List<FilledCells> = [],
}
  claim every cells in @filled { @items.all(item => fills(item, cells)) }
  claim every i in 0..@items.size {
    every j in i..@items.size { @items[i].span.from <= @items[j].span.from }
  }
  claim @reach.size == @items.size
  claim every i in 0..@items.size {
    every j in i..@items.size { @items[i].span.to <= @reach[j] }
  }
  claim every i in 0..@reach.size {
    every j in i..@reach.size { @reach[i] <= @reach[j] }
  }

pub spec fn lies_on(items: [Stretch], unit: Int) -> Bool {
  items.any(item => holds(item.span, unit))
}

// Whether this record is behind a stretch that lies on the unit.
pub spec fn record_lies_on(items: [Stretch], id: RecordId, unit: Int) -> Bool {
  items.any(item => holds(item.span, unit) and names(item.records, id))
}

// Whether a stretch with just these records lies on the unit.
pub spec fn lies_with(items: [Stretch], records: RecordSet, unit: Int) -> Bool {
  items.any(item => holds(item.span, unit) and item.records == records)
}

// How many of the stretches lie on the unit.
pub spec fn depth(items: [Stretch], unit: Int) -> Int {
  items.count(item => holds(item.span, unit))
}

spec fn spans_of(items: [Stretch]) -> [Span] {
  claim every unit: Int { covers(result, unit) == lies_on(items, unit) }

  items.map(item => item.span)
}

// The true length of the stretches: how many units lie under at least one of them.
pub spec fn units_under(items: [Stretch]) -> Int { units_before(spans_of(items), far_end) }

pub fn Stretches.of(take items: List<Stretch>) -> Stretches {
  claim is_permutation(result.items, old items)
  claim every unit: Int { lies_on(result.items, unit) == lies_on(old items, unit) }
  claim every item: Stretch { result.items.has(item) == (old items).has(item) }
  claim every unit: Int { depth(result.items, unit) == depth(old items, unit) }

  items.sort_by(item => item.span.from)
  var reach = List<Place>(), furthest: Place = 0
  for at, item in items {
    invariant reach.size == at and reach.all(end => end <= furthest)

    furthest = max(furthest, item.span.to)
    reach.push(furthest)
  }

  records = records_of(items)
  Stretches { items, reach, records }
}

pub fn Stretches.ground(self) -> Ground {
  claim every unit: Int { covers(result.spans, unit) == lies_on(@items, unit) }

  Ground.of(@items.map(item => item.span))
}

pub fn Stretches.length(self) -> Int {
  claim result == units_under(@items)

  @ground().length()
}

// Returns the shortest span that holds all the stretches, or none if there aren't any.
pub fn Stretches.extent(self) -> Span? {
  claim (result is none) == @items.is_empty()
  claim if result is some(whole) {
    @items.all(item => whole.from <= item.span.from and item.span.to <= whole.to)
      and @items.any(item => item.span.from == whole.from)
      and @items.any(item => item.span.to == whole.to)
  }

  // The stretch that starts last may lie inside another, so it needn't be the one that ends last.
  Span { from: (try @items.first()).span.from, to: try @items.map(item => item.span.to).max() }
}

fn records_of(items: [Stretch]) -> RecordSet {
  if items is [only] { return only.records }
  RecordSet.of(items.flat_map(item => copy item.records.ids.value))
}

pub fn Stretches.reasons(self) -> Reasons { Reasons.of_all(@items.map(item => item.reasons)) }

// Returns the stretches that share any ground with `others`. A report works on one owner at a time,
// and this keeps it from going through every agreement for each of them.
pub fn Stretches.touching(self, others: Stretches) -> Stretches {
  claim every unit: Int {
    if lies_on(others.items, unit) { lies_on(result.items, unit) == lies_on(@items, unit) }
  }

  claim every unit: Int {
    if lies_on(others.items, unit) { depth(result.items, unit) == depth(@items, unit) }
  }

  claim every item in result.items { @items.has(item) }
  claim every item in @items {
    every other in others.items { result.items.has(item) or is_apart(item.span, other.span) }
  }

  claim every item in @items {
    every unit: Int {
      if holds(item.span, unit) and lies_on(others.items, unit) { result.items.has(item) }
    }
  }

  spans = others.ground().spans
  var found = List<Stretch>(), next = 0
  for at, span in spans {
    invariant every item in found { @items.has(item) }
    invariant every unit: Int {
      if covers(spans, unit) { depth(found, unit) == depth(@items[..next], unit) }
    }

    invariant every i in 0..next {
      found.has(@items[i]) or every any_span in spans { is_apart(@items[i].span, any_span) }
    }

    invariant every i in next..@items.size {
      every done in spans[..at] { done.to <= @items[i].span.from }
    }

    spec skipped_from = next
    next = max(next, @reach.partition_point(end => end <= span.from))
    prove every unit: Int {
      if covers(spans, unit) { depth(found, unit) == depth(@items[..next], unit) }
    } by {
      misses_add_no_depth(@items, skipped_from, next, unit)
    }

    while next < @items.size and @items[next].span.from < span.to {
      invariant every unit: Int {
        if covers(spans, unit) { depth(found, unit) == depth(@items[..next], unit) }
      }

      if @items[next].span.to > span.from { found.push(@items[next]) }
      next += 1
    }
  }

  prove every item in @items {
    every other in others.items { found.has(item) or is_apart(item.span, other.span) }
  } by {
    prove if not is_apart(item.span, other.span) {
      lies_on(others.items, max(item.span.from, other.span.from))
    }
  }

  prove every unit: Int {
    if covers(spans, unit) { depth(found, unit) == depth(@items, unit) }
  } by {
    misses_add_no_depth(@items, next, @items.size, unit)
  }

  Stretches.of(found)
}

proof fn misses_add_no_depth(items: [Stretch], from: Int, to: Int, unit: Int) {
  require 0 <= from <= to <= items.size
  require every i in from..to { not holds(items[i].span, unit) }
  claim depth(items[..to], unit) == depth(items[..from], unit)

  if from < to { misses_add_no_depth(items, from, to - 1, unit) }
}

// The same as `touching`, in a time that goes by whichever side has fewer stretches.
pub fn Stretches.meeting(self, others: Stretches) -> Stretches {
  claim every unit: Int {
    if lies_on(others.items, unit) { depth(result.items, unit) == depth(@items, unit) }
  }

  claim every item in result.items { @items.has(item) }
  claim every item in @items {
    every unit: Int {
      if holds(item.span, unit) and lies_on(others.items, unit) { result.items.has(item) }
    }
  }

  if @items.size > others.items.size { @touching(others) } else { @touching(others.touching(self)) }
}

pub spec fn is_apart(a: Span, b: Span) -> Bool { a.to <= b.from or b.to <= a.from }

// Returns the parts of these stretches that `cover` doesn't lie on.
pub fn Stretches.subtract(self, cover: Stretches) -> Stretches {
  claim every unit: Int {
    lies_on(result.items, unit) == (lies_on(@items, unit) and not lies_on(cover.items, unit))
  }

  // Each stretch has its own gaps, with just its own records, whatever else lies there.
  claim every records: RecordSet {
    every unit: Int {
      lies_with(result.items, records, unit)
        == (lies_with(@items, records, unit) and not lies_on(cover.items, unit))
    }
  }

  claim every unit: Int {
    depth(result.items, unit) == if lies_on(cover.items, unit) { 0 } else { depth(@items, unit) }
  }

  covered = cover.touching(self).ground()
  var parts = List<Stretch>()
  for at, item in @items {
    invariant every records: RecordSet {
      every unit: Int {
        lies_with(parts, records, unit)
          == (lies_with(@items[..at], records, unit) and not covers(covered.spans, unit))
      }
    }

    invariant every unit: Int {
      depth(parts, unit) == if lies_on(cover.items, unit) { 0 } else { depth(@items[..at], unit) }
    }

    gaps = covered.cut(item.span).uncovered.map(span => Stretch { ..item, span, part: none })
    prove every unit: Int {
      depth(gaps, unit) == if lies_on(gaps, unit) { 1 } else { 0 }
    }

    parts.append(gaps)
  }

  Stretches.of(parts)
}

// Whether `part` is what's left of `item` where `cover` lies on it at this unit: it has the item's
// records and those of the cover there, and no others.
pub spec fn is_overlaid(part: Stretch, item: Stretch, cover: [Stretch], unit: Int) -> Bool {
  holds(part.span, unit)
    and holds(item.span, unit)
    and lies_on(cover, unit)
    and every id: RecordId {
      names(part.records, id) == (names(item.records, id) or record_lies_on(cover, id, unit))
    }
}

// Returns the parts of these stretches that `cover` lies on, with the records of both. The parts of
// one stretch never overlap: where several of `cover` do, one part has all of their records.
pub fn Stretches.overlay(self, cover: Stretches) -> Stretches {
  claim every unit: Int {
    lies_on(result.items, unit) == (lies_on(@items, unit) and lies_on(cover.items, unit))
  }

  // Each part comes from one stretch, and each stretch has a part wherever it's covered.
  claim every part in result.items {
    every unit: Int {
      if holds(part.span, unit) {
        @items.any(item => is_overlaid(part, item, cover.items, unit))
      }
    }
  }

  claim every item in @items {
    every unit: Int {
      if holds(item.span, unit) and lies_on(cover.items, unit) {
        result.items.any(part => is_overlaid(part, item, cover.items, unit))
      }
    }
  }

  claim every unit: Int {
    depth(result.items, unit) == if lies_on(cover.items, unit) { depth(@items, unit) } else { 0 }
  }

  subjects = @meeting(cover)
  near = cover.touching(subjects)
  layer = Layer.of(near)
  prove every unit: Int {
    every id: RecordId {
      if lies_on(subjects.items, unit) {
        record_lies_on(near.items, id, unit) == record_lies_on(cover.items, id, unit)
      }
    }
  }

  var parts = List<Stretch>()
  for at, item in subjects.items {
    // The parts lie on just the ground that the stretches so far share with the layer.
    invariant every unit: Int {
      lies_on(parts, unit)
        == (lies_on(subjects.items[..at], unit) and covers(layer.ground.spans, unit))
    }

    // Every part so far comes from a stretch, and every stretch so far has all of its parts.
    invariant every part in parts {
      every unit: Int {
        if holds(part.span, unit) {
          subjects.items.any(one => is_overlaid(part, one, cover.items, unit))
        }
      }
    }

    invariant every one in subjects.items[..at] {
      every unit: Int {
        if holds(one.span, unit) and lies_on(cover.items, unit) {
          parts.any(part => is_overlaid(part, one, cover.items, unit))
        }
      }
    }

    invariant every unit: Int {
      depth(parts, unit)
        == if lies_on(cover.items, unit) { depth(subjects.items[..at], unit) } else { 0 }
    }

    parts.append(layer.over(item, proof_only(cover.items)))
  }

  Stretches.of(parts)
}

// `length` returns `units_under`, so this is about the lengths that a script sees.
pub proof fn covered_and_uncovered_add_up(parcel: Stretches, cover: Stretches) {
  claim if parcel.overlay(cover) returns covered {
    if parcel.subtract(cover) returns gaps {
      units_under(covered.items) + units_under(gaps.items) == units_under(parcel.items)
    }
  }
}

// The true length of one record's stretches, leaving out any others that lie on the same ground.
pub spec fn units_of(items: [Stretch], id: RecordId) -> Int {
  units_under(items.filter(item => names(item.records, id)))
}

// The same holds for each parcel by itself, even where it overlaps others.
pub proof fn each_parcel_adds_up(parcels: Stretches, cover: Stretches, id: RecordId) {
  require not cover.items.any(item => names(item.records, id))
  claim if parcels.overlay(cover) returns covered {
    if parcels.subtract(cover) returns gaps {
      units_of(covered.items, id) + units_of(gaps.items, id) == units_of(parcels.items, id)
    }
  }

  if parcels.overlay(cover) returns covered {
    if parcels.subtract(cover) returns gaps {
      parts_add_up(covered.items, gaps.items, parcels.items, id)
    }
  }
}

// Whether each unit of the record in `whole` is in `covered` or in `gaps`, and never both.
pub spec fn is_divided(
  covered: [Stretch],
  gaps: [Stretch],
  whole: [Stretch],
  id: RecordId,
) -> Bool {
  every unit: Int {
    record_lies_on(whole, id, unit)
        == (record_lies_on(covered, id, unit) or record_lies_on(gaps, id, unit))
      and not (record_lies_on(covered, id, unit) and record_lies_on(gaps, id, unit))
  }
}

pub proof fn parts_add_up(covered: [Stretch], gaps: [Stretch], whole: [Stretch], id: RecordId) {
  require is_divided(covered, gaps, whole, id)
  claim units_of(covered, id) + units_of(gaps, id) == units_of(whole, id)

  ground.lengths_add_up(
    spans_of(covered.filter(item => names(item.records, id))),
    spans_of(gaps.filter(item => names(item.records, id))),
    spans_of(whole.filter(item => names(item.records, id))),
    far_end,
  )
}

// Returns the same ground with no overlaps, broken wherever a stretch begins or ends.
pub fn Stretches.flatten(self) -> List<Stretch> {
  claim every unit: Int { lies_on(result, unit) == lies_on(@items, unit) }
  claim ground.in_order(spans_of(result))
  claim every part in result { has_records_of(part, @items) }
  claim result.sum(part => part.span.to - part.span.from) == units_under(@items)

  layer = Layer.of(self)
  parts = layer.ground.spans.map(span => layer.part(span))
  proof ground.lengths_count_units(layer.ground.spans)
  proof ground.lengths_add_up(layer.ground.spans, [], spans_of(@items), far_end)
  prove spans_of(parts) == layer.ground.spans
  parts
}

// Whether all along `part`, its records are just those of the stretches that lie there.
pub spec fn has_records_of(part: Stretch, items: [Stretch]) -> Bool {
  every unit: Int {
    every id: RecordId {
      if holds(part.span, unit) { names(part.records, id) == record_lies_on(items, id, unit) }
    }
  }
}

// Stretches pressed flat: for each span of the ground, the records and reasons of all that lie on
// it.
type Layer { ground: Ground, records: List<RecordSet>, reasons: List<Reasons> }
  claim @records.size == @ground.spans.size

fn Layer.of(stretches: Stretches) -> Layer {
  claim every unit: Int {
    covers(result.ground.spans, unit) == lies_on(stretches.items, unit)
  }

  claim every at, span in result.ground.spans {
    every unit: Int {
      every id: RecordId {
        if holds(span, unit) {
          names(result.records[at], id) == record_lies_on(stretches.items, id, unit)
        }
      }
    }
  }

  ends = stretches.items.map(item => item.span.from) + stretches.items.map(item => item.span.to)
  broken = stretches.ground().broken_at(ends)
  var ids = List.filled(broken.spans.size, List<RecordId>())
  var reasons = List.filled(broken.spans.size, List<Reasons>())
  prove every item in stretches.items {
    every span in broken.spans { is_within(span, item.span) or is_apart(span, item.span) }
  }

  for done, item in stretches.items {
    invariant every at, span in broken.spans {
      every id: RecordId {
        ids[at].has(id) == record_lies_on(stretches.items[..done], id, span.from)
      }
    }

    spec before = ids
    first = broken.first_past(item.span.from)
    for at in first..broken.first_past(item.span.to) {
      invariant every i in 0..ids.size {
        every id: RecordId {
          ids[i].has(id) == (before[i].has(id) or (first <= i < at and names(item.records, id)))
        }
      }

      ids[at].extend(item.records.ids.value)
      if not item.reasons.is_empty() { reasons[at].push(item.reasons) }
    }
  }

  Layer {
    ground: broken,
    records: ids.map(list => RecordSet.of(list)),
    reasons: reasons.map(list => Reasons.of_all(list)),
  }
}

// Whether all along `span`, the layer has just the ground and the records of `cover`.
spec fn stands_for(layer: Layer, cover: [Stretch], span: Span) -> Bool {
  (every unit: Int {
    if holds(span, unit) { covers(layer.ground.spans, unit) == lies_on(cover, unit) }
  })
    and every at, whole in layer.ground.spans {
      every unit: Int {
        every id: RecordId {
          if holds(whole, unit) and holds(span, unit) {
            names(layer.records[at], id) == record_lies_on(cover, id, unit)
          }
        }
      }
    }
}

// Returns the parts of one stretch that the layer lies on, with the records of both.
fn Layer.over(self, item: Stretch, cover: ProofOnly<List<Stretch>>) -> List<Stretch> {
  proved require stands_for(self, cover, item.span)
  claim every unit: Int {
    lies_on(result, unit) == (holds(item.span, unit) and lies_on(cover, unit))
  }

  claim every unit: Int {
    depth(result, unit) == if lies_on(result, unit) { 1 } else { 0 }
  }

  claim every part in result {
    every unit: Int {
      if holds(part.span, unit) { is_overlaid(part, item, cover, unit) }
    }
  }

  parts = @ground.cut(item.span).covered.map(span => {
    over = @part(span)
    Stretch {
      span,
      records: item.records.union(over.records),
      reasons: item.reasons.union(over.reasons),
    }
  })

  prove every unit: Int {
    depth(parts, unit) == if lies_on(parts, unit) { 1 } else { 0 }
  } by {
    none_overlap(parts, unit)
  }

  parts
}

proof fn none_overlap(parts: [Stretch], unit: Int) {
  require ground.in_order(spans_of(parts))
  claim depth(parts, unit) == if lies_on(parts, unit) { 1 } else { 0 }

  if not parts.is_empty() { none_overlap(parts[..parts.size - 1], unit) }
}

// `span` has to lie within one span of the layer.
fn Layer.part(self, span: Span) -> Stretch {
  claim result.span == span
  claim every at, whole in @ground.spans {
    if is_within(span, whole) { result.records == @records[at] }
  }

  at = @ground.first_past(span.from)
  Stretch { span, records: @records[at], reasons: @reasons[at] }
}

// Extends each stretch at both ends, as far as the ends of the line allow.
pub fn Stretches.widen(self, back: Size, ahead: Size, line_length: Size) -> Stretches {
  require @items.all(item => item.span.to <= line_length)
  claim every unit: Int {
    lies_on(result.items, unit)
      == (0 <= unit < line_length
        and @items.any(item => item.span.from - back <= unit < item.span.to + ahead))
  }

  // Each stretch keeps its own records, so widening never gives one owner another's ground.
  claim every records: RecordSet {
    every unit: Int {
      lies_with(result.items, records, unit)
        == (0 <= unit < line_length
          and @items.any(
            item => item.records == records and item.span.from - back <= unit < item.span.to + ahead
          ))
    }
  }

  Stretches.of(@items.map(item => {
    span = Span { from: max(item.span.from - back, 0), to: min(item.span.to + ahead, line_length) }
    Stretch { ..item, span }
  }))
}

// `keys` has a key for each stretch. The groups are in the order in which they first appear along
// the line.
pub fn Stretches.group<K: Key + Copy>(self, keys: [K]) -> Map<K, Stretches> {
  require keys.size == @items.size
  claim every at, item in @items {
    result.get(keys[at]) is some(members) and members.items.has(item)
  }

  claim every key, members in result {
    every item in members.items {
      any at, own in @items { own == item and keys[at] == key }
    }
  }

  var lists = Map<K, List<Stretch>>()
  for next, item in @items {
    invariant every at in 0..next { lists.get(keys[at]) is some(list) and list.has(@items[at]) }
    invariant every key, list in lists {
      every member in list {
        any at, own in @items { own == member and keys[at] == key }
      }
    }

    lists.get_or_insert(keys[next], []).push(item)
  }

  var groups = Map<K, Stretches>()
  for key, items in lists {
    invariant every done, members in groups {
      lists.get(done) is some(list) and is_permutation(members.items, list)
    }

    invariant every done, _ in lists { _rest.has(done) or groups.has(done) }

    groups[key] = Stretches.of(items)
  }

  groups
}

// Groups the stretches that overlap or touch, in order along the line.
pub fn Stretches.runs(self) -> List<Stretches> {
  var groups = List<List<Stretch>>()
  for at, item in @items {
    if at == 0 or item.span.from > @reach[at - 1] { groups.push([]) }
    groups[groups.size - 1].push(item)
  }

  groups.map(group => Stretches.of(group))
}
