// Plain ground, with no labels: the geometry that every operation on stretches rests on.
import ./route { Place }

// The ground from one place up to another. The unit at `to` isn't part of it.
pub data Span { from: Place, to: Place } where from < to

pub fn Span.length(self) -> Size { @to - @from }

pub spec fn holds(span: Span, unit: Int) -> Bool { span.from <= unit < span.to }

pub spec fn is_within(part: Span, whole: Span) -> Bool {
  whole.from <= part.from and part.to <= whole.to
}

pub spec fn covers(spans: [Span], unit: Int) -> Bool { spans.any(span => holds(span, unit)) }

pub spec fn total(spans: [Span]) -> Int { spans.sum(span => span.to - span.from) }

// Each span ends before any later one begins, so no unit is in two of them.
pub spec fn in_order(spans: [Span]) -> Bool {
  every i in 0..spans.size {
    every j in i + 1..spans.size { spans[i].to <= spans[j].from }
  }
}

// A set of units, as unbroken spans.
pub type Ground { pub readonly spans: List<Span> }
  claim in_order(@spans)

// Joins the spans that overlap or touch.
pub fn Ground.of(spans: [Span]) -> Ground {
  claim every unit: Int { covers(result.spans, unit) == covers(spans, unit) }

  sorted = spans.sorted_by(span => span.from)
  var joined = List<Span>()
  for at, span in sorted {
    invariant every kept in joined {
      every later in sorted[at..] { kept.from <= later.from }
    }

    invariant every unit: Int { covers(joined, unit) == covers(sorted[..at], unit) }

    if joined.last() is some(last) and span.from <= last.to {
      joined[joined.size - 1] = Span { from: last.from, to: max(last.to, span.to) }
    } else {
      joined.push(span)
    }
  }

  Ground { spans: joined }
}

// What "length" means: the number of units before `limit` that at least one of the spans holds.
pub spec fn units_before(spans: [Span], limit: Int) -> Int {
  if limit <= 0 { return 0 }
  units_before(spans, limit - 1) + if covers(spans, limit - 1) { 1 } else { 0 }
}

// No place is further along than this.
pub const far_end = 1 << 56

pub fn Ground.length(self) -> Int {
  claim result == units_before(@spans, far_end)

  proof lengths_count_units(@spans)
  @spans.sum(span => span.length())
}

pub proof fn lengths_count_units(spans: [Span]) {
  require in_order(spans)
  claim units_before(spans, far_end) == total(spans)

  if not spans.is_empty() {
    lengths_count_units(spans[..spans.size - 1])
    last_span_counts(spans, far_end)
  }
}

proof fn last_span_counts(spans: [Span], limit: Int) {
  require in_order(spans) and not spans.is_empty()

  spec last = spans[spans.size - 1]
  claim units_before(spans, limit)
    == units_before(spans[..spans.size - 1], limit) + max(min(last.to, limit) - last.from, 0)

  if limit > 0 { last_span_counts(spans, limit - 1) }
}

pub proof fn lengths_add_up(one: [Span], other: [Span], whole: [Span], limit: Int) {
  require every unit: Int {
    covers(whole, unit) == (covers(one, unit) or covers(other, unit))
      and not (covers(one, unit) and covers(other, unit))
  }

  require limit <= far_end
  claim units_before(one, limit) + units_before(other, limit) == units_before(whole, limit)

  if limit > 0 { lengths_add_up(one, other, whole, limit - 1) }
}

// Returns the same ground, with its spans broken at these places.
pub fn Ground.broken_at(self, places: [Place]) -> Ground {
  claim every unit: Int { covers(result.spans, unit) == covers(@spans, unit) }
  claim every part in result.spans {
    every place in places { not part.from < place < part.to }
  }

  breaks = places.sorted()
  var parts = List<Span>(), next = 0
  for at, span in @spans {
    invariant in_order(parts)

    // Breaking the spans so far has neither lost nor added ground.
    invariant every unit: Int { covers(parts, unit) == covers(@spans[..at], unit) }

    var reached = span.from
    while next < breaks.size and breaks[next] < span.to {
      invariant in_order(parts) and parts.all(part => part.to <= reached)
      invariant every part in parts {
        every place in breaks { not part.from < place < part.to }
      }

      invariant every i in 0..next { breaks[i] <= reached }

      if breaks[next] > reached {
        parts.push(Span { from: reached, to: breaks[next] })
        reached = breaks[next]
      }

      next += 1
    }

    parts.push(Span { from: reached, to: span.to })
  }

  Ground { spans: parts }
}

// Returns the index of the first span that ends after this place.
pub fn Ground.first_past(self, place: Place) -> Size {
  claim result <= @spans.size
  claim every at, span in @spans { (at < result) == (span.to <= place) }

  @spans.partition_point(span => span.to <= place)
}

pub data Cut { covered: List<Span>, uncovered: List<Span> }

// Divides a span into the parts that are on this ground and the parts that aren't.
pub fn Ground.cut(self, span: Span) -> Cut {
  claim total(result.covered) + total(result.uncovered) == span.to - span.from
  claim in_order(result.covered) and in_order(result.uncovered)
  claim every part in result.covered { @spans.any(whole => is_within(part, whole)) }
  claim every unit: Int {
    covers(result.covered, unit) == (holds(span, unit) and covers(@spans, unit))
  }

  claim every unit: Int {
    covers(result.uncovered, unit) == (holds(span, unit) and not covers(@spans, unit))
  }

  var covered = List<Span>(), uncovered = List<Span>(), reached = span.from
  var next = @first_past(span.from)
  while reached < span.to {
    invariant every i in 0..next { @spans[i].to <= reached }
    invariant total(covered) + total(uncovered) == reached - span.from
    invariant in_order(covered) and covered.all(part => part.to <= reached)
    invariant in_order(uncovered) and uncovered.all(part => part.to <= reached)
    invariant every unit: Int {
      covers(covered, unit) == (span.from <= unit < reached and covers(@spans, unit))
    }

    invariant every unit: Int {
      covers(uncovered, unit) == (span.from <= unit < reached and not covers(@spans, unit))
    }

    cover_starts = if next < @spans.size { min(@spans[next].from, span.to) } else { span.to }
    if reached < cover_starts {
      uncovered.push(Span { from: reached, to: cover_starts })
      reached = cover_starts
    } else {
      cover_ends = min(@spans[next].to, span.to)
      covered.push(Span { from: reached, to: cover_ends })
      reached = cover_ends
      if cover_ends == @spans[next].to { next += 1 }
    }
  }

  Cut { covered, uncovered }
}
