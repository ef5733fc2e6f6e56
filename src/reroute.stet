// What one reroute does to places. The ground that it abandons keeps places of its own, past the
// end of the line and of all that was abandoned before, so it can be measured and overlaid like any
// other. One unit is left empty in front of it, so that it touches nothing else.
import ./ground { Span, covers, holds, total }
import ./route { Place }

pub data Reroute {
  replaced: Span,   // The ground between the tie-in points, before the reroute.
  laid: Span,       // The new ground between them.
  abandoned: Span,  // Where the replaced ground is afterwards.
  length_before: Size,
}
  where laid.from == replaced.from
    and abandoned.to - abandoned.from == replaced.to - replaced.from
    and replaced.to <= length_before
    and laid.to + (length_before - replaced.to) < abandoned.from

// Where a place is after a reroute. The ground behind it stays put, and the ground ahead follows on
// from the new ground.
pub spec fn place_after(reroute: Reroute, place: Int) -> Int {
  if place <= reroute.replaced.from {
    place
  } else if place >= reroute.replaced.to {
    place - reroute.replaced.to + reroute.laid.to
  } else {
    place - reroute.replaced.from + reroute.abandoned.from
  }
}

// The same for a unit of ground. The one that starts at the first tie-in point is abandoned, though
// that point stays.
pub spec fn unit_after(reroute: Reroute, unit: Int) -> Int {
  if unit == reroute.replaced.from { reroute.abandoned.from } else { place_after(reroute, unit) }
}

// Where all the ground ended before the reroute, including what was already abandoned.
spec fn furthest_before(reroute: Reroute) -> Int {
  reroute.abandoned.to - (reroute.laid.to - reroute.laid.from) - 1
}

// Where a place is afterwards. The two tie-in points stay on the line.
pub fn Reroute.carry(self, place: Place) -> Place {
  if place <= @replaced.from { return place }
  if place < @replaced.to { return @abandoned.from + (place - @replaced.from) }
  @laid.to + (place - @replaced.to)
}

// Fills `carried` with the ground that these spans lie on, as it's placed afterwards.
pub fn Reroute.carry_all(self, spans: [Span], edit carried: List<Span>) {
  proved require spans.all(span => span.to <= furthest_before(self))
  claim every unit in 0..furthest_before(self) {
    covers(carried, unit_after(self, unit)) == covers(spans, unit)
  }

  claim every unit in @laid.from..@laid.to { not covers(carried, unit) }
  claim carried.all(part => part.to <= @abandoned.to) and total(carried) == total(spans)

  carried.clear()
  for at, span in spans {
    invariant every unit in 0..furthest_before(self) {
      covers(carried, unit_after(self, unit)) == covers(spans[..at], unit)
    }

    invariant carried.all(part => part.to <= @abandoned.to) and total(carried) == total(spans[..at])

    @carry_span(span, edit carried)
  }
}

// Adds the parts that a span is in afterwards: what's behind the reroute, what's ahead of it, and
// what it abandoned.
fn Reroute.carry_span(self, span: Span, edit parts: List<Span>) {
  if span.from < @replaced.from {
    parts.push(Span { from: span.from, to: min(span.to, @replaced.from) })
  }

  if span.to > @replaced.to {
    ahead = @laid.to - @replaced.to
    parts.push(Span { from: max(span.from, @replaced.to) + ahead, to: span.to + ahead })
  }

  if span.from < @replaced.to and span.to > @replaced.from {
    away = @abandoned.from - @replaced.from
    parts.push(Span {
      from: max(span.from, @replaced.from) + away,
      to: min(span.to, @replaced.to) + away,
    })
  }
}

// Where a unit of ground was before, or none if it's new.
pub fn Reroute.trace_back(self, unit: Place) -> Place? {
  if unit < @laid.from { return unit }
  if unit < @laid.to { return none }
  if unit < @abandoned.from { return @replaced.to + (unit - @laid.to) }
  @replaced.from + (unit - @abandoned.from)
}

pub fn Reroute.length_after(self) -> Size { @laid.to + (@length_before - @replaced.to) }
