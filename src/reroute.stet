// What one reroute does to places. The ground that it abandons keeps places of its own, past the
// end of the line and of all that was abandoned before, so it can be measured and overlaid like any
// other. One unit is left empty in front of it, so that it touches nothing else.
import ./ground { Span }
import ./route { Place }

pub data Reroute {
  replaced: Span,   // The ground between the tie-in points, before the reroute.
  laid: Span,       // The new ground between them.
  abandoned: Span,  // Where the replaced ground is afterwards.
  length_before: Size,
}
  where laid.from == replaced.from
    and abandoned.to - abandoned.from == replaced.to - replaced.from
    and replaced.to <= length_before
    and laid.to + (length_before - replaced.to) < abandoned.from

// Where a place is afterwards. The two tie-in points stay on the line.
pub fn Reroute.carry(self, place: Place) -> Place {
  if place <= @replaced.from { return place }
  if place < @replaced.to { return @abandoned.from + (place - @replaced.from) }
  @laid.to + (place - @replaced.to)
}

// Adds the parts that a span is in afterwards: what's behind the reroute, what's ahead of it, and
// what it abandoned.
pub fn Reroute.carry_span(self, span: Span, edit parts: List<Span>) {
  if span.from < @replaced.from {
    parts.push(Span { from: span.from, to: min(span.to, @replaced.from) })
  }

  if span.to > @replaced.to {
    ahead = @laid.to - @replaced.to
    parts.push(Span { from: max(span.from, @replaced.to) + ahead, to: span.to + ahead })
  }

  if span.from < @replaced.to and span.to > @replaced.from {
    away = @abandoned.from - @replaced.from
    parts.push(Span {
      from: max(span.from, @replaced.from) + away,
      to: min(span.to, @replaced.to) + away,
    })
  }
}

// Where a unit of ground was before, or none if it's new.
pub fn Reroute.trace_back(self, unit: Place) -> Place? {
  if unit < @laid.from { return unit }
  if unit < @laid.to { return none }
  if unit < @abandoned.from { return @replaced.to + (unit - @laid.to) }
  @replaced.from + (unit - @abandoned.from)
}

pub fn Reroute.length_after(self) -> Size { @laid.to + (@length_before - @replaced.to) }
