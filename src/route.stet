// The line and its distance markers. The markers are broken into legs: they count up steadily
// within a leg, and may jump or repeat from one leg to the next. This module turns markers into
// places and back, and pipeline.stet reads and writes them as text. The rest of the program works
// with places.
import ./ground { Span, covers, holds, total }
import ./reroute { Reroute, place_after, unit_after }

// A true distance from the start of the line. Places past its end are on abandoned ground.
pub type Place = Size

// What a marker reads, in units, so 12+50 is 1,250.
pub type Marker = Size

// How many reroutes have been made. The line as first declared is at stage 0.
pub type Stage = Size

// A marker as someone wrote it, with the number of its leg, counted from 1, if they gave one.
pub data Station { marker: Marker, leg: Int? = none }

// `start` is where the leg began at the stage when it was laid. Later reroutes don't change it.
pub data Leg { first: Marker, last: Marker, start: Place, stage: Stage = 0 } where first < last

pub fn Leg.length(self) -> Size { @last - @first }

pub fn Leg.has(self, marker: Marker) -> Bool { @first <= marker <= @last }

pub type Route {
  // Those that were declared, and then one for each reroute's new ground.
  pub readonly legs: List<Leg> = [],
  pub readonly reroutes: List<Reroute> = [],
  pub readonly length: Size = 0,
}
  claim @reroutes.size <= @legs.size

  // However the markers jump, the declared legs lie end to end.
  claim every at in 0..declared(self) {
    @legs[at].stage == 0 and @legs[at].start == distance_before(@legs, at)
  }
  claim length_of(self, 0) == distance_before(@legs, declared(self))
  claim every at in 0..declared(self) { @legs[at].start + @legs[at].length() <= length_of(self, 0) }

  // Each reroute is made on the line as the one before left it, and its leg is its new ground.
  claim every index, reroute in @reroutes {
    is_leg_of(@legs[declared(self) + index], reroute, index + 1)
      and length_of(self, index + 1)
        == reroute.length_before - size(reroute.replaced) + size(reroute.laid)
      and reroute.length_before <= furthest_of(self, index)
      and reroute.abandoned.to == furthest_of(self, index) + size(reroute.laid) + 1
  }

spec fn size(span: Span) -> Int { span.to - span.from }

spec fn is_leg_of(leg: Leg, reroute: Reroute, stage: Int) -> Bool {
  leg.stage == stage
    and leg.start == reroute.laid.from
    and leg.last - leg.first == size(reroute.laid)
}

spec fn declared(route: Route) -> Int { route.legs.size - route.reroutes.size }

spec fn distance_before(legs: [Leg], at: Int) -> Int {
  if 0 <= at <= legs.size { legs[..at].sum(leg => leg.last - leg.first) } else { 0 }
}

spec fn length_of(route: Route, stage: Int) -> Int {
  route.reroutes.get(stage)?.length_before else route.length
}

// Where all the ground ends at a stage, including what's abandoned.
spec fn furthest_of(route: Route, stage: Int) -> Int {
  route.reroutes.get(stage - 1)?.abandoned.to else length_of(route, 0)
}

pub type BadLeg = not_forward | too_long

pub fn Route.new() -> Route { Route {} }

pub fn Route.stage(self) -> Stage { @reroutes.size }

pub fn Route.length_at(self, stage: Stage) -> Size {
  if stage < @stage() { @reroutes[stage].length_before } else { @length }
}

// How many legs had been laid by this stage.
pub fn Route.legs_at(self, stage: Stage) -> Size { @legs.size - @reroutes.size + stage }

pub fn Route.add_leg(edit self, first: Marker, last: Marker) {
  require @reroutes.is_empty()
  claim succeeds == (first < last and old @length + (last - first) <= 1 << 56)
  claim if succeeds {
    @legs == old @legs + [Leg { first, last, start: old @length }]
  }

  if first >= last { fail BadLeg.not_forward }
  length = Size.of(@length + (last - first)) else fail BadLeg.too_long
  @legs.push(Leg { first, last, start: @length })
  @length = length
}

// Abandons a span of the line, and lays a leg with these markers in its place.
pub fn Route.add_reroute(edit self, replaced: Span, first: Marker, last: Marker) {
  require replaced.to <= @length
  claim succeeds
    == (first < last and furthest_of(old self, old @reroutes.size) + (last - first) < 1 << 56)
  claim if succeeds {
    @length == old @length - size(replaced) + (last - first)
      and @legs == old @legs + [Leg { first, last, start: replaced.from, stage: @reroutes.size }]
      and @reroutes[..@reroutes.size - 1] == old @reroutes
      and @reroutes[@reroutes.size - 1].replaced == replaced
  }

  if first >= last { fail BadLeg.not_forward }
  furthest = @reroutes.last()?.abandoned.to else @length
  end = Place.of(furthest + (last - first) + 1) else fail BadLeg.too_long
  reroute = Reroute {
    replaced,
    laid: Span { from: replaced.from, to: replaced.from + (last - first) },
    abandoned: Span { from: end - replaced.length(), to: end },
    length_before: @length,
  }

  @legs.push(Leg { first, last, start: replaced.from, stage: @reroutes.size + 1 })
  @reroutes.push(reroute)
  @length = reroute.length_after()
}

// Where a leg's marker is at a stage: where it was laid, and then as each reroute left it.
spec fn place_of(route: Route, leg: Leg, marker: Int, stage: Int) -> Int {
  if not leg.stage < stage <= route.reroutes.size { return leg.start + marker - leg.first }
  place_after(route.reroutes[stage - 1], place_of(route, leg, marker, stage - 1))
}

// Where the unit of ground that starts at a leg's marker is at a stage.
spec fn unit_of(route: Route, leg: Leg, marker: Int, stage: Int) -> Int {
  if not leg.stage < stage <= route.reroutes.size { return leg.start + marker - leg.first }
  unit_after(route.reroutes[stage - 1], unit_of(route, leg, marker, stage - 1))
}

// Whether a unit of ground starts at this marker on the leg at this index, and is laid by this
// stage.
spec fn is_laid(route: Route, at: Int, marker: Int, stage: Int) -> Bool {
  0 <= at < route.legs.size
    and route.legs[at].stage <= stage
    and route.legs[at].first <= marker < route.legs[at].last
}

proof fn ground_is_within_reach(route: Route, at: Int, marker: Int, stage: Int) {
  require 0 <= stage <= route.reroutes.size
  claim if is_laid(route, at, marker, stage) {
    0 <= unit_of(route, route.legs[at], marker, stage) < furthest_of(route, stage)
  }

  if stage > 0 { ground_is_within_reach(route, at, marker, stage - 1) }
}

proof fn legs_are_in_stages(route: Route) {
  claim every at, leg in route.legs { leg.stage == max(at + 1 - declared(route), 0) }
  claim every leg in route.legs {
    if leg.stage > 0 { is_leg_of(leg, route.reroutes[leg.stage - 1], leg.stage) }
  }
}

fn Route.place_on(self, leg: Leg, marker: Marker, stage: Stage) -> Place {
  require leg.stage <= stage <= @reroutes.size
  claim result == place_of(self, leg, marker, stage)

  var place: Place = leg.start + (marker - leg.first)
  for next in leg.stage..stage { place = @reroutes[next].carry(place) }

  place
}

// Whether the station could be read as a marker on the leg at this index.
spec fn could_be_on(route: Route, station: Station, stage: Int, at: Int) -> Bool {
  0 <= at < route.legs.size
    and route.legs[at].stage <= stage
    and route.legs[at].first <= station.marker <= route.legs[at].last
    and (station.leg is none or station.leg is some(number) and number == at + 1)
}

// Whether the station could mean this place, on the line or on abandoned ground.
pub spec fn could_mean(route: Route, station: Station, stage: Int, place: Int) -> Bool {
  any at, leg in route.legs {
    could_be_on(route, station, stage, at) and place == place_of(route, leg, station.marker, stage)
  }
}

// `abandoned` holds the index of the reroute that abandoned the station.
pub type BadStation = nowhere | ambiguous | abandoned(Size)

// Reads a station on the line as it was at this stage.
pub fn Route.locate(self, station: Station, stage: Stage) -> Place {
  require stage <= @reroutes.size

  // A station is accepted only if it means one place, which is on the line. It's refused only if it
  // means none, several, or one that's abandoned.
  claim if succeeds {
    could_mean(self, station, stage, result) and result <= length_of(self, stage)
  }

  claim if succeeds {
    every other: Int {
      if could_mean(self, station, stage, other) { other == result }
    }
  }

  claim if fails {
    every place: Int {
      if could_mean(self, station, stage, place) and place <= length_of(self, stage) {
        any other: Int { other != place and could_mean(self, station, stage, other) }
      }
    }
  }

  var found: Place? = none
  for at, leg in @legs[..@legs_at(stage)] {
    invariant if found is some(first_place) { could_mean(self, station, stage, first_place) }
    invariant every done in 0..at {
      if could_be_on(self, station, stage, done) {
        found == place_of(self, @legs[done], station.marker, stage)
      }
    }

    if not leg.has(station.marker) { continue }
    if station.leg is some(number) and number != at + 1 { continue }

    place = @place_on(leg, station.marker, stage)
    prove could_mean(self, station, stage, place)
    if found is some(earlier) and earlier != place { fail BadStation.ambiguous }
    found = place
  }

  place = found else fail BadStation.nowhere
  past_end = place - @length_at(stage)
  if past_end > 0 { fail BadStation.abandoned(@abandoner(past_end)) }
  place
}

// Abandoned ground moves with the end of the line, so it always stays this far past it.
fn Route.abandoner(self, past_end: Int) -> Size {
  @reroutes.find_where(reroute => past_end < reroute.abandoned.to - reroute.length_after())
    else panic("only a reroute puts a marker past the end")
}

// Returns the last stage at which this ground was on the line.
pub fn Route.last_stage_of(self, span: Span) -> Stage {
  if span.to <= @length { @stage() } else { @abandoner(span.from - @length) }
}

// Returns the ground that a span lay on at a stage, as it's placed now, including what's abandoned.
pub fn Route.parts_of(self, span: Span, stage: Stage) -> List<Span> {
  require stage <= @reroutes.size and span.to <= @length_at(stage)

  // Each marked unit of ground is in the parts just if it was in the span, so ground that was laid
  // later never is. Nor is anything else, since the lengths add up.
  claim every leg in @legs {
    every marker in leg.first..leg.last {
      covers(result, unit_of(self, leg, marker, @reroutes.size))
        == (leg.stage <= stage and holds(span, unit_of(self, leg, marker, stage)))
    }
  }

  claim total(result) == size(span)

  // Every record goes through every reroute, so the two lists are reused.
  var parts: List<Span> = [span], carried = List<Span>()
  for next in stage..@reroutes.size {
    @reroutes[next].carry_all(parts, edit carried)

    // After each reroute, the parts still have just the ground that the span had.
    prove every at: Int {
      every marker: Int {
        if is_laid(self, at, marker, next + 1) {
          covers(carried, unit_of(self, @legs[at], marker, next + 1))
            == (@legs[at].stage <= stage and holds(span, unit_of(self, @legs[at], marker, stage)))
        }
      }
    } by {
      ground_is_within_reach(self, at, marker, next)
    }

    swap(edit parts, edit carried)
  }

  parts
}

// Whether the unit runs from this marker of the leg to its next.
spec fn lies_between_markers(route: Route, leg: Leg, marker: Int, stage: Int, unit: Int) -> Bool {
  unit_of(route, leg, marker, stage) == unit
    and place_of(route, leg, marker, stage) == unit
    and place_of(route, leg, marker + 1, stage) == unit + 1
}

// Returns the index of the leg that a unit of ground is on, and the marker at the unit's start.
fn Route.source_of(self, unit: Place, stage: Stage) -> (Size, Marker) {
  require not @legs.is_empty() and stage <= @reroutes.size
  claim every at: Int {
    every marker: Int {
      if is_laid(self, at, marker, stage) and unit_of(self, @legs[at], marker, stage) == unit {
        result.0 == at and result.1 == marker
      }
    }
  }

  claim if unit < length_of(self, stage) {
    is_laid(self, result.0, result.1, stage)
      and lies_between_markers(self, @legs[result.0], result.1, stage, unit)
  }

  proof legs_are_in_stages(self)
  var traced = unit
  for index in reverse 0..stage {
    invariant every at: Int {
      every marker: Int {
        if is_laid(self, at, marker, stage) and unit_of(self, @legs[at], marker, stage) == unit {
          @legs[at].stage <= index and unit_of(self, @legs[at], marker, index) == traced
        }
      }
    }

    invariant if unit < length_of(self, stage) {
      traced < length_of(self, index) and every at: Int {
        every marker: Int {
          if is_laid(self, at, marker, index)
              and lies_between_markers(self, @legs[at], marker, index, traced) {
            lies_between_markers(self, @legs[at], marker, stage, unit)
          }
        }
      }
    }

    prove every at: Int {
      every marker: Int {
        if is_laid(self, at, marker, index) {
          0 <= unit_of(self, @legs[at], marker, index) < furthest_of(self, index)
        }
      }
    } by {
      ground_is_within_reach(self, at, marker, index)
    }

    traced = @reroutes[index].trace_back(traced) else {
      at = @legs_at(index)
      return (at, @legs[at].first + (traced - @legs[at].start))
    }
  }

  var at = 0
  while at + 1 < @legs_at(0) and traced >= @legs[at + 1].start { at += 1 }
  (at, @legs[at].first + (traced - @legs[at].start))
}

// Where two legs meet, a place has two stations: the one behind it and the one ahead of it.
pub type Side = back | ahead

// Returns the station of a place, with its leg only if it's abandoned or the marker alone would be
// refused.
pub fn Route.station_at(self, place: Place, side: Side, stage: Stage) -> Station {
  require not @legs.is_empty() and stage <= @reroutes.size

  // What's printed for a place on the line can be typed back in, and means that place and no other.
  claim if place <= length_of(self, stage) {
    every other: Int { could_mean(self, result, stage, other) == (other == place) }
  }

  // On abandoned ground, it's the marker of the unit on that side, with its leg.
  claim every at: Int {
    every marker: Int {
      if place > length_of(self, stage) and is_laid(self, at, marker, stage) {
        if side == :ahead and unit_of(self, @legs[at], marker, stage) == place {
          result.marker == marker and result.leg == at + 1
        } else if side == :back and unit_of(self, @legs[at], marker, stage) == place - 1 {
          result.marker == marker + 1 and result.leg == at + 1
        }
      }
    }
  }

  length = @length_at(stage)
  back = if place == length or (side == :back and place > 0) { 1 } else { 0 }
  (at, start) = @source_of(place - back, stage)
  marker = start + back
  if place > length { return Station { marker, leg: at + 1 } }

  _ = @locate(Station { marker }, stage) catch _ { return Station { marker, leg: at + 1 } }
  Station { marker }
}
