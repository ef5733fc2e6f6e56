// The line and its distance markers. A reroute breaks the markers into legs: they count up steadily
// within a leg, and may jump or repeat from one leg to the next. This is the only module that knows
// about markers. The rest of the program works with places.

// A true distance from the start of the line.
pub type Place = Size

// What a marker reads, in units, so 12+50 is 1,250.
pub type Marker = Size

// A marker as someone wrote it, with the number of its leg, counted from 1, if they gave one.
pub data Station { marker: Marker, leg: Int? = none }

pub data Leg { first: Marker, last: Marker, start: Place } where first < last

pub fn Leg.length(self) -> Size { @last - @first }

pub fn Leg.has(self, marker: Marker) -> Bool { @first <= marker <= @last }

pub type Route { pub readonly legs: List<Leg> = [], pub readonly length: Size = 0 }
  // However the markers jump, the legs lie end to end.
  claim every at, leg in @legs { leg.start == distance_before(@legs, at) }
  claim @length == distance_before(@legs, @legs.size)
  claim every leg in @legs { leg.start + leg.length() <= @length }

spec fn distance_before(legs: [Leg], at: Int) -> Int {
  if 0 <= at <= legs.size { legs[..at].sum(leg => leg.last - leg.first) } else { 0 }
}

pub type BadLeg = not_forward | too_long

pub fn Route.new() -> Route { Route {} }

pub fn Route.add_leg(edit self, first: Marker, last: Marker) {
  claim succeeds == (first < last and old @length + (last - first) <= 1 << 56)
  claim if succeeds {
    @legs == old @legs + [Leg { first, last, start: old @length }]
  }

  if first >= last { fail BadLeg.not_forward }
  length = Size.of(@length + (last - first)) else fail BadLeg.too_long
  @legs.push(Leg { first, last, start: @length })
  @length = length
}

// Whether the station could be read as a marker on the leg at this index.
spec fn could_be_on(route: Route, station: Station, at: Int) -> Bool {
  0 <= at < route.legs.size
    and route.legs[at].first <= station.marker <= route.legs[at].last
    and (station.leg is none or station.leg is some(number) and number == at + 1)
}

// Whether the station could mean this place: the earlier legs' lengths, plus the way into its own.
pub spec fn could_mean(route: Route, station: Station, place: Int) -> Bool {
  any at, leg in route.legs {
    could_be_on(route, station, at)
      and place == distance_before(route.legs, at) + station.marker - leg.first
  }
}

// `ambiguous` holds the numbers of two legs on which the station is at different places.
pub type BadStation = nowhere | ambiguous(Int, Int)

pub fn Route.locate(self, station: Station) -> Place {
  // A station is accepted only if it means one place, and refused only if it means none or several.
  claim if succeeds { could_mean(self, station, result) and result <= @length }
  claim if succeeds {
    every other: Int {
      if could_mean(self, station, other) { other == result }
    }
  }

  claim if fails {
    every place: Int {
      if could_mean(self, station, place) {
        any other: Int { other != place and could_mean(self, station, other) }
      }
    }
  }

  var found: (Place, Int)? = none
  for at, leg in @legs {
    invariant if found is some((first_place, _)) {
      could_mean(self, station, first_place) and first_place <= @length
    }

    invariant every done in 0..at {
      if could_be_on(self, station, done) {
        found is some((first_place, _))
          and first_place == @legs[done].start + station.marker - @legs[done].first
      }
    }

    if not leg.has(station.marker) { continue }
    if station.leg is some(number) and number != at + 1 { continue }

    place = leg.start + (station.marker - leg.first)
    prove could_mean(self, station, place)
    if found is some((earlier, earlier_leg)) {
      if earlier != place { fail BadStation.ambiguous(earlier_leg, at + 1) }
    } else {
      found = (place, at + 1)
    }
  }

  (place, _) = found else fail BadStation.nowhere
  place
}

// Where two legs meet, a place has two stations: the one behind it and the one ahead of it.
pub type Side = back | ahead

// Returns the station of a place, with its leg only if the marker alone would be refused.
pub fn Route.station_at(self, place: Place, side: Side) -> Station {
  require not @legs.is_empty() and place <= @length

  // What's printed can be typed back in, and means the same place and no other.
  claim could_mean(self, result, place)
  claim every other: Int {
    if could_mean(self, result, other) { other == place }
  }

  var at = 0
  while at + 1 < @legs.size and side.is_past(place, @legs[at + 1].start) { at += 1 }

  marker = @legs[at].first + (place - @legs[at].start)
  _ = @locate(Station { marker }) catch _ { return Station { marker, leg: at + 1 } }
  Station { marker }
}

fn Side.is_past(self, place: Place, joint: Place) -> Bool {
  match self {
    :back => place > joint
    :ahead => place >= joint
  }
}
