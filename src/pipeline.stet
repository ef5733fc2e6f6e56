// The line as a script sees it: a route, and the way that its stations are written.
import ./ground { Span }
import ./problem { Mistake }
import ./route { Marker, Place, Route, Side, Station }

// How many digits follow the plus sign: two on a line in feet (12+50), three in meters (1+250).
type Digits = Int where 2 <= it <= 3

// It has no legs until the script declares the line.
pub type Pipeline { route: Route = Route(), digits: Digits = 2 }

pub fn Pipeline.new() -> Pipeline { Pipeline {} }

pub fn Pipeline.is_declared(self) -> Bool { not @route.legs.is_empty() }

pub fn Pipeline.length(self) -> Size { @route.length }

// Adds a leg at the end of the line. The first one settles how stations are written.
pub fn Pipeline.add_leg(edit self, first: Str, last: Str) {
  if not @is_declared() { @digits = read_station(first).digits }

  from = @read(first)
  to = @read(last)
  if from.leg is not none or to.leg is not none {
    fail Mistake { message: "legs are numbered in order, so leave out the `@` here" }
  }

  @route.add_leg(from.marker, to.marker) catch e {
    fail Mistake {
      message: match e {
        :not_forward => "a leg's markers have to count up, but it runs from {first} to {last}"
        :too_long => "the line is too long to measure"
      },
    }
  }
}

pub fn Pipeline.locate(self, text: Str) -> Place {
  if not @is_declared() {
    fail Mistake { message: "{text} is a station, but no `line` has been declared yet" }
  }

  station = @read(text)
  @route.locate(station, @route.stage()) catch e {
    fail Mistake {
      message: match e {
        :nowhere if station.leg is some(leg) => "station {text} isn't on leg {leg} of the line"
        :nowhere =>
          "station {text} isn't on the line: it's past an end, or the markers jump over it"
        :abandoned(_) => "station {text} is on abandoned ground"
        :ambiguous(one, other) => "station {text} could mean more than one place: add its leg, as in {text}@{one} or {text}@{other}"
      },
    }
  }
}

pub fn Pipeline.span(self, from: Place, to: Place) -> Span {
  if from >= to {
    start = @station_at(from, :back)
    end = @station_at(to, :ahead)
    fail Mistake { message: "a stretch has to end after it starts, but this is {start} to {end}" }
  }

  Span { from, to }
}

pub fn Pipeline.station_at(self, place: Place, side: Side) -> Text {
  station = @route.station_at(place, side, @route.stage())
  size = 10.pow(@digits)
  marker = "{station.marker / size}+{(station.marker % size).zero_pad(@digits)}"
  if station.leg is some(leg) { "{marker}@{leg}" } else { marker }
}

// Returns a span's stations. At a joint, each is the one on the span's own side.
pub fn Pipeline.ends_of(self, span: Span) -> (Text, Text) {
  (@station_at(span.from, :ahead), @station_at(span.to, :back))
}

pub fn Pipeline.written(self, span: Span) -> Text {
  (from, to) = @ends_of(span)
  "{from} to {to}"
}

fn Pipeline.read(self, text: Str) -> Station {
  written = read_station(text)
  if written.digits != @digits {
    fail Mistake {
      message: "on this line a station has {@digits} digits after the plus, unlike {text}",
    }
  }

  written.station
}

data Written { station: Station, digits: Digits }

fn read_station(text: Str) -> Written {
  parse_station(text) else fail Mistake {
    message: "`{text}` isn't a station in whole units, like 12+50 or 1+250 (a sum needs spaces: 1 + 2)",
  }
}

fn parse_station(text: Str) -> Written? {
  (marker, leg) = text.cut('@')
  (whole, some(rest)) = marker.cut('+') else return none
  if whole.is_empty() { return none }

  var station = Station { marker: try Marker.of(try (whole + rest).parse_digits(10)) }
  if leg is some(number) { station.leg = try Int.of(try number.parse_digits(10)) }
  Written { station, digits: try Digits.of(rest.size) }
}
