// The line as a script sees it: a route, and the way that its stations are written.
import ./ground { Span }
import ./problem { Mistake }
import ./route { BadLeg, Marker, Place, Route, Side, Stage, Station }
import ./syntax { WrittenReroute }

// How many digits follow the plus sign: two on a line in feet (12+50), three in meters (1+250).
type Digits = Int where 2 <= it <= 3

// It has no legs until the script declares the line.
pub type Pipeline { route: Route = Route(), digits: Digits = 2, reroute_names: List<Text> = [] }

pub fn Pipeline.new() -> Pipeline { Pipeline {} }

pub fn Pipeline.is_declared(self) -> Bool { not @route.legs.is_empty() }

pub fn Pipeline.is_rerouted(self) -> Bool { not @route.reroutes.is_empty() }

pub fn Pipeline.length(self) -> Size { @route.length }

pub fn Pipeline.is_abandoned(self, span: Span) -> Bool { span.to > @route.length }

// Adds a leg at the end of the line. The first one settles how stations are written.
pub fn Pipeline.add_leg(edit self, first: Str, last: Str) {
  if not @is_declared() { @digits = read_station(first).digits }

  from = @read(first)
  to = @read(last)
  if from.leg is not none or to.leg is not none {
    fail Mistake { message: "legs are numbered in order, so leave out the `@` here" }
  }

  @route.add_leg(from.marker, to.marker) catch e { fail bad_leg(e, first, last) }
}

pub fn Pipeline.add_reroute(edit self, reroute: WrittenReroute) {
  WrittenReroute { name, tie_ins, markers, .. } = reroute
  span = @span(@locate(tie_ins.first), @locate(tie_ins.last))
  from = @read(markers.first)
  to = @read(markers.last)
  if from.leg is not none or to.leg is not none {
    fail Mistake { message: "new ground goes by its reroute's name, so leave out the `@` here" }
  }

  @route.add_reroute(span, from.marker, to.marker) catch e {
    fail bad_leg(e, markers.first, markers.last)
  }

  @reroute_names.push(name)
}

fn bad_leg(reason: BadLeg, first: Str, last: Str) -> Mistake {
  Mistake {
    message: match reason {
      :not_forward => "a leg's markers have to count up, but it runs from {first} to {last}"
      :too_long => "the line is too long to measure"
    },
  }
}

// Returns the parts of the ground that the reroute at this index laid, including abandoned ones.
pub fn Pipeline.new_ground(self, index: Size) -> List<Span> {
  @route.parts_of(@route.reroutes[index].laid, index + 1)
}

// Returns the stage at which the reroute with this name left the line.
pub fn Pipeline.stage_after(self, name: Str) -> Stage? { 1 + try @reroute_names.find(name) }

pub fn Pipeline.locate(self, text: Str) -> Place { @locate_at(text, @route.stage()) }

// Reads a station on the line as it was at this stage.
pub fn Pipeline.locate_at(self, text: Str, stage: Stage) -> Place {
  if not @is_declared() {
    fail Mistake { message: "{text} is a station, but no `line` has been declared yet" }
  }

  written = @read(text)
  var station = Station { marker: written.marker }
  if written.leg is some(leg) { station.leg = @leg_number(leg) else fail off_leg(text, leg) }

  @route.locate(station, stage) catch e {
    fail match e {
      :nowhere if station.leg is some(leg) and leg > @route.legs_at(stage) => Mistake {
        message: "station {text} is on new ground, so this row needs that reroute, or a later one, "
          + "in a column `after_reroute`",
      }
      :nowhere if written.leg is some(leg) => off_leg(text, leg)
      :nowhere => Mistake {
        message: "station {text} isn't on the line: it's past an end, or the markers jump over it",
      }
      :abandoned(index) => on_abandoned_ground(text, @reroute_names[index])
      :ambiguous => @ambiguity(text, written.marker, stage)
    }
  }
}

fn off_leg(text: Str, leg: LegName) -> Mistake {
  Mistake { message: "station {text} isn't on leg {leg} of the line" }
}

fn on_abandoned_ground(text: Str, reroutes: Str) -> Mistake {
  Mistake { message: "station {text} is on ground that {reroutes} abandoned" }
}

// Suggests only legs that would be accepted, and names the reroutes that abandoned the others.
fn Pipeline.ambiguity(self, text: Str, marker: Marker, stage: Stage) -> Mistake {
  var choices = Map<Place, Text>(), abandoners = List<Text>()
  for leg in 1..=@route.legs_at(stage) {
    if not @route.legs[leg - 1].has(marker) { continue }
    place = @route.locate(Station { marker, leg }, stage) catch e {
      if e is :abandoned(index) { abandoners.push_unique(@reroute_names[index]) }
      continue
    }

    if not choices.has(place) { choices[place] = "{text}@{@leg_name(leg)}" }
    if choices.size == 2 { break }
  }

  reroutes = abandoners.join(" and ")
  if choices.is_empty() { return on_abandoned_ground(text, reroutes) }

  counting = if abandoners.is_empty() { "" } else { ", counting ground that {reroutes} abandoned" }
  Mistake {
    message: "station {text} could mean more than one place{counting}: "
      + "add its leg, as in {choices.values().join(" or ")}",
  }
}

// The route numbers the reroutes' legs after the declared ones, but a script knows them by name.
fn Pipeline.leg_number(self, leg: LegName) -> Int? {
  declared = @route.legs_at(0)
  match leg {
    :number(number) => if number <= declared { number } else { none }
    :reroute(name) => declared + try @stage_after(name)
  }
}

fn Pipeline.leg_name(self, number: Int) -> LegName {
  declared = @route.legs_at(0)
  if number <= declared { :number(number) } else { :reroute(@reroute_names[number - declared - 1]) }
}

pub fn Pipeline.span(self, from: Place, to: Place) -> Span { @span_at(from, to, @route.stage()) }

fn Pipeline.span_at(self, from: Place, to: Place, stage: Stage) -> Span {
  if from >= to {
    start = @write(@route.station_at(from, :back, stage))
    end = @write(@route.station_at(to, :ahead, stage))
    fail Mistake { message: "a stretch has to end after it starts, but this is {start} to {end}" }
  }

  Span { from, to }
}

// Returns the parts of the ground that lay between two places at a stage, including abandoned ones.
pub fn Pipeline.parts_of(self, from: Place, to: Place, stage: Stage) -> List<Span> {
  @route.parts_of(@span_at(from, to, stage), stage)
}

pub fn Pipeline.station_at(self, place: Place, side: Side) -> Text {
  @write(@route.station_at(place, side, @route.stage()))
}

fn Pipeline.write(self, station: Station) -> Text {
  size = 10.pow(@digits)
  marker = "{station.marker / size}+{(station.marker % size).zero_pad(@digits)}"
  if station.leg is some(leg) { "{marker}@{@leg_name(leg)}" } else { marker }
}

// Returns a span's stations. At a joint, each is the one on the span's own side.
pub fn Pipeline.ends_of(self, span: Span) -> (Text, Text) {
  (@station_at(span.from, :ahead), @station_at(span.to, :back))
}

// Whether a row with this span's stations lies on just that span, if it's read at this stage.
pub fn Pipeline.reads_back(self, span: Span, stage: Stage) -> Bool {
  (from, to) = @ends_of(span)
  parts = @parts_of(@locate_at(from, stage), @locate_at(to, stage), stage) catch _ { return false }
  parts == [span]
}

// Returns the reroute that such a row has to name, or none if it's right on the line as declared.
pub fn Pipeline.reroute_to_name(self, span: Span) -> Text? {
  if not @is_rerouted() or @reads_back(span, 0) { return none }
  @reroute_names[@route.last_stage_of(span) - 1]
}

pub fn Pipeline.written(self, span: Span) -> Text {
  (from, to) = @ends_of(span)
  "{from} to {to}"
}

fn Pipeline.read(self, text: Str) -> Written {
  written = read_station(text)
  if written.digits != @digits {
    fail Mistake {
      message: "on this line a station has {@digits} digits after the plus, unlike {text}",
    }
  }

  written
}

type LegName = number(Int) | reroute(Text)

LegName is Shown {
  fn text(self) -> Text {
    match self {
      :number(number) => "{number}"
      :reroute(name) => name
    }
  }
}

data Written { marker: Marker, leg: LegName?, digits: Digits }

fn read_station(text: Str) -> Written {
  parse_station(text) else fail Mistake {
    message: "`{text}` isn't a station in whole units, like 12+50 or 1+250 (a sum needs spaces: 1 + 2)",
  }
}

fn parse_station(text: Str) -> Written? {
  (marker, leg) = text.cut('@')
  (whole, some(rest)) = marker.cut('+') else return none
  if whole.is_empty() { return none }

  Written {
    marker: try Marker.of(try (whole + rest).parse_digits(10)),
    leg: if leg is some(name) { try parse_leg(name) } else { none },
    digits: try Digits.of(rest.size),
  }
}

fn parse_leg(text: Str) -> LegName? {
  if not (try text.get(0)).is_digit() { return :reroute(text) }
  :number(try Int.of(try text.parse_digits(10)))
}
