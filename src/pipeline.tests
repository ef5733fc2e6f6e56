fn with_legs(legs: [(Str, Str)]) -> Pipeline {
  var pipeline = Pipeline()
  for (first, last) in legs { pipeline.add_leg(first, last) }
  pipeline
}

test "every place prints as a station that reads back as that place" {
  pipeline = with_legs([("0+50", "2+00"), ("1+00", "3+00"), ("5+00", "6+00"), ("0+00", "1+50")])
  side = each(Side.all)
  for place in 0..=pipeline.length() {
    expect pipeline.locate(pipeline.station_at(place, side)) == place
  }
}

test "a line in meters has three digits after the plus" {
  pipeline = with_legs([("0+000", "2+000")])
  expect pipeline.locate("1+050") == 1050
  expect pipeline.station_at(1050, :back) == "1+050"
  expect pipeline.locate("10+50") fails Mistake { .. }
}

test "a malformed station is refused" {
  text = each(
    "",
    "150",
    "+50",
    "1+5",
    "1+50.5",
    "-1+50",
    "1+50@",
    "1+50@x",
    "1+2+3",
    "99999999999999999999+00",
  )
  expect with_legs([("0+00", "2+00")]).locate(text) fails Mistake { .. }
}

test "a stretch across nothing but a jump has no length" {
  pipeline = with_legs([("0+00", "2+00"), ("5+00", "6+00")])
  expect pipeline.span(pipeline.locate("2+00"), pipeline.locate("5+00")) fails Mistake {
    message: "a stretch has to end after it starts, but this is 2+00 to 5+00",
  }
}

test "a leg is written like the first one, and without a leg's number" {
  leg = each(("3+000", "4+000"), ("3+00@2", "4+00"), ("3+00", "4+00@2"))
  expect with_legs([("0+00", "2+00"), leg]) fails Mistake { .. }
}

test "a repeated station is refused with two legs on which it's at different places" {
  pipeline = with_legs([("0+00", "2+00"), ("2+00", "3+00"), ("1+00", "4+00"), ("0+00", "5+00")])
  (text, other) = each(("1+00", 3), ("1+50", 3), ("2+00", 3), ("0+50", 4))
  expect pipeline.locate(text) fails Mistake {
    message: "station {text} could mean more than one place: add its leg, as in {text}@1 or {text}@{other}",
  }
}
