// Markers 4000 to 4200 come twice, and those between 8000 and 8500 are skipped.
fn rerouted() -> Route {
  var route = Route()
  route.add_leg(0, 4200)
  route.add_leg(4000, 8000)
  route.add_leg(8500, 12000)
  route
}

test "places are true distances across a repeat and a jump" {
  route = rerouted()
  expect route.length == 11700
  expect route.locate(Station { marker: 3999 }) == 3999
  expect route.locate(Station { marker: 4201 }) == 4401
  expect route.locate(Station { marker: 8000 }) == 8200
  expect route.locate(Station { marker: 8500 }) == 8200
  expect route.locate(Station { marker: 12000 }) == 11700
}

test "a repeated station needs its leg" {
  marker = each(4000, 4100, 4200)
  expect rerouted().locate(Station { marker }) fails :ambiguous(1, 2)
  expect rerouted().locate(Station { marker, leg: 1 }) == marker
  expect rerouted().locate(Station { marker, leg: 2 }) == marker + 200
}

test "a station that isn't on the line, or on its leg, is refused" {
  expect rerouted().locate(Station { marker: each(8001, 8499, 12001) }) fails :nowhere
  expect rerouted().locate(Station { marker: 100, leg: each(0, 2, 4) }) fails :nowhere
}

test "a marker that two legs share at their joint is one place" {
  var route = Route()
  route.add_leg(0, 100)
  route.add_leg(100, 200)
  expect route.locate(Station { marker: 100 }) == 100
}

test "a joint has a station on each side" {
  expect rerouted().station_at(8200, :back) == Station { marker: 8000 }
  expect rerouted().station_at(8200, :ahead) == Station { marker: 8500 }
  expect rerouted().station_at(4200, :back) == Station { marker: 4200, leg: 1 }
  expect rerouted().station_at(4200, :ahead) == Station { marker: 4000, leg: 2 }
}

test "a leg has to run forward, and the line has to fit" {
  var route = Route()
  expect route.add_leg(5, each(4, 5)) fails :not_forward
  route.add_leg(0, 1 << 56)
  expect route.add_leg(0, 1) fails :too_long
}
