// Markers 4000 to 4200 come twice, and those between 8000 and 8500 are skipped.
fn three_legs() -> Route {
  var route = Route()
  route.add_leg(0, 4200)
  route.add_leg(4000, 8000)
  route.add_leg(8500, 12000)
  route
}

test "places are true distances across a repeat and a jump" {
  route = three_legs()
  expect route.length == 11700
  expect route.locate(Station { marker: 3999 }, 0) == 3999
  expect route.locate(Station { marker: 4201 }, 0) == 4401
  expect route.locate(Station { marker: 8000 }, 0) == 8200
  expect route.locate(Station { marker: 8500 }, 0) == 8200
  expect route.locate(Station { marker: 12000 }, 0) == 11700
}

test "a repeated station needs its leg" {
  marker = each(4000, 4100, 4200)
  expect three_legs().locate(Station { marker }, 0) fails :ambiguous
  expect three_legs().locate(Station { marker, leg: 1 }, 0) == marker
  expect three_legs().locate(Station { marker, leg: 2 }, 0) == marker + 200
}

test "a station that isn't on the line, or on its leg, is refused" {
  expect three_legs().locate(Station { marker: each(8001, 8499, 12001) }, 0) fails :nowhere
  expect three_legs().locate(Station { marker: 100, leg: each(0, 2, 4) }, 0) fails :nowhere
}

test "a marker that two legs share at their joint is one place" {
  var route = Route()
  route.add_leg(0, 100)
  route.add_leg(100, 200)
  expect route.locate(Station { marker: 100 }, 0) == 100
}

test "a joint has a station on each side" {
  expect three_legs().station_at(8200, :back, 0) == Station { marker: 8000 }
  expect three_legs().station_at(8200, :ahead, 0) == Station { marker: 8500 }
  expect three_legs().station_at(4200, :back, 0) == Station { marker: 4200, leg: 1 }
  expect three_legs().station_at(4200, :ahead, 0) == Station { marker: 4000, leg: 2 }
}

test "a leg has to run forward, and the line has to fit" {
  var route = Route()
  expect route.add_leg(5, each(4, 5)) fails :not_forward
  route.add_leg(0, 1 << 56)
  expect route.add_leg(0, 1) fails :too_long
}

// The first reroute lays leg 4 between 1000 and 1600. The second lays leg 5 from its marker 1500 to
// leg 1's 2500.
fn rerouted_twice() -> Route {
  var route = three_legs()
  route.add_reroute(Span { from: 1000, to: 1600 }, 1000, 1900)
  route.add_reroute(Span { from: 1500, to: 2800 }, 20000, 20300)
  route
}

test "a station is read on the line as it was at a stage" {
  route = rerouted_twice()
  expect [0, 1, 2].map(stage => route.length_at(stage)) == [11700, 12000, 11000]
  expect [0, 1, 2].map(stage => route.locate(Station { marker: 3000 }, stage)) == [3000, 3300, 2300]
  expect route.locate(Station { marker: 1200 }, 0) == 1200
  expect route.locate(Station { marker: 1200, leg: 4 }, 0) fails :nowhere
  expect route.locate(Station { marker: 1200, leg: 4 }, each(1, 2)) == 1200
}

test "abandoned ground is refused, and still makes a bare station unclear" {
  route = rerouted_twice()
  expect route.locate(Station { marker: 1200 }, each(1, 2)) fails :ambiguous
  expect route.locate(Station { marker: each(1001, 1599), leg: 1 }, 2) fails :abandoned(0)
  expect route.locate(Station { marker: each(1600, 2499), leg: 1 }, 2) fails :abandoned(1)
}

test "a tie-in point keeps its stations, even on a leg that's wholly abandoned" {
  var route = three_legs()
  route.add_reroute(Span { from: 4200, to: 8200 }, 20000, 20100)
  expect route.locate(Station { marker: 4000, leg: 2 }, 1) == 4200
  expect route.locate(Station { marker: each(8000, 8500, 20100) }, 1) == 4300
  expect route.station_at(4300, :back, 1) == Station { marker: 20100 }
  expect route.station_at(4300, :ahead, 1) == Station { marker: 8500 }
}

test "abandoned ground lies past the end, and its stations have their leg" {
  route = rerouted_twice()
  expect route.station_at(11001, :ahead, 2) == Station { marker: 1000, leg: 1 }
  expect route.station_at(11601, :back, 2) == Station { marker: 1600, leg: 1 }
  expect route.station_at(11602, :ahead, 2) == Station { marker: 1500, leg: 4 }
  expect route.station_at(12902, :back, 2) == Station { marker: 2500, leg: 1 }
}

fn parts(route: Route, from: Place, to: Place, stage: Stage) -> List<(Place, Place)> {
  route.parts_of(Span { from, to }, stage).map(part => (part.from, part.to)).sorted()
}

test "a span keeps its own ground, and gains none" {
  route = rerouted_twice()
  expect parts(route, 0, 1000, 0) == [(0, 1000)]
  expect parts(route, 2500, 2600, 0) == [(1800, 1900)]
  expect parts(route, 1000, 1600, 0) == [(11001, 11601)]
  expect parts(route, 500, 3000, 0) == [(500, 1000), (1800, 2300), (11001, 11601), (12002, 12902)]
  expect parts(route, 500, 3000, 1) == [(500, 1500), (1800, 2000), (11602, 12902)]
  expect parts(route, 500, 3000, 2) == [(500, 3000)]
}

test "new ground has to run forward, and to fit" {
  var route = three_legs()
  expect route.add_reroute(Span { from: 0, to: 1 }, 5, each(4, 5)) fails :not_forward
  expect route.add_reroute(Span { from: 0, to: 1 }, 0, 1 << 56) fails :too_long
}
