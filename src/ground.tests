fn spans_of(pairs: [(Place, Place)]) -> List<Span> { pairs.map(((from, to)) => Span { from, to }) }

test "spans that overlap, nest or touch are joined, in any order" {
  ground = Ground.of(spans_of([(30, 40), (0, 10), (2, 4), (10, 12), (35, 50)]))
  expect ground.spans == spans_of([(0, 12), (30, 50)])
  expect ground.length() == 32
  expect Ground.of([]).length() == 0
}

test "a span is cut into covered and uncovered parts" {
  cut = Ground.of(spans_of([(0, 10), (20, 30), (50, 60)])).cut(Span { from: 5, to: 50 })
  expect cut.covered == spans_of([(5, 10), (20, 30)])
  expect cut.uncovered == spans_of([(10, 20), (30, 50)])
}

test "ground is broken only at places inside it" {
  broken = Ground.of(spans_of([(0, 10), (20, 30)])).broken_at([25, 0, 5, 5, 15, 30, 99])
  expect broken.spans == spans_of([(0, 5), (5, 10), (20, 25), (25, 30)])
}
