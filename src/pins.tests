import /tests/inputs { GridSegment, scribble, segment, segments_of, spans_of }

test "an upright stroke crosses those that pass between its ends" {
  strokes = [
    segment("post", (2, 0), (2, 9)),
    segment("rail", (0, 3), (4, 4)),
    segment("short", (0, 6), (1, 6)),
  ]

  expect pins_of(spans_of(strokes)).map(pin => (pin.x, pin.y))
    == [(0, 3), (0, 6), (1, 6), (2, 0), (2, 4), (2, 9), (4, 4)]
}

test "upright strokes that overlap keep their ends, and a gap between them isn't crossed" {
  posts = [(4, 8), (0, 6), (1, 2), (10, 12)].map(((a, b)) => segment("post {a}", (2, a), (2, b)))
  rails = [3, 7, 9].map(y => segment("rail {y}", (0, y), (4, y)))
  expect pins_of(spans_of(posts + rails)).filter(pin => pin.x == 2).map(pin => pin.y)
    == [0, 1, 2, 3, 4, 6, 7, 8, 10, 12]
}

fn expect_pins_of_every_pair(spans: [Span]) {
  var expected = Set<Point>()
  for at, span in spans {
    expected.extend([span.from, span.to])
    expected.extend(spans[..at].filter_map(earlier => crossing(earlier, span)))
  }

  expect pins_of(spans) == expected.keys().sorted()
}

test "crowded strokes have the pins that trying every pair finds" (crowd: List<GridSegment>) {
  expect_pins_of_every_pair(spans_of(segments_of(crowd)))
}

test "scribbles have the pins that trying every pair finds" (seed: u64, count: u8) {
  expect_pins_of_every_pair(spans_of(scribble(seed, count / 2)))
}
