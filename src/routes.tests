import /tests/inputs { GridSegment, scribble, segment, segments_of, spans_of }
import /tests/stroke_model

fn first_route(strokes: [Segment]) -> List<(Int, Int)> {
  routes_of(strokes)[0].map(pin => (pin.x, pin.y))
}

test "a stroke takes in the ends that are within half a unit of it, and no others" {
  lots = [
    segment("short", (30, 0), (30, 43)),
    segment("long", (70, 0), (70, 48)),
    segment("far", (50, 0), (50, 44)),
  ]

  expect first_route([segment("road", (100, 51), (0, 40))].list() + lots)
    == [(100, 51), (70, 48), (30, 43), (0, 40)]
}

test "a falling stroke takes the pins of one x from north to south" {
  ticks = [segment("high", (0, 7), (-3, 7)), segment("low", (0, 6), (-3, 6))]
  expect first_route([segment("steep", (0, 9), (1, 0))].list() + ticks)
    == [(0, 9), (0, 7), (0, 6), (1, 0)]
}

test "a stroke with no length has no pins, and cuts nothing" {
  routes = routes_of([segment("wall", (0, 0), (4, 0)), segment("dot", (1, 0), (1, 0))])
  expect routes.map(route => route.size) == [2, 0]
}

test "crowded strokes take the model's routes" (crowd: List<GridSegment>) {
  segments = segments_of(crowd)
  expect routes_of(segments) == stroke_model.routes(segments)
}

test "scribbles of any size take the model's routes" (seed: u64) {
  strokes = scribble(seed, 10)
  expect routes_of(strokes) == stroke_model.routes(strokes)
}

// The model is too slow for as many strokes as it takes to make long stairs.
test "large scribbles miss no pin that they reach" (seed: u64, count: u8) {
  strokes = scribble(seed, count / 2)
  pins = pins_of(spans_of(strokes))
  for at, route in routes_of(strokes) {
    span = Span.between(strokes[at].from, strokes[at].to) else continue
    expect route.sorted() == pins.filter(pin => span.reaches(pin))
  }
}
