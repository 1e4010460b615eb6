import ./geometry { Segment }
import /tests/inputs { scribble, segment, span }
import /tests/stroke_model

test "halves go up, on both sides of zero" {
  expect crossing(span((0, 0), (3, 3)), span((0, 3), (3, 0))) == Point { x: 2, y: 2 }
  expect crossing(span((-3, -3), (0, 0)), span((-3, 0), (0, -3))) == Point { x: -1, y: -1 }
}

test "a crossing is exact across the whole range of Int" {
  (low, high) = (Int.min_value(), Int.max_value())
  falling = span((low, high), (high, low))
  expect crossing(span((low, low), (high, high)), falling) == Point { x: 0, y: 0 }
  expect crossing(span((low, low), (high, high - 1)), falling) == Point { x: 0, y: -1 }
}

test "of a cell's corners, only the southwest one rounds to its pin" {
  pin = Point { x: 0, y: 0 }
  expect span((-1, 0), (0, -1)).reaches(pin)
  expect not span((0, 1), (1, 0)).reaches(pin)
  expect not span((-1, 0), (0, 1)).reaches(pin)
  expect not span((0, -1), (1, 0)).reaches(pin)
}

fn expect_like_model(strokes: [Segment]) {
  var pins = Set.of(strokes.flat_map(stroke => [stroke.from, stroke.to].list()))
  for first in strokes {
    for second in strokes {
      a = Span.between(first.from, first.to) else continue
      b = Span.between(second.from, second.to) else continue
      expect crossing(a, b) == stroke_model.crossing(first, second)
      if crossing(a, b) is some(pin) { pins.add(pin) }
    }
  }

  for stroke in strokes {
    drawn = Span.between(stroke.from, stroke.to) else continue
    for pin in pins {
      expect drawn.reaches(pin) == (stroke_model.arrival(stroke, pin) is not none)
    }
  }
}

test "every stroke on a 4 by 4 grid rounds as the model does" {
  expect_like_model(List.filled_by(256, n => {
    segment("", (n / 64 - 2, n / 16 % 4 - 2), (n / 4 % 4 - 2, n % 4 - 2))
  }))
}

test "scribbles of any size round as the model does" (seed: u64) {
  expect_like_model(scribble(seed, 8))
}
