// Compares drawings of thousands of lines with the model. Each is slow, so the seeds are fixed.

import faces { Point, Segment, assemble }
import random
import ./checks { expect_like_model }
import ./inputs { town }
import ./model

test "a town agrees with the model, as assembled and as its lines are erased" {
  set_time_limit(120s)
  var segments = town(each(1, 2))
  var drawing = assemble(segments)
  expect drawing.junction_count > 1000 and drawing.piece_count > 200
  expect_like_model(drawing, segments)
  for left in [segments.size * 9 / 10, segments.size / 2] {
    for line in segments.split_off(left) { _ = drawing.erase(line.label) }
    expect_like_model(drawing, segments)
  }
}

test "a stray line anywhere in a town gets the model's verdict" {
  set_time_limit(120s)
  var rng = random.new(3), segments = town(3), refused = 0
  for _ in 0..150 {
    near = segments[rng.below(segments.size)].from
    from = Point { x: near.x + rng.below(5) - 2, y: near.y + rng.below(5) - 2 }
    to = Point { x: from.x + 1 + rng.below(2), y: from.y + rng.below(5) - 2 }
    stray = Segment { label: "stray", from, to }
    _ = assemble(segments + [stray]) catch e {
      :clash(named) = e else panic("only a clash can be wrong")
      other = segments.first_where(line => line.label == named.first) else panic("no such line")
      expect named.second == "stray" and model.clash(other, stray) == named.kind
      refused += 1
      continue
    }

    expect segments.all(line => model.clash(line, stray) is none)
  }

  expect 30 < refused < 140
}
