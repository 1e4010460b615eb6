import ./geometry { Segment }
import ./junctions { left_side, right_side, sorted_spokes }
import /tests/inputs { GridSegment, segment, segments_of }
import /tests/model

test "a junction finds the nearest line below it" {
  segments = [
    segment("floor", (0, 0), (9, 0)),
    segment("shelf", (6, 2), (2, 2)),
    segment("post", (4, 3), (4, 5)),
  ]

  (floor, shelf) = (some(left_side(0)), some(right_side(1)))
  expect sides_below(sorted_spokes(segments)) == [none, floor, shelf, shelf, floor, none]
}

test "a crossing is found after the line that kept the two apart has ended" {
  segments = [
    segment("rising", (0, 0), (8, 8)),
    segment("between", (0, 4), (2, 4)),
    segment("falling", (0, 8), (8, 0)),
  ]

  expect sides_below(sorted_spokes(segments)) fails Clashing {
    kind: :crossing,
    first: 0,
    second: 2,
  }
}

fn expect_verdict_of_model(segments: [Segment]) {
  _ = sides_below(sorted_spokes(segments)) catch e {
    expect e.first < e.second and model.clash(segments[e.first], segments[e.second]) == e.kind
    return
  }

  expect model.without_clashes(segments).size == segments.size
}

test "a heap of lines is refused just when two of them clash" (crowd: List<GridSegment>) {
  expect_verdict_of_model(segments_of(crowd))
}

test "one bad line is found among good ones" (crowd: List<GridSegment>, extra: GridSegment) {
  expect_verdict_of_model(model.without_clashes(segments_of(crowd)) + segments_of([extra]))
}

test "every three segments on a 3 by 3 grid get the model's verdict" {
  var all = List<Segment>()
  for a in 0..9 {
    for b in 0..a { all.push(segment("", (a / 3, a % 3), (b / 3, b % 3))) }
  }

  for i in 0..all.size {
    for j in 0..=i {
      for k in 0..=j { expect_verdict_of_model([all[i], all[j], all[k]]) }
    }
  }
}
