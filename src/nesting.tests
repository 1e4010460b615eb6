import ./geometry { Segment }
import ./junctions { sorted_spokes }
import ./sweep { sides_below }
import /tests/inputs { GridSegment, box, floor_plan, segments_of }
import /tests/model

fn nesting_of(segments: [Segment]) -> Nesting {
  spokes = sorted_spokes(segments)
  nest(spokes, Links.new(spokes), sides_below(spokes), proof_only(segments))
}

test "an island belongs to the smallest face around it" {
  nesting = nesting_of(box("c", 2, 2, 3, 3) + box("a", 0, 0, 9, 9) + box("b", 1, 1, 5, 5))
  expect nesting.face_of == [3, 2].repeat(4) + [1, outside].repeat(4) + [2, 1].repeat(4)
  expect nesting.bounded_count == 3 and nesting.piece_count == 3
}

test "an island above another isn't inside it" {
  nesting = nesting_of(box("a", 0, 0, 9, 9) + box("b", 1, 1, 8, 2) + box("c", 3, 4, 4, 5))
  expect nesting.face_of == [1, outside].repeat(4) + [2, 1].repeat(4) + [3, 1].repeat(4)
}

fn expect_faces_of_model(segments: [Segment]) {
  (nesting, expected) = (nesting_of(segments), model.faces(segments))
  expect model.renumbered(nesting.face_of) == model.renumbered(expected.by_side)
  expect nesting.bounded_count == expected.doubled_areas.size
  expect nesting.piece_count == model.piece_count(segments)
}

test "crowded lines have the model's faces" (crowd: List<GridSegment>) {
  expect_faces_of_model(model.without_clashes(segments_of(crowd)))
}

test "floor plans have the model's faces" (seed: u64) { expect_faces_of_model(floor_plan(seed)) }
