import big
import faces { Area, Sides, assemble, outside }
import ./answers { area_text }
import ./checks { expect_like_model }
import ./inputs { GridSegment, box, floor_plan, polygon, segment, segments_of }
import ./model

test "no lines leave only the outside" {
  drawing = assemble([])
  expect drawing.has_face(outside) and drawing.bounded_face_count() == 0
  expect drawing.junction_count == 0 and drawing.piece_count == 0
  expect drawing.sides("wall") is none and drawing.area(outside) is none and drawing.area(1) is none
}

test "left and right follow the way that a line was drawn" {
  drawing = assemble(box("wall", 0, 0, 3, 1) + [segment("diagonal", (3, 1), (0, 0))])
  expect drawing.sides("wall0") == Sides { left: 1, right: outside }
  expect drawing.sides("diagonal") == Sides { left: 1, right: 2 }
  expect area_text(drawing, 1) == "1.5" and drawing.area(2)?.to_float() == 1.5
}

test "lines that dangle, float or tie an island to a wall are loose" {
  loose = [
    segment("tie", (0, 0), (2, 2)),
    segment("stub", (9, 9), (12, 9)),
    segment("speck", (6, 6), (6, 7)),
  ]

  drawing = assemble(box("wall", 0, 0, 9, 9) + loose + box("pillar", 2, 2, 4, 4))
  expect drawing.loose_lines() == ["tie", "stub", "speck"]
  expect drawing.sides("speck") == Sides { left: 1, right: 1 }
  expect drawing.sides("stub") == Sides { left: outside, right: outside }
  expect area_text(drawing, 1) == "77" and drawing.piece_count == 2
}

test "areas are exact across the whole range of Int" {
  (low, high) = (Int.min_value(), Int.max_value())
  sliver = polygon("sliver", [(high - 2, high - 2), (high - 1, high - 2), (high - 1, high - 1)])
  drawing = assemble(box("world", low, low, high, high) + sliver)
  expect area_text(drawing, 1) == "340282366920938463426481119284349108224.5"
  expect area_text(drawing, 2) == "0.5"
}

test "an area's float is the nearest one to its digits, however large" (width: u64, height: u64) {
  (x, y) = (Int(width >> 1) | 1, Int(height >> 1) | 1)
  drawing = assemble(polygon("side", [(0, 0), (x, 0), (0, y)]))
  expect drawing.area(1)?.to_float() == area_text(drawing, 1).to_float()
}

test "areas can be added up and printed" {
  drawing =
    assemble(polygon("a", [(0, 0), (3, 0), (0, 1)]) + polygon("b", [(5, 0), (7, 0), (5, 2)]))
  [first, second] = drawing.faces().filter_map(face => face.area) else panic("there are two faces")
  expect first.text() == "1.5" and second.text() == "2"
  expect Area { doubled: first.doubled.add(second.doubled) }.text() == "3.5"
  expect Area { doubled: big.Nat.zero() }.text() == "0"
}

test "crowded lines agree with the model" (crowd: List<GridSegment>) {
  segments = model.without_clashes(segments_of(crowd))
  expect_like_model(assemble(segments), segments)
}

test "floor plans agree with the model" (seed: u64) {
  segments = floor_plan(seed)
  expect_like_model(assemble(segments), segments)
}
