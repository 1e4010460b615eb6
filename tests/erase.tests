import faces { Merge, Segment, Sides, UnknownLine, assemble, outside }
import random
import ./answers { area_text, face_of }
import ./checks { expect_like_model }
import ./inputs { GridSegment, box, floor_plan, polygon, segment, segments_of }
import ./model

test "the larger face keeps its id, and gains the other's area" {
  var drawing = assemble(box("a", 0, 0, 5, 5) + box("b", 1, 1, 4, 4) + box("c", 7, 0, 8, 1))
  expect drawing.erase("b0") == :merged(Merge { kept: 1, absorbed: 2 })
  expect area_text(drawing, 1) == "25" and face_of(drawing, 1).holes.is_empty()
  expect drawing.loose_lines() == ["b1", "b2", "b3"]
  expect drawing.face(2) is none and area_text(drawing, 3) == "1"

  var ring = assemble(box("a", 0, 0, 9, 9) + box("b", 1, 1, 8, 8))
  expect ring.erase("b0") == :merged(Merge { kept: 2, absorbed: 1 })
}

test "the larger of two huge faces keeps its id, even if it's larger by only a half" {
  size = each(1 << 27, 1 << 62)
  (west, east) = (segment("west", (-size, 0), (0, 0)), segment("east", (0, 0), (size, 0)))
  diamond = polygon("edge", [(-size, 0), (0, -size), (size, 0), (0, size)])
  (y, kept, absorbed) = each((-1, 2, 1), (1, 1, 2))
  speck = polygon("speck", [(0, 5 * y), (1, 5 * y), (0, 6 * y)])
  var drawing = assemble(diamond + [west, east] + speck)
  expect drawing.erase("west") == :merged(Merge { kept, absorbed })
}

test "of two equal faces, the lower id is kept" {
  (a, b) = each(((0, 0), (2, 2)), ((2, 2), (0, 0)))
  var drawing = assemble(box("w", 0, 0, 2, 2) + [segment("diagonal", a, b)])
  expect drawing.erase("diagonal") == :merged(Merge { kept: 1, absorbed: 2 })
}

test "erasing an outer wall leaves the room's islands outside" {
  var drawing = assemble(box("w", 0, 0, 9, 9) + box("p", 2, 2, 4, 4))
  expect drawing.erase("w2") == :merged(Merge { kept: outside, absorbed: 1 })
  expect drawing.sides("p0") == Sides { left: 2, right: outside }
}

test "erasing a tie sets its island free, and merges nothing" {
  tie = segment("tie", (0, 0), (2, 2))
  var drawing = assemble(box("w", 0, 0, 9, 9) + [tie] + box("p", 2, 2, 4, 4))
  expect drawing.erase("tie") == :loose(1)
  expect drawing.piece_count == 2 and area_text(drawing, 1) == "77"
}

test "a line that isn't there can't be erased" {
  var drawing = assemble([segment("a", (0, 0), (1, 0))])
  expect drawing.erase("b") fails UnknownLine { label: "b" }
  expect drawing.erase("a") == :loose(outside)
  expect drawing.erase("a") fails UnknownLine { label: "a" }
  expect UnknownLine { label: "a" }.text() == `no line is labeled "a"`
}

// Erases every line, in a random order.
fn expect_erasing_like_model(take segments: List<Segment>, seed: u64) {
  var drawing = assemble(segments), rng = random.new(seed)
  while not segments.is_empty() {
    label = segments.remove(rng.below(segments.size)).label
    _ = drawing.erase(label)
    expect drawing.sides(label) is none
    expect_like_model(drawing, segments)
  }
}

test "crowded lines agree with the model after each erasure" (crowd: List<GridSegment>, seed: u64) {
  expect_erasing_like_model(model.without_clashes(segments_of(crowd)), seed)
}

test "floor plans agree with the model after each erasure" (seed: u64) {
  expect_erasing_like_model(floor_plan(seed), seed)
}
