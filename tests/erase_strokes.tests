import faces {
  ErasedLine, Merge, Segment, UnknownLine, UnknownStroke, assemble, assemble_strokes, outside,
}
import random
import ./answers { area_text, merged, steps_of, traced }
import ./checks { expect_traced_like_model }
import ./inputs {
  GridSegment, compass_box, four_rooms, odd_labels, reversed, scribble, segment, segments_of,
  two_parcels,
}
import ./stroke_model { Model }

test "erasing a stroke erases its lines from start to end" {
  var sketch = assemble_strokes(four_rooms())
  expect sketch.erase_stroke("hall")
    == [merged("hall#1", 1, 2), merged("hall#2", 1, 3), merged("hall#3", 1, 4)]
  expect area_text(sketch.drawing, 1) == "96"
    and sketch.drawing.loose_lines() == ["bed#1", "bath#1"]
  expect sketch.drawing.segment_count() == 10 and sketch.drawing.junction_count == 10
  expect sketch.stroke("hall") is none and sketch.line("hall#1") is none
  expect sketch.erase_stroke("hall") fails UnknownStroke { label: "hall" }
  expect UnknownStroke { label: "hall" }.text() == `no stroke is labeled "hall"`
}

test "a stroke's direction decides which id is kept when it's erased" {
  (walls, hall) = (compass_box("r", 0, 0, 12, 8), segment("hall", (12, 4), (0, 4)))
  partitions = [segment("bed", (5, 4), (5, 8)), segment("bath", (8, 0), (8, 4))]
  var westward = assemble_strokes(walls + [hall] + partitions)
  expect [1, 2, 3, 4].map(face => area_text(westward.drawing, face)) == ["32", "20", "28", "16"]
  expect westward.erase_stroke("hall")
    == [merged("hall#1", 3, 4), merged("hall#2", 3, 1), merged("hall#3", 3, 2)]
  expect area_text(westward.drawing, 3) == "96" and westward.drawing.bounded_face_count() == 1

  var eastward = assemble_strokes(walls + [reversed(hall)] + partitions)
  _ = eastward.erase_stroke("hall")
  expect area_text(eastward.drawing, 1) == "96" and eastward.drawing.bounded_face_count() == 1
}

test "a shared line stays until its last stroke is erased, and keeps its label" {
  var sketch = assemble_strokes(two_parcels())
  expect sketch.erase_stroke("ae") == [merged("ae#1", outside, 1)]
  expect sketch.line("ae#2") == traced((5, 2), (5, 5), ["bw"])
  expect area_text(sketch.drawing, 2) == "24"
  expect sketch.erase_stroke("bw")
    == [merged("bw#1", outside, 2), ErasedLine { label: "ae#2", outcome: :loose(outside) }]
}

test "erasing a shared line takes it from both of its strokes" {
  var sketch = assemble_strokes(two_parcels())
  expect sketch.erase("ae#2") == :merged(Merge { kept: 1, absorbed: 2 })
  expect area_text(sketch.drawing, 1) == "49"
  expect steps_of(sketch, "ae") == [("ae#1", 1, 0)] and steps_of(sketch, "bw") == [("bw#1", 1, 0)]
  expect sketch.erase("ae#2") fails UnknownLine { label: "ae#2" }
}

test "a stroke and a line with the same label are erased apart" {
  var sketch = assemble_strokes(odd_labels())
  expect sketch.erase_stroke("dot").is_empty() and sketch.stroke("dot") is none
  expect sketch.erase("a") fails UnknownLine { label: "a" }
  expect sketch.erase_stroke("a#2") fails UnknownStroke { label: "a#2" }
  expect sketch.erase_stroke("a#1").map(line => line.label) == ["a#1#1"]
  expect sketch.drawing.loose_lines() == ["a#1", "a#2"]
}

test "a bent stroke that has lost its lines is still there, and still bent" {
  var sketch = assemble_strokes([segment("a", (-3, -3), (0, 0)), segment("b", (-3, 0), (0, -3))])
  for line in ["b#1", "b#2"] { _ = sketch.erase(line) }
  expect steps_of(sketch, "b").is_empty() and sketch.bent_strokes() == ["b"]
  expect sketch.erase_stroke("b").is_empty() and sketch.bent_strokes().is_empty()
  expect steps_of(sketch, "a").size == 2
}

// Erases lines and strokes at random until no stroke is left. A plain drawing of the same lines
// says what each erasure should do.
fn expect_erasing_like_model(strokes: [Segment], seed: u64) {
  var sketch = assemble_strokes(strokes), expected = Model(strokes), rng = random.new(seed)
  var plain = assemble(expected.lines)
  while not expected.strokes.is_empty() {
    if rng.below(3) == 0 and not expected.lines.is_empty() {
      label = expected.lines.remove(rng.below(expected.lines.size)).label
      expect sketch.erase(label) == plain.erase(label)
      expect sketch.line(label) is none
    } else {
      stroke = expected.strokes.remove(rng.below(expected.strokes.size))
      unused = expected.course(stroke).filter(line => expected.strokes_along(line).is_empty())
      expected.lines.retain(line => unused.all(each => each.label != line.label))
      expect sketch.erase_stroke(stroke.label)
        == unused.map(line => ErasedLine { label: line.label, outcome: plain.erase(line.label) })
      expect sketch.stroke(stroke.label) is none
      expect sketch.erase_stroke(stroke.label) fails UnknownStroke { label: stroke.label }
    }

    expect_traced_like_model(sketch, expected)
    expect sketch.drawing.faces() == plain.faces()
  }

  expect sketch.drawing.segment_count() == 0
}

test "crowded strokes agree with the model after each erasure" (
  crowd: List<GridSegment>,
  seed: u64,
) {
  expect_erasing_like_model(segments_of(crowd), seed)
}

test "scribbles agree with the model after each erasure" (seed: u64) {
  expect_erasing_like_model(scribble(seed, 8), seed)
}
