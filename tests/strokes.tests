import faces { Point, RepeatedStroke, Segment, Sides, assemble, assemble_strokes, outside }
import random
import ./answers { area_text, areas, face_of, steps_of, traced }
import ./inputs { compass_box, four_rooms, jumbled, odd_labels, segment, two_parcels }

test "no strokes leave only the outside" {
  sketch = assemble_strokes([])
  expect sketch.drawing.faces().size == 1 and sketch.bent_strokes().is_empty()
  expect sketch.stroke("wall") is none and sketch.line("wall#1") is none
}

test "a floor plan is cut where its walls make a T" {
  sketch = assemble_strokes(four_rooms())
  drawing = sketch.drawing
  expect (drawing.segment_count(), drawing.junction_count, drawing.piece_count) == (13, 10, 1)
  expect drawing.loose_lines().is_empty() and sketch.bent_strokes().is_empty()
  expect areas(sketch.drawing) == [(1, "32"), (2, "20"), (3, "28"), (4, "16")]
  expect steps_of(sketch, "hall") == [("hall#1", 2, 1), ("hall#2", 3, 1), ("hall#3", 3, 4)]
  expect assemble(four_rooms()) fails :clash(_)
}

test "parcels that are drawn whole share one line" {
  sketch = assemble_strokes(two_parcels())
  expect sketch.drawing.segment_count() == 9 and areas(sketch.drawing) == [(1, "25"), (2, "24")]
  expect sketch.line("ae#2") == traced((5, 2), (5, 5), ["ae", "bw"])
  expect steps_of(sketch, "ae") == [("ae#1", 1, 0), ("ae#2", 1, 2)]
  expect steps_of(sketch, "bw") == [("bw#1", 2, 0), ("ae#2", 2, 1)]
  expect sketch.line("bw#2") is none and sketch.drawing.sides("bw#2") is none
}

test "a slanted road is bent to meet the lot lines that nearly end on it" {
  sketch = assemble_strokes([
    segment("base", (0, 0), (100, 0)),
    segment("e", (100, 0), (100, 51)),
    segment("road", (0, 40), (100, 51)),
    segment("w", (0, 0), (0, 40)),
    segment("p", (30, 0), (30, 43)),
    segment("q", (70, 0), (70, 48)),
    segment("r", (50, 0), (50, 44)),
  ])

  expect sketch.line("road#2") == traced((30, 43), (70, 48), ["road"])
  expect sketch.bent_strokes() == ["road"]
  expect sketch.drawing.segment_count() == 12
    and areas(sketch.drawing) == [(1, "1245"), (2, "1820"), (3, "1485")]
  expect sketch.drawing.loose_lines() == ["r#1"]
  expect sketch.drawing.sides("r#1") == Sides { left: 2, right: 2 }
}

test "a wall that overshoots closes its room, and leaves a loose stub" {
  sketch = assemble_strokes([
    segment("base", (0, 0), (100, 0)),
    segment("e", (100, 0), (100, 51)),
    segment("road", (0, 40), (100, 51)),
    segment("w", (0, 0), (0, 40)),
    segment("lot", (50, 0), (50, 47)),
  ])

  expect sketch.drawing.segment_count() == 8 and areas(sketch.drawing) == [(1, "2150"), (2, "2425")]
  expect sketch.drawing.loose_lines() == ["lot#2"]
  expect sketch.line("lot#2") == traced((50, 46), (50, 47), ["lot"])
  expect sketch.drawing.sides("lot#2") == Sides { left: outside, right: outside }
  expect sketch.bent_strokes() == ["road"]
}

// Four rooms by four, turned about a corner and rounded. Each inner wall runs `past` its ends.
fn turned_plan(degrees: Int, past: Int) -> List<Segment> {
  var strokes = List<Segment>()
  for at in 0..=4000 by 1000 {
    (start, end) = if 0 < at < 4000 { (-past, 4000 + past) } else { (0, 4000) }
    strokes.push(segment("row {at}", turned(start, at, degrees), turned(end, at, degrees)))
    strokes.push(segment("column {at}", turned(at, start, degrees), turned(at, end, degrees)))
  }

  strokes
}

fn turned(x: Int, y: Int, degrees: Int) -> (Int, Int) {
  (sin, cos) = (F64(degrees).to_radians().sin(), F64(degrees).to_radians().cos())
  (nearest(F64(x) * cos - F64(y) * sin), nearest(F64(x) * sin + F64(y) * cos))
}

fn nearest(x: F64) -> Int { x.round().to_int() else panic("the plan is small") }

test "a plan that's turned and rounded can lose a room" {
  expect assemble_strokes(turned_plan(0, 0)).drawing.bounded_face_count() == 16
  expect assemble_strokes(turned_plan(1, 0)).drawing.bounded_face_count() == 15
}

test "inner walls drawn 2 past their ends keep a turned plan's rooms, and leave stubs" {
  drawing = assemble_strokes(turned_plan(each(1..90), 2)).drawing
  expect drawing.bounded_face_count() == 16 and drawing.loose_lines().size == 12
}

test "a long stroke with many pins is bent, and the ticks across it aren't" {
  ticks = List.filled_by(49, at => segment("tick {at + 1}", (20 * at + 20, -5), (20 * at + 20, 5)))
  sketch = assemble_strokes([segment("road", (0, 0), (1000, 1))].list() + ticks)
  drawing = sketch.drawing
  expect drawing.segment_count() == 148 and drawing.loose_lines().size == 148
  expect drawing.junction_count == 149 and steps_of(sketch, "road").size == 50
  expect sketch.line("road#25") == traced((480, 0), (500, 1), ["road"])
  expect sketch.bent_strokes() == ["road"]
}

// The road is at a whole point where x is even.
test "one pin that's off a stroke bends it, however many are on it" (count: u8, place: u8) {
  length = 2 * Int(count) + 2
  var strokes = [segment("road", (0, 0), (length, length / 2))].list()
  for x in 2..length by 2 { strokes.push(segment("tick {x}", (x, -1), (x, length))) }
  expect assemble_strokes(strokes).bent_strokes().is_empty()

  odd = (Int(place) % length) | 1
  strokes.push(segment("stray", (odd, -1), (odd, length)))
  expect assemble_strokes(strokes).bent_strokes() == ["road"]
}

test "a crossing at a half goes up, and bends only the stroke that misses it" {
  sketch = assemble_strokes([segment("a", (-3, -3), (0, 0)), segment("b", (-3, 0), (0, -3))])
  expect sketch.line("a#1") == traced((-3, -3), (-1, -1), ["a"])
  expect sketch.line("b#1") == traced((-3, 0), (-1, -1), ["b"])
  expect sketch.bent_strokes() == ["b"]
  expect sketch.drawing.loose_lines() == ["a#1", "a#2", "b#1", "b#2"]
  expect sketch.drawing.segment_count() == 4 and sketch.drawing.junction_count == 5
}

test "a crossing can round to the end of an upright stroke that overlaps another" {
  sketch = assemble_strokes([
    segment("p", (0, 0), (0, 6)),
    segment("q", (0, 10), (0, 4)),
    segment("u", (0, 10), (0, 14)),
    segment("x", (-3, 4), (3, 7)),
    segment("y", (-2, 10), (2, 10)),
  ])

  expect sketch.drawing.loose_lines() == ["p#1", "p#2", "q#1", "u#1", "x#1", "x#2", "y#1", "y#2"]
  expect sketch.drawing.segment_count() == 8 and sketch.drawing.junction_count == 9
  expect sketch.line("p#2") == traced((0, 4), (0, 6), ["p", "q"])
  expect sketch.line("x#1") == traced((-3, 4), (0, 6), ["x"])
  expect sketch.bent_strokes() == ["x"]
}

test "a stroke may be labeled like a line, or have no length" {
  sketch = assemble_strokes(odd_labels())
  expect sketch.drawing.loose_lines() == ["a#1", "a#2", "a#1#1"]
  expect sketch.line("a#1") == traced((0, 0), (2, 0), ["a"])
  expect sketch.line("a#2") == traced((2, 0), (4, 0), ["a", "a#1"])
  expect sketch.line("a#1#1") == traced((6, 0), (4, 0), ["a#1"])
  expect steps_of(sketch, "a#1") == [("a#1#1", 0, 0), ("a#2", 0, 0)]
  expect steps_of(sketch, "dot").is_empty()
}

test "a stroke's label may be empty" {
  sketch = assemble_strokes([segment("", (0, 0), (4, 0)), segment("#1", (2, 0), (2, 3))])
  expect sketch.drawing.loose_lines() == ["#1", "#2", "#1#1"]
  expect sketch.line("#1") == traced((0, 0), (2, 0), [""])
  expect steps_of(sketch, "") == [("#1", 0, 0), ("#2", 0, 0)]
  expect steps_of(sketch, "#1") == [("#1#1", 0, 0)]
}

test "a repeated label is refused, even on a stroke with no length" {
  (label, end) = (each("a", "dot"), each((0, 5), (9, 9)))
  strokes = odd_labels() + [segment(label, (9, 9), end)]
  expect assemble_strokes(strokes) fails RepeatedStroke { label }
  expect RepeatedStroke { label: "a" }.text() == `more than one stroke is labeled "a"`
}

test "of two repeated labels, the first to come a second time is named" {
  labels: List<Text> = ["a", "b", "b", "a"]
  strokes = List.filled_by(4, at => segment(labels[at], (at, 0), (at, 1)))
  expect assemble_strokes(strokes) fails RepeatedStroke { label: "b" }
  expect RepeatedStroke { label: "b" }.text() == `more than one stroke is labeled "b"`
}

test "a step along an earlier stroke still takes a number" {
  sketch = assemble_strokes([segment("door", (2, 0), (3, 0)), segment("wall", (5, 0), (0, 0))])
  expect sketch.drawing.loose_lines() == ["door#1", "wall#1", "wall#3"]
}

test "a wall's many cuts are in order, however the strokes were drawn" (seed: u64) {
  var strokes = compass_box("r", 0, 0, 100, 10), rng = random.new(seed)
  for x in 2..100 by 2 { strokes.push(segment("tick {x}", (x, -1), (x, 1))) }
  sketch = assemble_strokes(jumbled(strokes, edit rng))

  expect sketch.drawing.segment_count() == 151 and sketch.drawing.loose_lines().size == 98
  expect area_text(sketch.drawing, 1) == "1000"
  labels = List.filled_by(50, at => "rs#{at + 1}")
  expect steps_of(sketch, "rs").map(step => step.0) == labels
  room = face_of(sketch.drawing, 1)
  expect room.neighbors[0].lines.filter(label => label.starts_with("rs")) == labels
  corners = room.outline?.corners else panic("a room has an outline")
  expect corners.size == 53 and corners[..3] == [0, 2, 4].map(x => Point { x, y: 0 })
}
