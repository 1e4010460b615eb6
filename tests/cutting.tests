// Checks the rules that hold of any strokes.

import faces { Segment, assemble, assemble_strokes }
import random
import ./answers { layout, steps_of }
import ./checks { expect_like_model, expect_traced_like_model }
import ./inputs { GridSegment, floor_plan, jumbled, scribble, segment, segments_of }
import ./stroke_model { Model }

test "crowded strokes have the lines and the faces of the models" (crowd: List<GridSegment>) {
  segments = segments_of(crowd)
  (sketch, expected) = (assemble_strokes(segments), Model(segments))
  expect_traced_like_model(sketch, expected)
  expect_like_model(sketch.drawing, expected.lines)
}

test "scribbles of any size give the drawing of the model's lines" (seed: u64) {
  strokes = scribble(seed, 10)
  (sketch, expected) = (assemble_strokes(strokes), Model(strokes))
  expect_traced_like_model(sketch, expected)
  expect sketch.drawing.faces() == assemble(expected.lines).faces()
}

// Assembling panics if the lines that it has cut clash.
test "every three strokes on a 4 by 3 grid are accepted" {
  var all = List<Segment>()
  for a in 0..12 {
    for b in 0..a { all.push(segment("{a}-{b}", (a / 3, a % 3), (b / 3, b % 3))) }
  }

  for i in 0..all.size {
    for j in 0..i {
      for k in 0..j {
        expect assemble_strokes([all[i], all[j], all[k]]).drawing.segment_count() >= 2
      }
    }
  }
}

test "each stroke is an unbroken chain that stays within half a unit" (seed: u64, count: u8) {
  strokes = scribble(seed, count / 8)
  sketch = assemble_strokes(strokes)
  for stroke in strokes {
    var at = stroke.from
    for (label, _, _) in steps_of(sketch, stroke.label) {
      line = sketch.line(label) else panic("each step is a line")
      expect at == line.from or at == line.to
      at = if at == line.from { line.to } else { line.from }
      expect stroke_model.arrival(stroke, at) is not none
    }

    expect at == stroke.to
  }
}

test "shuffling and flipping strokes moves no line, and changes no face" (seed: u64, count: u8) {
  strokes = scribble(seed, count / 4)
  var rng = random.new(seed)
  mixed = jumbled(strokes, edit rng)
  (first, second) = (assemble_strokes(strokes), assemble_strokes(mixed))
  expect layout(first, strokes) == layout(second, strokes)
  expect first.drawing.faces().map(face => (face.id, face.area))
    == second.drawing.faces().map(face => (face.id, face.area))
}

test "a good drawing in fine units keeps its faces, and no stroke is cut" (seed: u64) {
  lines = floor_plan(seed).map(line => {
    segment(line.label, (line.from.x * 500, line.from.y * 500), (line.to.x * 500, line.to.y * 500))
  })

  expect assemble_strokes(lines).drawing.faces()
    == assemble(lines.map(line => Segment { ..line, label: "{line.label}#1" })).faces()
}
