// Assembles, traces and erases large heaps of strokes, in the shapes that would make a step
// quadratic.

import faces { Segment }
import ./shapes { add, shuffled }

// Each stroke of one set crosses all of the other, and sticks out at both ends. If they lean,
// hardly any crossing is at a whole point.
fn lattice(count: Int, pitch: Int, lean: Int) -> List<Segment> {
  var strokes = List<Segment>()
  (near, far) = (-lean - pitch, count * pitch + 2 * lean)
  for i in 0..count {
    add(edit strokes, (i * pitch, near), (i * pitch + lean, far))
    add(edit strokes, (far, i * pitch), (near, i * pitch + lean))
  }

  strokes
}

// Rows of small crosses, each of two strokes that meet at a half.
fn crosses(columns: Int, rows: Int) -> List<Segment> {
  var strokes = List<Segment>()
  for i in 0..columns * rows {
    (x, y) = (i % columns * 5, i / columns * 5)
    add(edit strokes, (x, y), (x + 3, y + 3))
    add(edit strokes, (x, y + 3), (x + 3, y))
  }

  strokes
}

// Long diagonals, a few units apart. Each begins `stagger` further along than the last, so its ends
// can lie right beside all the others.
fn hatching(count: Int, stagger: Int) -> List<Segment> {
  var strokes = List<Segment>()
  length = 1_000_000_000_000
  for i in 0..count {
    (x, y) = (i * stagger, i * stagger + 3 * i)
    add(edit strokes, (x, y), (x + length, y + length))
  }

  strokes
}

// Strokes that all end at one point, and one that cuts across them.
fn fan(count: Int) -> List<Segment> {
  var strokes = List<Segment>()
  for i in 0..count { add(edit strokes, (0, 4 * i), (8 * count, 0)) }
  add(edit strokes, (4 * count, -9), (4 * count, 4 * count))
  strokes
}

// One cross, drawn over and over.
fn retraced(count: Int) -> List<Segment> {
  var strokes = List<Segment>()
  for _ in 0..count {
    add(edit strokes, (0, 0), (8, 8))
    add(edit strokes, (0, 8), (8, 0))
  }

  strokes
}

// What's known of a shape from how it's drawn. `steps` counts a line once for each of its strokes.
data Totals { lines: Int, steps: Int, faces: Int, pieces: Int }

fn exercise(name: Str, take shape: List<Segment>, expected: Totals) {
  strokes = shuffled(shape)
  start = Clock.monotonic()
  var sketch = faces.assemble_strokes(strokes)
  assembled = Clock.monotonic()

  totals = Totals {
    lines: sketch.drawing.segment_count(),
    steps: strokes.sum(stroke => sketch.stroke(stroke.label)?.size else panic("it remains")),
    faces: sketch.drawing.bounded_face_count(),
    pieces: sketch.drawing.piece_count,
  }

  if totals != expected { panic("{name} has {totals}") }
  traced = Clock.monotonic()
  erased = strokes.sum(stroke => sketch.erase_stroke(stroke.label).size)
  if erased != expected.lines or sketch.drawing.junction_count != 0 {
    panic("{name} wasn't erased cleanly")
  }

  Console.print(
    "{name}: {strokes.size} strokes, assembled in {assembled - start}, "
      + "traced in {traced - assembled}, erased in {Clock.monotonic() - traced}"
  )
}

fn main() {
  woven = Totals { lines: 2_002_000, steps: 2_002_000, faces: 999 * 999, pieces: 1 }
  exercise("upright lattice", lattice(1000, 1, 0), woven)
  exercise("leaning lattice", lattice(1000, 10, 3333), woven)
  exercise("crosses", crosses(1000, 500), Totals {
    lines: 2_000_000,
    steps: 2_000_000,
    faces: 0,
    pieces: 500_000,
  })

  apart = Totals { lines: 100_000, steps: 100_000, faces: 0, pieces: 100_000 }
  exercise("hatching", hatching(100_000, 0), apart)
  exercise("staggered hatching", hatching(100_000, 1_000_000), apart)
  exercise("fan", fan(100_000), Totals { lines: 300_001, steps: 300_001, faces: 99_999, pieces: 1 })
  exercise("retraced", retraced(100_000), Totals { lines: 4, steps: 400_000, faces: 0, pieces: 1 })
}
