// Checks that strokes which overlap along an upright wall take at most twice as long to assemble as
// they do with x and y swapped.

import faces { Point, Segment }

fn add(edit strokes: List<Segment>, from: (Int, Int), to: (Int, Int)) {
  strokes.push(Segment {
    label: "{strokes.size}",
    from: Point { x: from.0, y: from.1 },
    to: Point { x: to.0, y: to.1 },
  })
}

// A stroke between every two of some points, which are 10 apart along x = 0.
fn every_pair(points: Int) -> List<Segment> {
  var strokes = List<Segment>()
  for j in 0..points {
    for i in 0..j { add(edit strokes, (0, 10 * i), (0, 10 * j)) }
  }

  strokes
}

fn swapped(point: Point) -> Point { Point { x: point.y, y: point.x } }

fn time_to_assemble(strokes: [Segment]) -> Duration {
  start = Clock.monotonic()
  _ = faces.assemble_strokes(strokes)
  Clock.monotonic() - start
}

// Other scripts run beside this one and can slow down either way, so it gets up to three tries.
fn expect_as_quick_as_level(name: Str, strokes: [Segment]) {
  turned = strokes.map(each => Segment { ..each, from: swapped(each.from), to: swapped(each.to) })
  for _ in 0..3 {
    (upright, level) = (time_to_assemble(strokes), time_to_assemble(turned))
    Console.print("{name}: {strokes.size} strokes, assembled in {upright}, or {level} if level")
    if upright <= level * 2 { return }
  }

  panic("an upright wall took over twice as long as a level one")
}

fn main() {
  wall = every_pair(500)
  expect_as_quick_as_level("every pair", wall)
  drawing = faces.assemble_strokes(wall).drawing
  counts = (drawing.segment_count(), drawing.loose_lines().size, drawing.bounded_face_count())
  if counts != (499, 499, 0) { panic("the wall has {counts} lines, loose lines and faces") }
}
