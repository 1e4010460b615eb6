// Checks that strokes which overlap along an upright wall take at most twice as long to assemble as
// they do with x and y swapped.

import faces { Point, Segment }
import random
import ./shapes { add }

// A stroke between every two of some points, which are 10 apart along x = 0.
fn every_pair(points: Int) -> List<Segment> {
  var strokes = List<Segment>()
  for j in 0..points {
    for i in 0..j { add(edit strokes, (0, 10 * i), (0, 10 * j)) }
  }

  strokes
}

// The ways in which other strokes can meet a wall.
type Company = alone | ending_on_it | crossing_it | along_its_foot

// One or two walls, each drawn over and over between random points of it, in either direction.
fn retraced_walls(company: Company, edit rng: random.Rng) -> List<Segment> {
  var strokes = List<Segment>()
  (walls, points, pitch) = (1 + rng.below(2), 200 + rng.below(100), 2 << rng.below(30))
  (west, south) = (rng.below(1 << 40) - (1 << 39), rng.below(1 << 40) - (1 << 39))
  for wall in 0..walls {
    x = west + 100 * wall
    for _ in 0..40_000 / walls {
      add(
        edit strokes,
        (x, south + pitch * rng.below(points)),
        (x, south + pitch * rng.below(points)),
      )
    }

    for _ in 0..50 {
      (y, reach) = (south + rng.below(pitch * points), 1 + rng.below(40))
      match company {
        :alone => {}
        :ending_on_it => add(edit strokes, (x, y), (x + reach, y + rng.below(3)))
        :crossing_it => add(edit strokes, (x - reach, y), (x + reach, y + rng.below(3)))
        :along_its_foot => add(edit strokes, (x - reach, south), (x + 1 + rng.below(40), south))
      }
    }
  }

  strokes
}

fn swapped(point: Point) -> Point { Point { x: point.y, y: point.x } }

fn time_to_assemble(strokes: [Segment]) -> Duration {
  start = Clock.monotonic()
  _ = faces.assemble_strokes(strokes)
  Clock.monotonic() - start
}

// Other scripts run beside this one and can slow down either way, so it gets up to three tries.
fn expect_as_quick_as_level(name: Str, strokes: [Segment]) {
  turned = strokes.map(each => Segment { ..each, from: swapped(each.from), to: swapped(each.to) })
  for _ in 0..3 {
    (upright, level) = (time_to_assemble(strokes), time_to_assemble(turned))
    Console.print("{name}: {strokes.size} strokes, assembled in {upright}, or {level} if level")
    if upright <= level * 2 { return }
  }

  panic("an upright wall took over twice as long as a level one")
}

fn main() {
  var rng = random.new(1)
  for company in Company.all {
    for _ in 0..2 {
      expect_as_quick_as_level("walls, {company.name}", retraced_walls(company, edit rng))
    }
  }

  wall = every_pair(500)
  expect_as_quick_as_level("every pair", wall)
  drawing = faces.assemble_strokes(wall).drawing
  counts = (drawing.segment_count(), drawing.loose_lines().size, drawing.bounded_face_count())
  if counts != (499, 499, 0) { panic("the wall has {counts} lines, loose lines and faces") }
}
