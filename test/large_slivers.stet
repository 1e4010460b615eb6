// Clears drawings of a million lines, in the shapes that would make a step quadratic, and in those
// where the same lines are looked through most often.

import big { Nat }
import faces { Area, Drawing, Point, Segment }
import random
import ./shapes { add, add_ring, grid, shuffled }

const size = 1_000_000

// Cells with an area of about 64, whose corners are each up to 2 out. Those on the edge may go to
// the outside, and the others merge with each other.
fn uneven_grid(cells: Int) -> List<Segment> {
  var rng = random.new(2)
  corners = List.filled_by(cells + 1, x => {
    List.filled_by(cells + 1, y => Point { x: 8 * x + rng.below(3), y: 8 * y + rng.below(3) })
  })

  grid(cells).map(line => {
    Segment { ..line, from: corners[line.from.x][line.from.y], to: corners[line.to.x][line.to.y] }
  })
}

// Triangles of area 0.5, which all go to the one room that they're in.
fn specks(count: Int) -> List<Segment> {
  var segments = List<Segment>()
  add_ring(edit segments, [(-1, -1), (2 * count, -1), (2 * count, 2), (-1, 2)])
  for i in 0..count {
    add_ring(edit segments, [(2 * i, 0), (2 * i + 1, 0), (2 * i, 1)])
  }

  segments
}

// Triangles of area 0.5 round one junction. Each one's longest line is beside the one before it, so
// one face takes them all in turn.
fn fan(count: Int) -> List<Segment> {
  var segments = List<Segment>()
  add_ring(edit segments, [(1, 0), (0, -count), (count, -count)])
  for i in 0..count {
    add(edit segments, (0, -i), (1, 0))
    add(edit segments, (0, -i), (0, -i - 1))
  }

  segments
}

// A room full of loose lines, in frames that each a little more than double its area.
fn crowded_room(across: Int) -> List<Segment> {
  var segments = List<Segment>(), reach = 2 * across
  for i in 0..across * across {
    (x, y) = (i % across, i / across * 2)
    add(edit segments, (x, y), (x, y + 1))
  }

  while reach < 1 << 62 {
    add_ring(edit segments, [(-reach, -reach), (reach, -reach), (reach, reach), (-reach, reach)])
    reach = reach / 7 * 10
  }

  segments
}

// A room whose south wall is in many parts, under floors that each a little more than double its
// area. The whole wall is measured again for each floor.
fn ragged_room(parts: Int) -> List<Segment> {
  var segments = List<Segment>(), below = (parts / 2, 0), reach = 16 * parts
  for x in -parts / 2..parts / 2 { add(edit segments, (x, 0), (x + 1, 0)) }
  while reach < 1 << 62 {
    add(edit segments, below, (reach, reach))
    add(edit segments, (-below.0, below.1), (-reach, reach))
    add(edit segments, (-reach, reach), (reach, reach))
    below = (reach, reach)
    reach = reach / 7 * 10
  }

  segments
}

fn shuffled_drawing(take segments: List<Segment>) -> Drawing { faces.assemble(shuffled(segments)) }

// Clears with a limit of 2 to the given power, and returns the number of bounded faces left.
fn clear(name: Str, take drawing: Drawing, power: Size) -> Int {
  limit = Area { doubled: Nat.from_u64(2).shl(power) }
  (lines, bounded) = (drawing.segment_count(), drawing.bounded_face_count())
  start = Clock.monotonic()
  erased = drawing.clear_slivers(limit)
  Console.print("{name}: {lines} lines, cleared under 2^{power} in {Clock.monotonic() - start}")

  merges = erased.count(line => line.outcome is :merged(_))
  if drawing.segment_count() != lines - erased.size
      or drawing.bounded_face_count() != bounded - merges {
    panic("{name} lost other lines or faces than those that were listed")
  }

  for face in 1..=bounded {
    if drawing.area(face) is some(area) and area.doubled.compare(limit.doubled) < 0 {
      panic("face {face} of {name} still has an area of {area}")
    }
  }

  drawing.bounded_face_count()
}

fn expect_faces(name: Str, take drawing: Drawing, power: Size, expected: Int) {
  left = clear(name, drawing, power)
  if left != expected { panic("{name} has {left} faces left") }
}

fn main() {
  cells = (size / 2).isqrt()

  // Each square's lines tie, so it goes to the outside by its west wall.
  squares = shuffled_drawing(grid(cells))
  expect_faces("grid", squares, 0, cells * cells)
  expect_faces("grid", squares, 5, 0)
  expect_faces("grid", squares, 200, 0)

  uneven = shuffled_drawing(uneven_grid(cells))
  if clear("uneven grid", uneven, 11) < cells * cells / 1000 {
    panic("the uneven grid lost too many faces")
  }

  expect_faces("uneven grid", uneven, 200, 0)

  expect_faces("specks", shuffled_drawing(specks(size / 3)), 0, 1)
  expect_faces("fan", shuffled_drawing(fan(size / 2)), 0, 1)
  expect_faces("crowded room", shuffled_drawing(crowded_room(size.isqrt())), 200, 0)
  expect_faces("ragged room", shuffled_drawing(ragged_room(size)), 200, 0)
}
