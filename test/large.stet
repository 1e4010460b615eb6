// Assembles, reports and erases large drawings, in the shapes that would make a step quadratic.

import faces { Point, Segment }
import random

const size = 200_000

fn add(edit segments: List<Segment>, from: (Int, Int), to: (Int, Int)) {
  segments.push(Segment {
    label: "{segments.size}",
    from: Point { x: from.0, y: from.1 },
    to: Point { x: to.0, y: to.1 },
  })
}

fn add_box(edit segments: List<Segment>, west: Int, south: Int, east: Int, north: Int) {
  add(edit segments, (west, south), (east, south))
  add(edit segments, (east, south), (east, north))
  add(edit segments, (east, north), (west, north))
  add(edit segments, (west, north), (west, south))
}

fn grid(cells: Int) -> List<Segment> {
  var segments = List<Segment>()
  for i in 0..=cells {
    for j in 0..cells {
      add(edit segments, (i, j), (i, j + 1))
      add(edit segments, (j, i), (j + 1, i))
    }
  }

  segments
}

// The sweep crosses all of these at once, and always changes its list in the middle.
fn nested_boxes(count: Int) -> List<Segment> {
  var segments = List<Segment>()
  for reach in 1..=count { add_box(edit segments, -reach, -reach, reach, reach) }
  segments
}

// One face has every hole, and the sweep always changes its list at the front.
fn islands(count: Int) -> List<Segment> {
  var segments = List<Segment>()
  add_box(edit segments, -1, -2 * count, 2 * count, 2)
  for i in 0..count { add_box(edit segments, i, -2 * i, count + i, 1 - 2 * i) }
  segments
}

// Half of the lines end at one junction.
fn fan(count: Int) -> List<Segment> {
  var segments = List<Segment>()
  for i in 0..=count { add(edit segments, (0, i), (1, 0)) }
  for i in 0..count { add(edit segments, (0, i), (0, i + 1)) }
  segments
}

fn exercise(name: Str, take segments: List<Segment>, face_count: Int, doubled_area: Int) {
  var labels = segments.map(segment => segment.label), rng = random.new(1)
  rng.shuffle(edit segments)
  start = Clock.monotonic()
  var drawing = faces.assemble(segments)
  assembled = Clock.monotonic()

  bounded = drawing.faces().filter_map(face => face.area)
  if bounded.size != face_count { panic("{name} has {bounded.size} faces") }
  total = bounded.sum(area => area.to_float())
  if total * 2.0 != F64(doubled_area) { panic("{name} has an area of {total}") }
  reported = Clock.monotonic()

  merges = labels.count(label => drawing.erase(label) is :merged(_))
  if merges != face_count or drawing.junction_count != 0 or drawing.piece_count != 0 {
    panic("{name} wasn't erased cleanly")
  }

  Console.print(
    "{name}: {labels.size} lines, assembled in {assembled - start}, "
      + "reported in {reported - assembled}, erased in {Clock.monotonic() - reported}"
  )
}

fn main() {
  (cells, boxes, blades) = ((size / 2).isqrt(), size / 4, size / 2)
  exercise("grid", grid(cells), cells * cells, 2 * cells * cells)
  exercise("nested boxes", nested_boxes(boxes), boxes, 8 * boxes * boxes)
  exercise("islands", islands(boxes), boxes + 1, 2 * (2 * boxes + 1) * (2 * boxes + 2))
  exercise("fan", fan(blades), blades, blades)
}
