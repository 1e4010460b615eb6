// Assembles, reports and erases large drawings, in the shapes that would make a step quadratic.
// Every line's faces and rings are checked, and a clash has to be found wherever it's put.

import faces { Face, FaceId, Segment, Sides, outside }
import ./shapes { add, add_box, grid, shuffled }

const size = 200_000

// The sweep crosses all of these at once, and always changes its list in the middle.
fn nested_boxes(count: Int) -> List<Segment> {
  var segments = List<Segment>()
  for reach in 1..=count { add_box(edit segments, -reach, -reach, reach, reach) }
  segments
}

// One face has every hole, and the sweep always changes its list at the front.
fn islands(count: Int) -> List<Segment> {
  var segments = List<Segment>()
  add_box(edit segments, -1, -2 * count, 2 * count, 2)
  for i in 0..count { add_box(edit segments, i, -2 * i, count + i, 1 - 2 * i) }
  segments
}

// Half of the lines end at one junction.
fn fan(count: Int) -> List<Segment> {
  var segments = List<Segment>()
  for i in 0..=count { add(edit segments, (0, i), (1, 0)) }
  for i in 0..count { add(edit segments, (0, i), (0, i + 1)) }
  segments
}

// What's known of a shape from how it's drawn.
data Totals { faces: Int, doubled_area: Int, junctions: Int, pieces: Int }

// `sides_of` says which faces are beside the line at each position.
fn exercise(name: Str, segments: [Segment], totals: Totals, sides_of: fn(Int) -> Sides) {
  labels = segments.map(segment => segment.label)
  heap = shuffled(segments)
  start = Clock.monotonic()
  var drawing = faces.assemble(heap)
  assembled = Clock.monotonic()

  all = drawing.faces()
  bounded = all.filter_map(face => face.area)
  if bounded.size != totals.faces { panic("{name} has {bounded.size} faces") }
  total = bounded.sum(area => area.to_float())
  if total * 2.0 != F64(totals.doubled_area) { panic("{name} has an area of {total}") }
  reported = Clock.monotonic()

  if drawing.junction_count != totals.junctions or drawing.piece_count != totals.pieces {
    panic("{name} has {drawing.junction_count} junctions in {drawing.piece_count} pieces")
  }

  for line, label in labels {
    if drawing.sides(label) != sides_of(line) { panic("line {line} of {name} has the wrong faces") }
  }

  check_rings(name, all, segments, sides_of)
  checked = Clock.monotonic()
  merges = labels.count(label => drawing.erase(label) is :merged(_))
  if merges != totals.faces or drawing.junction_count != 0 or drawing.piece_count != 0 {
    panic("{name} wasn't erased cleanly")
  }

  Console.print(
    "{name}: {labels.size} lines, assembled in {assembled - start}, "
      + "reported in {reported - assembled}, erased in {Clock.monotonic() - checked}"
  )
}

// No shape here has a loose line, so each side of each line is in one ring, of the face beside it.
fn check_rings(name: Str, all: [Face], segments: [Segment], sides_of: fn(Int) -> Sides) {
  var seen = Set<(Int, FaceId)>()
  for face in all {
    var rings = copy face.holes
    if face.outline is some(outline) { rings.push(outline) }
    for ring in rings {
      for at, label in ring.labels {
        line = label.to_int() else panic("a label is its line's position")
        edge = (ring.corners[at], ring.corners[(at + 1) % ring.corners.size])
        (from, to) = (segments[line].from, segments[line].to)
        is_beside = (edge == (from, to) and sides_of(line).left == face.id)
          or (edge == (to, from) and sides_of(line).right == face.id)
        if not is_beside or not seen.add((line, face.id)) {
          panic("line {line} of {name} is out of place in a ring of face {face.id}")
        }
      }
    }
  }

  if seen.size != 2 * segments.size { panic("the rings of {name} have {seen.size} edges") }
}

// The cells are numbered up each column in turn.
fn grid_sides(cells: Int, line: Int) -> Sides {
  (i, j) = (line / 2 / cells, line / 2 % cells)
  if line % 2 == 0 {
    Sides { left: cell(cells, i - 1, j), right: cell(cells, i, j) }
  } else {
    Sides { left: cell(cells, j, i), right: cell(cells, j, i - 1) }
  }
}

fn cell(cells: Int, column: Int, row: Int) -> FaceId {
  if 0 <= column < cells and 0 <= row < cells { 1 + column * cells + row } else { outside }
}

fn fan_sides(count: Int, line: Int) -> Sides {
  if line > count { return Sides { left: outside, right: line - count } }
  Sides { left: if line == count { outside } else { line + 1 }, right: line }
}

// Adds a line that crosses the south or the north wall of one box, near the east end, so that the
// sweep has come a long way and has to look either up or down to find it.
fn refuse_stray(boxes: Int, reach: Int, is_north: Bool) {
  var segments = List<Segment>()
  for i in 1..=boxes { add_box(edit segments, -4 * i, -4 * i, 4 * i, 4 * i) }
  (x, y) = (4 * reach - 3, if is_north { 4 * reach } else { -4 * reach })
  add(edit segments, (x, y - y.sign()), (x + 1, y + y.sign()))

  wall = 4 * (reach - 1) + 2 * Int(is_north)
  _ = faces.assemble(segments) catch e {
    if e.text() != "lines \"{wall}\" and \"{4 * boxes}\" cross" { panic("wrong refusal: {e}") }
    return
  }

  panic("a stray line across line {wall} was accepted")
}

fn main() {
  (cells, boxes, blades) = ((size / 2).isqrt(), size / 4, size / 2)
  exercise(
    "grid",
    grid(cells),
    Totals {
      faces: cells * cells,
      doubled_area: 2 * cells * cells,
      junctions: (cells + 1) * (cells + 1),
      pieces: 1,
    },
    line => grid_sides(cells, line),
  )

  // Each box lies in the next one out, and the outermost is face 1.
  exercise(
    "nested boxes",
    nested_boxes(boxes),
    Totals { faces: boxes, doubled_area: 8 * boxes * boxes, junctions: 4 * boxes, pieces: boxes },
    line => Sides { left: boxes - line / 4, right: boxes - line / 4 - 1 },
  )

  exercise(
    "islands",
    islands(boxes),
    Totals {
      faces: boxes + 1,
      doubled_area: 2 * (2 * boxes + 1) * (2 * boxes + 2),
      junctions: 4 * (boxes + 1),
      pieces: boxes + 1,
    },
    line => Sides { left: line / 4 + 1, right: if line < 4 { outside } else { 1 } },
  )

  exercise(
    "fan",
    fan(blades),
    Totals { faces: blades, doubled_area: blades, junctions: blades + 2, pieces: 1 },
    line => fan_sides(blades, line),
  )

  for reach in [1, boxes / 2, boxes] {
    for is_north in [false, true] { refuse_stray(boxes, reach, is_north) }
  }
}
