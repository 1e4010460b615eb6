// A slow version of the package for small coordinates, which shares none of its code or methods.

import graph
import /src/geometry { Clash, Point, Segment }

// Solves for the place where the two lines meet, as a fraction of the way along each.
pub fn clash(first: Segment, second: Segment) -> Clash? {
  (run, other_run) = (offset(first.from, first.to), offset(second.from, second.to))
  gap = offset(first.from, second.from)
  whole = determinant(run, other_run)
  if whole == 0 {
    if determinant(gap, run) != 0 { return none }
    (start, end) = (dot(gap, run), dot(offset(first.from, second.to), run))
    shared = min(max(start, end), dot(run, run)) - max(min(start, end), 0)
    return if shared > 0 { :overlapping } else { none }
  }

  shares = [determinant(gap, other_run), determinant(gap, run)].map(share => share * whole.sign())
  if shares.any(share => share < 0 or share > whole.abs()) { return none }
  match shares.count(share => share == 0 or share == whole.abs()) {
    0 => :crossing
    1 => :touching
    else => none
  }
}

// Leaves out each segment that clashes with one that was kept before it.
pub fn without_clashes(segments: [Segment]) -> List<Segment> {
  var kept = List<Segment>()
  for segment in segments {
    if kept.all(other => clash(other, segment) is none) { kept.push(segment) }
  }

  kept
}

// The faces on the left and the right of each segment in turn, with 0 for the outside and arbitrary
// numbers for the others, and twice the area of each bounded face.
pub data Faces { by_side: List<Int>, doubled_areas: Map<Int, Int> }

// A segment's heights at the two boundaries of a slab, and which of its sides is the upper one.
data Span { west: F64, east: F64, upper_side: Int }

// The part of a slab between two neighboring spans.
data Cell { floor: Span, ceiling: Span, number: Int }

// Shearing by this much leaves no segment upright, provided that the drawing is less tall.
const shear = 1000

// Cuts the plane into upright slabs at every junction, and floods the cells between the segments.
// It walks no loops, and orders nothing by angle.
pub fn faces(segments: [Segment]) -> Faces {
  boundaries = junctions(segments).map(sheared).sorted()
  var flood = graph.UnionFind.new(), cell_of = List.filled(2 * segments.size, 0)
  var areas = [0.0].list(), previous = List<Cell>()
  for at in 1..boundaries.size {
    spans = spans_between(segments, boundaries[at - 1], boundaries[at])
    var cells = List<Cell>()
    for level in 0..=spans.size {
      floor = spans.get(level - 1) else far_away(-1.0)
      ceiling = spans.get(level) else far_away(1.0)
      cell = Cell { floor, ceiling, number: areas.size }
      heights = ceiling.west - floor.west + ceiling.east - floor.east
      areas.push(heights * F64(boundaries[at] - boundaries[at - 1]) / F64(shear))
      if level > 0 { cell_of[floor.upper_side] = cell.number }
      if level < spans.size { cell_of[ceiling.upper_side ^ 1] = cell.number }
      if level == 0 or level == spans.size { _ = flood.union(0, cell.number) }

      // Both slabs' cells run from south to north, so only a few can be level with this one.
      start = previous.partition_point(other => other.ceiling.east <= floor.west)
      for other in previous[start..] {
        if other.floor.east >= ceiling.west { break }
        if max(other.floor.east, floor.west) < min(other.ceiling.east, ceiling.west) {
          _ = flood.union(other.number, cell.number)
        }
      }

      cells.push(cell)
    }

    previous = cells
  }

  var totals = Map<Int, F64>(), doubled_areas = Map<Int, Int>()
  for cell, area in areas { totals.get_or_insert(flood.find(cell), 0.0) += area }
  for face, total in totals {
    if face != 0 {
      doubled_areas[face] = total.round().to_int() else panic("an area is small")
    }
  }

  Faces { by_side: cell_of.map(cell => Int(flood.find(cell))), doubled_areas }
}

fn sheared(point: Point) -> Int { point.x * shear + point.y }

fn far_away(sign: F64) -> Span { Span { west: sign * 1e9, east: sign * 1e9, upper_side: 0 } }

fn spans_between(segments: [Segment], west: Int, east: Int) -> List<Span> {
  var spans = List<Span>()
  for line, segment in segments {
    (start, end) = (sheared(segment.from), sheared(segment.to))
    if min(start, end) <= west and east <= max(start, end) {
      upper_side = 2 * line + Int(start > end)
      spans.push(Span { west: height(segment, west), east: height(segment, east), upper_side })
    }
  }

  spans.sorted_by(span => span.west + span.east)
}

// There's only one rounding, so heights that are equal come out equal.
fn height(segment: Segment, x: Int) -> F64 {
  (start, end) = (sheared(segment.from), sheared(segment.to))
  F64(segment.from.y * (end - x) + segment.to.y * (x - start)) / F64(end - start)
}

pub fn junctions(segments: [Segment]) -> List<Point> {
  Set.of(segments.flat_map(segment => [segment.from, segment.to].list())).keys()
}

pub fn piece_count(segments: [Segment]) -> Int {
  var pieces = junctions(segments).map(point => [point].list())
  for segment in segments {
    joined = pieces.filter(piece => piece.has(segment.from) or piece.has(segment.to)).flatten()
    pieces.retain(piece => not joined.has(piece[0]))
    pieces.push(joined)
  }

  pieces.size
}

// Renumbers bounded faces in the order of their first mention, so that two lists can be compared.
pub fn renumbered(by_side: [Int]) -> List<Int> {
  var numbers = Map.of_pairs([(0, 0)])
  by_side.map(face => numbers.get_or_insert(face, numbers.size))
}

fn offset(from: Point, to: Point) -> Point { Point { x: to.x - from.x, y: to.y - from.y } }

fn determinant(a: Point, b: Point) -> Int { a.x * b.y - a.y * b.x }

fn dot(a: Point, b: Point) -> Int { a.x * b.x + a.y * b.y }
