// A slow version of the package for small coordinates, which shares none of its code or methods.

import /src/geometry { Clash, Point, Segment }

// Solves for the place where the two lines meet, as a fraction of the way along each.
pub fn clash(first: Segment, second: Segment) -> Clash? {
  (run, other_run) = (offset(first.from, first.to), offset(second.from, second.to))
  gap = offset(first.from, second.from)
  whole = determinant(run, other_run)
  if whole == 0 {
    if determinant(gap, run) != 0 { return none }
    (start, end) = (dot(gap, run), dot(offset(first.from, second.to), run))
    shared = min(max(start, end), dot(run, run)) - max(min(start, end), 0)
    return if shared > 0 { :overlapping } else { none }
  }

  shares = [determinant(gap, other_run), determinant(gap, run)].map(share => share * whole.sign())
  if shares.any(share => share < 0 or share > whole.abs()) { return none }
  match shares.count(share => share == 0 or share == whole.abs()) {
    0 => :crossing
    1 => :touching
    else => none
  }
}

// Leaves out each segment that clashes with one that was kept before it.
pub fn without_clashes(segments: [Segment]) -> List<Segment> {
  var kept = List<Segment>()
  for segment in segments {
    if kept.all(other => clash(other, segment) is none) { kept.push(segment) }
  }

  kept
}

fn offset(from: Point, to: Point) -> Point { Point { x: to.x - from.x, y: to.y - from.y } }

fn determinant(a: Point, b: Point) -> Int { a.x * b.y - a.y * b.x }

fn dot(a: Point, b: Point) -> Int { a.x * b.x + a.y * b.y }
