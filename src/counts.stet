// What a drawing's counts mean, in terms of its lines alone. None of this is built.

import ./geometry { Point, Segment }

pub spec fn is_junction(lines: [Segment], point: Point) -> Bool {
  any line in lines { line.from == point or line.to == point }
}

// Each point where a line ends, once.
pub spec fn junctions_of(lines: [Segment]) -> [Point] {
  opaque

  claim result.all_distinct(point => point)
  claim every point: Point { result.has(point) == is_junction(lines, point) }

  line = lines.last() else return []
  including(including(junctions_of(lines[..lines.size - 1]), line.from), line.to)
}

// The least point that's connected to this one. Each line in turn joins the pieces at its two ends.
pub spec fn least_connected(lines: [Segment], point: Point) -> Point {
  opaque

  claim result <= point

  line = lines.last() else return point
  earlier = lines[..lines.size - 1]
  (a, b) = (least_connected(earlier, line.from), least_connected(earlier, line.to))
  least = least_connected(earlier, point)
  if least == a or least == b {
    if a < b { a } else { b }
  } else {
    least
  }
}

pub spec fn are_connected(lines: [Segment], a: Point, b: Point) -> Bool {
  least_connected(lines, a) == least_connected(lines, b)
}

pub spec fn begins_piece(lines: [Segment], point: Point) -> Bool {
  least_connected(lines, point) == point
}

// Each connected piece has one least junction.
pub spec fn piece_count(lines: [Segment]) -> Int {
  junctions_of(lines).count(point => begins_piece(lines, point))
}

pub proof fn ends_are_connected(lines: [Segment]) {
  decreases lines.size
  claim every line in lines { are_connected(lines, line.from, line.to) }

  if lines.size > 0 { ends_are_connected(lines[..lines.size - 1]) }
}

spec fn including(points: [Point], point: Point) -> [Point] {
  if points.has(point) { points } else { points + [point] }
}

pub proof fn same_points(a: [Point], b: [Point]) {
  require a.all_distinct(point => point), b.all_distinct(point => point)
  require every point in a { b.has(point) }
  require every point in b { a.has(point) }
  claim a.size == b.size

  pigeonhole(a, point => point, b)
  pigeonhole(b, point => point, a)
}

// Whether `rest` has all of the lines but one.
pub spec fn lacks_just(rest: [Segment], lines: [Segment], gone: Segment) -> Bool {
  lines.has(gone)
    and (every line in rest { lines.has(line) and line != gone })
    and every line in lines { line == gone or rest.has(line) }
}

// A junction goes with its last line.
pub proof fn junctions_after_erasing(rest: [Segment], lines: [Segment], gone: Segment) {
  require lacks_just(rest, lines, gone), gone.from != gone.to
  claim junctions_of(rest).size
    == junctions_of(lines).size
      - 2
      + Int(is_junction(rest, gone.from))
      + Int(is_junction(rest, gone.to))

  same_points(junctions_of(lines), including(including(junctions_of(rest), gone.from), gone.to))
}
