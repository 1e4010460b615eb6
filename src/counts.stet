// What a drawing's counts mean, in terms of its lines alone. None of this is built.

import ./geometry { Point, Segment }

pub spec fn is_junction(lines: [Segment], point: Point) -> Bool {
  any line in lines { line.from == point or line.to == point }
}

// Each point where a line ends, once.
pub spec fn junctions_of(lines: [Segment]) -> [Point] {
  opaque

  claim result.all_distinct(point => point)
  claim every point: Point { result.has(point) == is_junction(lines, point) }

  line = lines.last() else return []
  including(including(junctions_of(lines[..lines.size - 1]), line.from), line.to)
}

// The least point that's connected to this one. Each line in turn joins the pieces at its two ends.
pub spec fn least_connected(lines: [Segment], point: Point) -> Point {
  opaque

  claim result <= point

  line = lines.last() else return point
  earlier = lines[..lines.size - 1]
  (a, b) = (least_connected(earlier, line.from), least_connected(earlier, line.to))
  least = least_connected(earlier, point)
  if least == a or least == b {
    if a < b { a } else { b }
  } else {
    least
  }
}

pub spec fn are_connected(lines: [Segment], a: Point, b: Point) -> Bool {
  least_connected(lines, a) == least_connected(lines, b)
}

pub spec fn begins_piece(lines: [Segment], point: Point) -> Bool {
  least_connected(lines, point) == point
}

// Each connected piece has one least junction.
pub spec fn piece_count(lines: [Segment]) -> Int {
  junctions_of(lines).count(point => begins_piece(lines, point))
}

pub proof fn ends_are_connected(lines: [Segment]) {
  decreases lines.size
  claim every line in lines { are_connected(lines, line.from, line.to) }

  if lines.size > 0 { ends_are_connected(lines[..lines.size - 1]) }
}

spec fn including(points: [Point], point: Point) -> [Point] {
  if points.has(point) { points } else { points + [point] }
}

pub proof fn same_size<T: Exact + Equal>(a: [T], b: [T]) {
  require a.all_distinct(item => item), b.all_distinct(item => item)
  require every item in a { b.has(item) }
  require every item in b { a.has(item) }
  claim a.size == b.size

  pigeonhole(a, item => item, b)
  pigeonhole(b, item => item, a)
}

// Whether `rest` has all of the lines but one.
pub spec fn lacks_just(rest: [Segment], lines: [Segment], gone: Segment) -> Bool {
  lines.has(gone)
    and (every line in rest { lines.has(line) and line != gone })
    and every line in lines { line == gone or rest.has(line) }
}

// A junction goes with its last line.
pub proof fn junctions_after_erasing(rest: [Segment], lines: [Segment], gone: Segment) {
  require lacks_just(rest, lines, gone), gone.from != gone.to
  claim junctions_of(rest).size
    == junctions_of(lines).size
      - 2
      + Int(is_junction(rest, gone.from))
      + Int(is_junction(rest, gone.to))

  same_size(junctions_of(lines), including(including(junctions_of(rest), gone.from), gone.to))
}

// How many junctions are connected to a lesser one. It's also the size of a spanning forest.
pub spec fn join_count(lines: [Segment]) -> Int {
  opaque

  claim result == junctions_of(lines).size - piece_count(lines)

  joined_points(lines).size
}

spec fn joined_points(lines: [Segment]) -> [Point] {
  opaque

  claim result.all_distinct(point => point)
  claim result.size == junctions_of(lines).size - piece_count(lines)
  claim every point: Point { result.has(point) == not begins_piece(lines, point) }

  proof least_is_settled(lines)

  junctions_of(lines).filter(point => not begins_piece(lines, point))
}

proof fn least_is_settled(lines: [Segment]) {
  decreases lines.size
  claim every point: Point { begins_piece(lines, least_connected(lines, point)) }
  claim every point: Point {
    begins_piece(lines, point)
      or (is_junction(lines, point) and is_junction(lines, least_connected(lines, point)))
  }

  if lines.size > 0 { least_is_settled(lines[..lines.size - 1]) }
}

// So `least_connected` connects nothing needlessly: other lines that connect the ends of each of
// these connect all that these do.
proof fn stays_connected(lines: [Segment], others: [Segment], point: Point) {
  require every line in lines { are_connected(others, line.from, line.to) }
  decreases lines.size
  claim are_connected(others, point, least_connected(lines, point))

  if lines.last() is some(line) {
    stays_connected(lines[..lines.size - 1], others, point)
    stays_connected(lines[..lines.size - 1], others, line.from)
    stays_connected(lines[..lines.size - 1], others, line.to)
  }
}

pub proof fn same_pieces(a: [Segment], b: [Segment]) {
  require every line in a { are_connected(b, line.from, line.to) }
  require every line in b { are_connected(a, line.from, line.to) }
  claim join_count(a) == join_count(b)

  prove every point: Point { least_connected(a, point) == least_connected(b, point) } by {
    stays_connected(a, b, point)
    stays_connected(b, a, point)
  }

  same_size(joined_points(a), joined_points(b))
}

proof fn one_more_line(lines: [Segment], line: Segment) {
  claim join_count(lines + [line])
    == join_count(lines) + Int(not are_connected(lines, line.from, line.to))

  least_is_settled(lines)
  (a, b) = (least_connected(lines, line.from), least_connected(lines, line.to))
  greater = if a < b { b } else { a }
  prove (lines + [line])[..lines.size] == lines
  prove every point: Point {
    begins_piece(lines + [line], point)
      == (begins_piece(lines, point) and (a == b or point != greater))
  }

  same_size(
    joined_points(lines + [line]),
    if a == b { joined_points(lines) } else { joined_points(lines) + [greater] },
  )
}

pub proof fn a_line_joins_once(lines: [Segment]) {
  decreases lines.size
  claim join_count(lines) <= lines.size

  if lines.last() is some(line) {
    a_line_joins_once(lines[..lines.size - 1])
    one_more_line(lines[..lines.size - 1], line)
  }
}

pub proof fn joins_after_erasing(rest: [Segment], lines: [Segment], gone: Segment) {
  require lacks_just(rest, lines, gone)
  claim join_count(lines) == join_count(rest) + Int(not are_connected(rest, gone.from, gone.to))

  one_more_line(rest, gone)
  ends_are_connected(lines)
  ends_are_connected(rest + [gone])
  same_pieces(lines, rest + [gone])
}
