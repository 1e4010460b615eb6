// Proves that `clash` misses nothing. This is stated by the points along each segment, and not by
// turns, so that it doesn't share any mistake of the code's.
part of geometry

// A place on each of two segments, as the fractions first / whole and second / whole of the way
// along. Segments with integer ends that meet at all do so at such fractions.
pub spec data Fractions { first: Int, second: Int, whole: Int }

spec fn meet_at(a: Point, b: Point, c: Point, d: Point, at: Fractions) -> Bool {
  at.whole > 0
    and 0 <= at.first <= at.whole
    and 0 <= at.second <= at.whole
    and a.x * at.whole + (b.x - a.x) * at.first == c.x * at.whole + (d.x - c.x) * at.second
    and a.y * at.whole + (b.y - a.y) * at.first == c.y * at.whole + (d.y - c.y) * at.second
}

pub proof fn no_clash_is_missed(a: Point, b: Point, c: Point, d: Point, at: Fractions) {
  require a < b, c < d, meet_at(a, b, c, d, at)
  claim if clash(a, b, c, d) is none {
    (at.first == 0 or at.first == at.whole) and (at.second == 0 or at.second == at.whole)
  }

  passes_through(a, b, c, d, at)
  passes_through(c, d, a, b, Fractions { first: at.second, second: at.first, whole: at.whole })
}

// If the second segment meets the first partway along itself, then its ends are on opposite sides
// of the first, or both in line with it. The ends are also interleaved in the order of points.
proof fn passes_through(a: Point, b: Point, c: Point, d: Point, at: Fractions) {
  require a < b, c < d, meet_at(a, b, c, d, at)
  claim (at.whole - at.second) * signed_area(a, b, c) + at.second * signed_area(a, b, d) == 0
  claim if 0 < at.second < at.whole { a < d and c < b }

  lies_between(a.x, b.x, at.first, at.whole)
  lies_between(a.y, b.y, at.first, at.whole)
  lies_between(c.x, d.x, at.second, at.whole)  // The same point is between c and d too.
  lies_between(c.y, d.y, at.second, at.whole)  // Its y only matters if a segment is upright.
}

proof fn lies_between(start: Int, end: Int, share: Int, whole: Int) {
  require 0 <= share <= whole

  spec place = start * whole + (end - start) * share
  claim if start <= end { start * whole <= place <= end * whole }
  claim if start < end and share > 0 { start * whole < place }
  claim if start < end and share < whole { place < end * whole }
}
