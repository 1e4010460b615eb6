// Proves that `clash` misses nothing and makes nothing up. This is stated by the points along each
// segment, and not by turns, so that it doesn't share any mistake of the code's.
part of geometry

// A place on each of two segments, as the fractions first / whole and second / whole of the way
// along. Segments with integer ends that meet at all do so at such fractions.
pub spec data Fractions { first: Int, second: Int, whole: Int }

pub spec fn meet_at(a: Point, b: Point, c: Point, d: Point, at: Fractions) -> Bool {
  at.whole > 0
    and 0 <= at.first <= at.whole
    and 0 <= at.second <= at.whole
    and a.x * at.whole + (b.x - a.x) * at.first == c.x * at.whole + (d.x - c.x) * at.second
    and a.y * at.whole + (b.y - a.y) * at.first == c.y * at.whole + (d.y - c.y) * at.second
}

// Whether the segments clash in that way at that place. Lines that aren't parallel meet only once.
spec fn clash_at(kind: Clash, a: Point, b: Point, c: Point, d: Point, at: Fractions) -> Bool {
  is_parallel = (b.x - a.x) * (d.y - c.y) == (b.y - a.y) * (d.x - c.x)
  (inside_first, inside_second) = (0 < at.first < at.whole, 0 < at.second < at.whole)
  meet_at(a, b, c, d, at) and match kind {
    :crossing => not is_parallel and inside_first and inside_second
    :touching => not is_parallel and inside_first != inside_second
    :overlapping => is_parallel and inside_first and inside_second
  }
}

// Whether the segment from a to b clashes in that way with the one from c to d.
pub spec fn is_clash(kind: Clash, a: Point, b: Point, c: Point, d: Point) -> Bool {
  opaque

  any at: Fractions { clash_at(kind, a, b, c, d, at) }
}

// Whether the two segments have no point in common, except where both end.
pub spec fn are_apart(a: Point, b: Point, c: Point, d: Point) -> Bool {
  opaque

  every at: Fractions {
    if meet_at(a, b, c, d, at) {
      (at.first == 0 or at.first == at.whole) and (at.second == 0 or at.second == at.whole)
    }
  }
}

pub spec fn Segment.clashes_with(self, other: Segment, kind: Clash) -> Bool {
  is_clash(kind, @from, @to, other.from, other.to)
}

pub spec fn meet_only_at_ends(segments: [Segment]) -> Bool {
  every j, later in segments {
    every i in 0..j {
      are_apart(segments[i].from, segments[i].to, later.from, later.to)
    }
  }
}

pub proof fn clash_is_exact(a: Point, b: Point, c: Point, d: Point) {
  require a < b, c < d
  claim (clash(a, b, c, d) is none) == are_apart(a, b, c, d)
  claim if clash(a, b, c, d) is some(kind) { is_clash(kind, a, b, c, d) }

  no_clash_is_made_up(a, b, c, d)
  prove every at: Fractions {
    if meet_at(a, b, c, d, at) and clash(a, b, c, d) is none {
      (at.first == 0 or at.first == at.whole) and (at.second == 0 or at.second == at.whole)
    }
  } by {
    no_clash_is_missed(a, b, c, d, at)
  }
}

// It doesn't matter which segment is first.
pub proof fn either_order(a: Point, b: Point, c: Point, d: Point) {
  claim if are_apart(c, d, a, b) { are_apart(a, b, c, d) }
  claim every kind: Clash {
    if is_clash(kind, a, b, c, d) { is_clash(kind, c, d, a, b) }
  }

  prove every at: Fractions { meet_at(a, b, c, d, at) == meet_at(c, d, a, b, at.swapped()) }
}

// Nor which way the first one points.
proof fn either_way(a: Point, b: Point, c: Point, d: Point) {
  claim if are_apart(b, a, c, d) { are_apart(a, b, c, d) }
  claim every kind: Clash {
    if is_clash(kind, a, b, c, d) { is_clash(kind, b, a, c, d) }
  }

  prove every at: Fractions { meet_at(a, b, c, d, at) == meet_at(b, a, c, d, at.flipped()) }
}

// So it doesn't matter which way either one points.
pub proof fn however_drawn(a: Point, b: Point, c: Point, d: Point) {
  spec apart = are_apart(a, b, c, d)
  claim are_apart(b, a, c, d) == apart
    and are_apart(a, b, d, c) == apart
    and are_apart(b, a, d, c) == apart
  claim every kind: Clash {
    if is_clash(kind, b, a, c, d) or is_clash(kind, a, b, d, c) or is_clash(kind, b, a, d, c) {
      is_clash(kind, a, b, c, d)
    }
  }

  either_way(a, b, c, d)
  either_way(b, a, c, d)
  either_way(a, b, d, c)
  either_way(b, a, d, c)
  either_way(c, d, a, b)
  either_way(d, c, a, b)
  either_order(a, b, c, d)
  either_order(c, d, a, b)
  either_order(a, b, d, c)
  either_order(d, c, a, b)
}

spec fn Fractions.swapped(self) -> Fractions {
  Fractions { first: @second, second: @first, whole: @whole }
}

spec fn Fractions.flipped(self) -> Fractions { Fractions { ..self, first: @whole - @first } }

pub proof fn no_clash_is_missed(a: Point, b: Point, c: Point, d: Point, at: Fractions) {
  require a < b, c < d, meet_at(a, b, c, d, at)
  claim if clash(a, b, c, d) is none {
    (at.first == 0 or at.first == at.whole) and (at.second == 0 or at.second == at.whole)
  }

  passes_through(a, b, c, d, at)
  passes_through(c, d, a, b, Fractions { first: at.second, second: at.first, whole: at.whole })
}

// If the second segment meets the first partway along itself, then its ends are on opposite sides
// of the first, or both in line with it. The ends are also interleaved in the order of points.
proof fn passes_through(a: Point, b: Point, c: Point, d: Point, at: Fractions) {
  require a < b, c < d, meet_at(a, b, c, d, at)
  claim (at.whole - at.second) * signed_area(a, b, c) + at.second * signed_area(a, b, d) == 0
  claim if 0 < at.second < at.whole { a < d and c < b }

  lies_between(a.x, b.x, at.first, at.whole)
  lies_between(c.x, d.x, at.second, at.whole)  // The same point is between c and d too.
  lies_between(c.y, d.y, at.second, at.whole)  // Its y only matters if a segment is upright.
}

proof fn lies_between(start: Int, end: Int, share: Int, whole: Int) {
  require 0 <= share <= whole

  spec place = start * whole + (end - start) * share
  claim if start <= end { start * whole <= place <= end * whole }
  claim if start < end and share > 0 { start * whole < place }
  claim if start < end and share < whole { place < end * whole }
}

proof fn no_clash_is_made_up(a: Point, b: Point, c: Point, d: Point) {
  require a < b, c < d
  claim if clash(a, b, c, d) is some(kind) {
    clash_at(kind, a, b, c, d, place_of_clash(a, b, c, d))
  }

  if signed_area(a, b, c) == 0 and signed_area(a, b, d) == 0 {
    if a < d and c < b { overlap_is_real(a, b, c, d) }
  } else {
    lines_meet(a, b, c, d)
  }
}

spec fn place_of_clash(a: Point, b: Point, c: Point, d: Point) -> Fractions {
  if signed_area(a, b, c) == 0 and signed_area(a, b, d) == 0 {
    if a.x == b.x { middle_of(a.y, b.y, c.y, d.y) } else { middle_of(a.x, b.x, c.x, d.x) }
  } else {
    meeting_of(a, b, c, d)
  }
}

// Where the two lines would meet if they went on for ever.
pub spec fn meeting_of(a: Point, b: Point, c: Point, d: Point) -> Fractions {
  (first, second) = (signed_area(c, d, a), -signed_area(a, b, c))
  whole = signed_area(a, b, d) - signed_area(a, b, c)
  if whole > 0 {
    Fractions { first, second, whole }
  } else {
    Fractions { first: -first, second: -second, whole: -whole }
  }
}

pub proof fn lines_meet(a: Point, b: Point, c: Point, d: Point) {
  spec at = meeting_of(a, b, c, d)
  spec whole = signed_area(a, b, d) - signed_area(a, b, c)
  claim whole == signed_area(c, d, a) - signed_area(c, d, b)
  claim whole == (b.x - a.x) * (d.y - c.y) - (b.y - a.y) * (d.x - c.x)
  claim a.x * at.whole + (b.x - a.x) * at.first == c.x * at.whole + (d.x - c.x) * at.second
  claim a.y * at.whole + (b.y - a.y) * at.first == c.y * at.whole + (d.y - c.y) * at.second
}

// The middle of what the ranges from a to b and from c to d have in common.
spec fn middle_of(a: Int, b: Int, c: Int, d: Int) -> Fractions {
  doubled = max(a, c) + min(b, d)
  Fractions {
    first: (doubled - 2 * a) * (d - c),
    second: (doubled - 2 * c) * (b - a),
    whole: 2 * (b - a) * (d - c),
  }
}

proof fn middle_is_shared(a: Int, b: Int, c: Int, d: Int) {
  require a < b, c < d, a < d, c < b

  spec at = middle_of(a, b, c, d)
  claim 0 < at.first < at.whole and 0 < at.second < at.whole
  claim a * at.whole + (b - a) * at.first == c * at.whole + (d - c) * at.second
}

proof fn overlap_is_real(a: Point, b: Point, c: Point, d: Point) {
  require a < b, c < d, a < d, c < b, signed_area(a, b, c) == 0, signed_area(a, b, d) == 0
  claim clash_at(:overlapping, a, b, c, d, place_of_clash(a, b, c, d))

  if a.x == b.x {
    middle_is_shared(a.y, b.y, c.y, d.y)
  } else {
    middle_is_shared(a.x, b.x, c.x, d.x)
  }
}
