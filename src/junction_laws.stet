// Says what it is for spokes to be complete and in order, and proves that sorting makes them so.
part of junctions

// This is the largest `Size`, so no real list is longer, and it limits no caller. But a list in
// proof code can be any length, so a lemma needs this bound to know that a side's number fits in an
// Int.
pub const max_lines = 1 << 56

// Where a walk along this side begins.
pub spec fn start_of(segments: [Segment], side: Side) -> Point {
  segment = segments.get(side / 2) else return Point { x: 0, y: 0 }
  if side % 2 == 0 { segment.from } else { segment.to }
}

pub spec fn end_of(segments: [Segment], side: Side) -> Point {
  segment = segments.get(side / 2) else return Point { x: 0, y: 0 }
  if side % 2 == 0 { segment.to } else { segment.from }
}

pub spec fn Spoke.is_of(self, segments: [Segment]) -> Bool {
  0 <= @side < 2 * segments.size
    and @from == start_of(segments, @side)
    and @to == end_of(segments, @side)
    and @from != @to
}

// Positive if the point is over this forward spoke, and negative if it's under it.
pub spec fn Spoke.height_of(self, point: Point) -> Int { signed_area(@from, @to, point) }

// Of two forward spokes that run alongside and are apart.
pub spec fn Spoke.is_under(self, other: Spoke) -> Bool {
  opaque

  geometry.begins_under(@from, @to, other.from, other.to)
}

pub spec fn Spoke.is_apart_from(self, other: Spoke) -> Bool {
  geometry.are_apart(@from, @to, other.from, other.to)
}

pub spec fn Spoke.passes_under(self, point: Point) -> Bool {
  @from < point < @to and @height_of(point) > 0
}

// Each side of each segment has just one spoke.
pub spec fn are_spokes_of(spokes: [Spoke], segments: [Segment]) -> Bool {
  spokes.size == 2 * segments.size
    and (every spoke in spokes { spoke.is_of(segments) })
    and spokes.all_distinct(spoke => spoke.side)
    and every side in 0..spokes.size {
      spokes.has(Spoke { from: start_of(segments, side), to: end_of(segments, side), side })
    }
}

pub spec fn forward_spoke(segments: [Segment], line: Int) -> Spoke {
  require 0 <= line < segments.size <= max_lines

  (from, to) = (segments[line].from, segments[line].to)
  if from < to {
    Spoke { from, to, side: 2 * line }
  } else {
    Spoke { from: to, to: from, side: 2 * line + 1 }
  }
}

pub proof fn has_forward_spoke(spokes: [Spoke], segments: [Segment], line: Int) {
  require are_spokes_of(spokes, segments), 0 <= line < segments.size <= max_lines

  spec spoke = forward_spoke(segments, line)
  claim spokes.has(spoke) and spoke.from < spoke.to
}

// The same line, seen from its other end.
pub spec fn Spoke.twin(self) -> Spoke { Spoke { from: @to, to: @from, side: opposite(@side) } }

pub spec fn are_paired(spokes: [Spoke]) -> Bool {
  opaque

  every spoke in spokes { spoke.from != spoke.to and spokes.has(spoke.twin()) }
}

pub proof fn has_twin(spokes: [Spoke], spoke: Spoke) {
  require are_paired(spokes), spokes.has(spoke)
  claim spoke.from != spoke.to and spokes.has(spoke.twin())
}

pub spec fn precedes(a: Spoke, b: Spoke) -> Bool {
  if a.from != b.from { return a.from < b.from }
  if (a.from < a.to) != (b.from < b.to) { return a.from < a.to }
  signed_area(a.from, a.to, b.to) > 0
}

pub spec fn is_in_order(spokes: [Spoke]) -> Bool {
  every j in 0..spokes.size {
    every i in 0..j {
      not precedes(spokes[j], spokes[i]) and spokes[i].side != spokes[j].side
    }
  }
}

// Whether these are all the spokes of one junction.
pub spec fn is_fan(fan: [Spoke], spokes: [Spoke]) -> Bool {
  fan.size > 0
    and is_in_order(fan)
    and (every spoke in fan { spoke.from == fan[0].from and spokes.has(spoke) })
    and every spoke in spokes {
      if spoke.from == fan[0].from { fan.has(spoke) }
    }
}

// Each junction has one fan, and they're in the order of their junctions.
pub spec fn are_fans(fans: [[Spoke]], spokes: [Spoke]) -> Bool {
  (every fan in fans { is_fan(fan, spokes) })
    and (every j in 0..fans.size {
      every i in 0..j { fans[i][0].from < fans[j][0].from }
    })
    and every spoke in spokes {
      any fan in fans { fan[0].from == spoke.from }
    }
}

proof fn precedes_is_an_order(a: Spoke, b: Spoke, c: Spoke) {
  require a.from != a.to, b.from != b.to, c.from != c.to
  claim not (precedes(a, b) and precedes(b, a))
  claim if precedes(a, c) { precedes(a, b) or precedes(b, c) }

  if (a.from < a.to) == (a.from < b.to)
      and (a.from < a.to) == (a.from < c.to)
      and a.from == b.from
      and a.from == c.from {
    geometry.no_full_circle(a.from, a.to, b.to, c.to)
  }
}

proof fn spokes_can_be_sorted(spokes: [Spoke]) {
  require every spoke in spokes { spoke.from != spoke.to }
  claim is_strict_weak_order(spokes, precedes)

  prove every a in spokes {
    every b in spokes {
      every c in spokes {
        not (precedes(a, b) and precedes(b, a))
          and (not precedes(a, c) or precedes(a, b) or precedes(b, c))
      }
    }
  } by {
    precedes_is_an_order(a, b, c)
  }
}

proof fn sorting_keeps_spokes(spokes: [Spoke], unsorted: [Spoke], segments: [Segment]) {
  require is_permutation(spokes, unsorted), unsorted.size == 2 * segments.size
  require every side, spoke in unsorted { spoke.side == side and spoke.is_of(segments) }
  claim are_spokes_of(spokes, segments) and are_paired(spokes)

  prove every spoke in spokes { spoke.twin() == unsorted[opposite(spoke.side)] }
}

proof fn runs_are_fans(spokes: [Spoke]) {
  require is_in_order(spokes)
  decreases spokes.size
  claim are_fans(spokes.chunks_by(spoke => spoke.from), spokes)

  if spokes.size > 0 {
    fans = spokes.chunks_by(spoke => spoke.from)
    rest = spokes[fans[0].size..]
    prove fans[0] == spokes[..fans[0].size]
    prove fans[1..] == rest.chunks_by(spoke => spoke.from)
    prove every spoke in fans[0] { spoke.from == spokes[0].from }
    prove rest.size == 0 or rest[0].from != spokes[0].from
    prove every spoke in rest { spokes[0].from < spoke.from }
    runs_are_fans(rest)
    prove is_fan(fans[0], spokes)
    prove every fan in fans[1..] { is_fan(fan, spokes) and spokes[0].from < fan[0].from }
  }
}

// A sum over the spokes can be taken a line at a time.
pub proof fn sum_by_lines(
  spokes: [Spoke],
  segments: [Segment],
  of_spoke: fn(Spoke) -> Int,
  of_line: fn(Segment) -> Int,
) {
  require are_spokes_of(spokes, segments), segments.size <= max_lines
  require every line, segment in segments {
    spoke = Spoke { from: segment.from, to: segment.to, side: 2 * line }
    of_line(segment) == of_spoke(spoke) + of_spoke(spoke.twin())
  }

  claim spokes.sum(of_spoke) == segments.sum(of_line)

  prove every count in 0..segments.size + 1 {
    spokes.sum(spoke => if spoke.side < 2 * count { of_spoke(spoke) } else { 0 })
      == segments[..count].sum(of_line)
  } by {
    if count > 0 {
      one_more_side(spokes, segments, of_spoke, 2 * count - 2)
      one_more_side(spokes, segments, of_spoke, 2 * count - 1)
    }
  }
}

proof fn one_more_side(
  spokes: [Spoke],
  segments: [Segment],
  of_spoke: fn(Spoke) -> Int,
  side: Side,
) {
  require are_spokes_of(spokes, segments), 0 <= side < spokes.size, segments.size <= max_lines

  spec added = Spoke { from: start_of(segments, side), to: end_of(segments, side), side }
  claim spokes.sum(spoke => if spoke.side < side + 1 { of_spoke(spoke) } else { 0 })
    == spokes.sum(spoke => if spoke.side < side { of_spoke(spoke) } else { 0 }) + of_spoke(added)

  prove spokes.has(added)
  if spokes.find(added) is some(at) {
    sum_differs_at(
      spokes,
      at,
      spoke => if spoke.side < side + 1 { of_spoke(spoke) } else { 0 },
      spoke => if spoke.side < side { of_spoke(spoke) } else { 0 },
    )
  }
}
