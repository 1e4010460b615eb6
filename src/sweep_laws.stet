// Proves that the sweep misses no clash, and finds the nearest line below each junction. The lines
// that it's crossing stay in the order in which they began, and a junction splits them into those
// under it, those that end at it and those over it.
part of sweep

// Whether it's the upper side of the highest line that passes under the point, or none if none
// does.
pub spec fn is_floor(found: Side?, point: Point, spokes: [Spoke]) -> Bool {
  opaque

  side = found else return every spoke in spokes { not spoke.passes_under(point) }
  any floor in spokes {
    floor.side == side and is_highest_under(floor, point, spokes)
  }
}

pub spec fn is_highest_under(floor: Spoke, point: Point, spokes: [Spoke]) -> Bool {
  floor.passes_under(point) and every spoke in spokes {
    if spoke.passes_under(point) { spoke == floor or spoke.is_under(floor) }
  }
}

// Whether two of the forward spokes really clash as this says.
pub spec fn Clashing.is_among(self, spokes: [Spoke]) -> Bool {
  any a in spokes {
    any b in spokes {
      a != b
        and a.from < a.to
        and b.from < b.to
        and @first == min(a.side / 2, b.side / 2)
        and @second == max(a.side / 2, b.side / 2)
        and geometry.is_clash(@kind, a.from, a.to, b.from, b.to)
    }
  }
}

// Whether a forward spoke is apart from each other one that ends no earlier.
pub spec fn is_settled(spoke: Spoke, spokes: [Spoke]) -> Bool {
  opaque

  every other in spokes {
    if other != spoke and other.from < other.to and spoke.to <= other.to {
      spoke.is_apart_from(other)
    }
  }
}

spec fn is_stacked(crossed: [Spoke]) -> Bool {
  opaque

  (every j in 0..crossed.size {
    every i in 0..j { crossed[i].is_under(crossed[j]) }
  }) and every i in 1..crossed.size { crossed[i - 1].is_apart_from(crossed[i]) }
}

// Whether these are the spokes that the sweep crosses just before the junction.
spec fn arrives(crossed: [Spoke], junction: Point, spokes: [Spoke]) -> Bool {
  (every spoke in crossed { spokes.has(spoke) and spoke.from < junction <= spoke.to })
    and every spoke in spokes {
      if spoke.from < junction <= spoke.to { crossed.has(spoke) }
    }
}

// The same, just after it.
spec fn leaves(crossed: [Spoke], junction: Point, spokes: [Spoke]) -> Bool {
  (every spoke in crossed { spokes.has(spoke) and spoke.from <= junction < spoke.to })
    and every spoke in spokes {
      if spoke.from <= junction < spoke.to { crossed.has(spoke) }
    }
}

spec fn count_under(crossed: [Spoke], junction: Point) -> Int {
  crossed.count(spoke => turn(spoke.from, spoke.to, junction) == :left)
}

// The spokes before `start` are under the junction, and those from there to `stop` end at it. The
// rest are over it, unless none ends there, and the first of them passes through it.
spec fn is_split(crossed: [Spoke], junction: Point, start: Int, stop: Int) -> Bool {
  0 <= start <= stop <= crossed.size and every i, spoke in crossed {
    spoke.from < junction <= spoke.to
      and (i < start) == (spoke.height_of(junction) > 0)
      and (start <= i < stop) == (spoke.to == junction)
      and (i < stop or spoke.height_of(junction) < 0 or i == start)
  }
}

proof fn no_end_between(fans: [[Spoke]], spokes: [Spoke], at: Int) {
  require junctions.are_fans(fans, spokes), are_paired(spokes), 0 <= at < fans.size
  claim every spoke in spokes {
    (spoke.from <= fans[at][0].from) == (at + 1 == fans.size or spoke.from < fans[at + 1][0].from)
      and (spoke.to <= fans[at][0].from) == (at + 1 == fans.size or spoke.to < fans[at + 1][0].from)
  }
}

proof fn neighbors_in_order(lower: Spoke, upper: Spoke, junction: Point) {
  require lower.from < junction <= lower.to, upper.from < junction <= upper.to
  require lower.is_under(upper), lower.is_apart_from(upper), upper.height_of(junction) >= 0
  claim lower.height_of(junction) > 0 or (lower.to == junction and upper.to == junction)

  geometry.order_is_kept(lower.from, lower.to, upper.from, upper.to)
  geometry.over_both(lower.from, lower.to, upper.from, upper.to, junction)
}

proof fn all_in_order(crossed: [Spoke], junction: Point, i: Int, j: Int) {
  require is_stacked(crossed), every spoke in crossed { spoke.from < junction <= spoke.to }
  require 0 <= i < j < crossed.size, crossed[j].height_of(junction) >= 0
  decreases j
  claim crossed[i].height_of(junction) > 0
    or (crossed[i].to == junction and crossed[j].to == junction)

  neighbors_in_order(crossed[j - 1], crossed[j], junction)
  if i < j - 1 { all_in_order(crossed, junction, i, j - 1) }
}

proof fn passing_come_first(spokes: [Spoke], passes: fn(Spoke) -> Bool) {
  require spokes.is_partitioned(passes)
  decreases spokes.size
  claim every i, spoke in spokes { passes(spoke) == (i < spokes.count(passes)) }

  if spokes.size > 0 { passing_come_first(spokes[..spokes.size - 1], passes) }
}

spec fn count_not_over(crossed: [Spoke], junction: Point) -> Int {
  crossed.count(spoke => spoke.height_of(junction) > 0 or spoke.to == junction)
}

proof fn junction_splits(crossed: [Spoke], junction: Point) {
  require is_stacked(crossed), every spoke in crossed { spoke.from < junction <= spoke.to }
  claim is_split(
    crossed,
    junction,
    count_under(crossed, junction),
    count_not_over(crossed, junction),
  )

  prove every j in 0..crossed.size {
    every i in 0..j {
      if crossed[j].height_of(junction) >= 0 {
        crossed[i].height_of(junction) > 0
          or (crossed[i].to == junction and crossed[j].to == junction)
      }
    }
  } by {
    all_in_order(crossed, junction, i, j)
  }

  passing_come_first(crossed, spoke => turn(spoke.from, spoke.to, junction) == :left)
  passing_come_first(crossed, spoke => spoke.height_of(junction) > 0 or spoke.to == junction)
}

proof fn fan_is_split(fan: [Spoke], spokes: [Spoke], forward: Int) {
  require is_fan(fan, spokes), forward == fan.count(spoke => spoke.is_forward())
  claim every i, spoke in fan { (spoke.from < spoke.to) == (i < forward) }

  passing_come_first(fan, spoke => spoke.is_forward())
}

proof fn none_is_repeated(crossed: [Spoke]) {
  require is_stacked(crossed)
  claim every j in 0..crossed.size {
    every i in 0..j { crossed[i] != crossed[j] }
  }
}

// The lines that end at a junction are the twins of its backward spokes.
proof fn as_many_end(crossed: [Spoke], fan: [Spoke], spokes: [Spoke], forward: Int) {
  require are_paired(spokes),
    is_fan(fan, spokes),
    is_stacked(crossed),
    arrives(crossed, fan[0].from, spokes)
  require 0 <= forward <= fan.size,
    every i, spoke in fan { (spoke.from < spoke.to) == (i < forward) }

  spec start = count_under(crossed, fan[0].from)
  claim is_split(crossed, fan[0].from, start, start + fan.size - forward)

  junction_splits(crossed, fan[0].from)
  (ending, backward) = (crossed[start..count_not_over(crossed, fan[0].from)], fan[forward..])
  prove every spoke in ending { backward.has(spoke.twin()) } by {
    junctions.has_twin(spokes, spoke)
  }

  prove every spoke in backward { ending.has(spoke.twin()) } by {
    junctions.has_twin(spokes, spoke)
  }

  pigeonhole(ending, spoke => spoke.twin(), backward)
  pigeonhole(backward, spoke => spoke.twin(), ending)
}

// Spokes from one junction that are in order, and don't overlap their neighbors, spread out.
proof fn spread_out(starting: [Spoke], junction: Point, i: Int, j: Int) {
  require is_in_order(starting),
    every spoke in starting { spoke.from == junction and junction < spoke.to }
  require every k in 1..starting.size { starting[k - 1].is_apart_from(starting[k]) }
  require 0 <= i < j < starting.size
  claim starting[i].is_under(starting[j])

  (low, middle, high) = (starting[i].to, starting[j - 1].to, starting[j].to)
  geometry.clash_is_exact(junction, middle, junction, high)
  geometry.no_full_circle(junction, low, middle, high)
}

proof fn stays_stacked(was: [Spoke], starting: [Spoke], junction: Point, start: Int, stop: Int) {
  require is_stacked(was), is_split(was, junction, start, stop), start < stop or starting.size > 0
  require is_in_order(starting),
    every spoke in starting { spoke.from == junction and junction < spoke.to }
  require every i in 1..starting.size { starting[i - 1].is_apart_from(starting[i]) }
  require start == 0 or starting.size == 0 or was[start - 1].is_apart_from(starting[0])
  require stop == was.size
    or starting.size == 0
    or starting[starting.size - 1].is_apart_from(was[stop])
  require stop == was.size
    or starting.size > 0
    or start == 0
    or was[start - 1].is_apart_from(was[stop])
  claim is_stacked(was[..start] + starting + was[stop..])

  if start == stop < was.size and was[stop].height_of(junction) == 0 {
    geometry.begins_partway(junction, starting[starting.size - 1].to, was[stop].from, was[stop].to)
  }

  prove every j in 0..starting.size {
    every i in 0..j { starting[i].is_under(starting[j]) }
  } by {
    spread_out(starting, junction, i, j)
  }
}

proof fn moves_on(
  was: [Spoke],
  starting: [Spoke],
  spokes: [Spoke],
  junction: Point,
  start: Int,
  stop: Int,
) {
  require arrives(was, junction, spokes), is_split(was, junction, start, stop)
  require every spoke in starting {
    spokes.has(spoke) and spoke.from == junction and junction < spoke.to
  }

  require every spoke in spokes {
    if spoke.from == junction and junction < spoke.to { starting.has(spoke) }
  }

  claim leaves(was[..start] + starting + was[stop..], junction, spokes)
}

// A line that ends at the junction is on the same side of each other line as it began.
proof fn ends_apart(was: [Spoke], junction: Point, start: Int, stop: Int, i: Int, j: Int) {
  require is_stacked(was),
    is_split(was, junction, start, stop),
    start <= i < stop,
    0 <= j < was.size,
    i != j
  claim was[i].is_apart_from(was[j])

  (spoke, other) = (was[i], was[j])
  if i < j {
    prove spoke.is_under(other)
  } else {
    geometry.order_is_kept(other.from, other.to, spoke.from, spoke.to)
    geometry.either_order(spoke.from, spoke.to, other.from, other.to)
  }
}

proof fn ends_are_settled(was: [Spoke], spokes: [Spoke], junction: Point, start: Int, stop: Int) {
  require is_stacked(was), arrives(was, junction, spokes), is_split(was, junction, start, stop)
  claim every spoke in spokes {
    if spoke.from < spoke.to and spoke.to == junction { is_settled(spoke, spokes) }
  }

  prove every i in start..stop {
    every j in 0..was.size {
      if i != j { was[i].is_apart_from(was[j]) }
    }
  } by {
    ends_apart(was, junction, start, stop, i, j)
  }

  prove every i in start..stop {
    every other in spokes {
      if junction <= other.from < other.to { was[i].is_apart_from(other) }
    }
  } by {
    geometry.one_after_another(was[i].from, was[i].to, other.from, other.to)
  }
}

proof fn finds_floor(was: [Spoke], spokes: [Spoke], junction: Point, start: Int, stop: Int) {
  require is_stacked(was), arrives(was, junction, spokes), is_split(was, junction, start, stop)
  claim is_floor(was.get(start - 1)?.side, junction, spokes)

  prove every spoke in spokes {
    if spoke.passes_under(junction) { was[..start].has(spoke) }
  }

  if start > 0 { prove was[start - 1].passes_under(junction) }
}

// The rest says what the sweep's claims mean for the segments as they were given.

pub proof fn clash_is_real(found: Clashing, spokes: [Spoke], segments: [Segment]) {
  require junctions.are_spokes_of(spokes, segments), found.is_among(spokes)
  claim 0 <= found.first < found.second < segments.size
  claim segments[found.first].clashes_with(segments[found.second], found.kind)
  claim not geometry.meet_only_at_ends(segments)

  (first, second) = (segments[found.first], segments[found.second])
  geometry.however_drawn(first.from, first.to, second.from, second.to)
  geometry.however_drawn(second.from, second.to, first.from, first.to)
  geometry.either_order(second.from, second.to, first.from, first.to)
}

pub proof fn all_are_apart(spokes: [Spoke], segments: [Segment]) {
  require junctions.are_spokes_of(spokes, segments), segments.size <= junctions.max_lines
  require every spoke in spokes {
    if spoke.from < spoke.to { is_settled(spoke, spokes) }
  }

  claim geometry.meet_only_at_ends(segments)

  prove every j, later in segments {
    every i in 0..j {
      geometry.are_apart(segments[i].from, segments[i].to, later.from, later.to)
    }
  } by {
    (a, b) = (junctions.forward_spoke(segments, i), junctions.forward_spoke(segments, j))
    junctions.has_forward_spoke(spokes, segments, i)
    junctions.has_forward_spoke(spokes, segments, j)
    prove is_settled(a, spokes) and is_settled(b, spokes)
    geometry.either_order(a.from, a.to, b.from, b.to)
    geometry.however_drawn(segments[i].from, segments[i].to, later.from, later.to)
  }
}
