// Sweeps a drawing from west to east, to find what lies below each junction and to check that its
// segments meet only at their ends. The sweep visits junctions of the same x from south to north,
// as if it leaned a little, so a vertical segment needs no special case.
part sweep_laws

import ./block_list { BlockList }
import ./geometry { Clash, Point, Segment, clash, turn }
import ./junctions { Spoke, Side, are_paired, fans_of, is_fan, is_in_order, line_of }

// Two lines that clash, by their numbers, with the earlier first.
pub data Clashing { kind: Clash, first: Int, second: Int }

// Returns, for each junction in order, the upper side of the nearest line that passes below it.
// Segments that clash become neighbors before the sweep passes the first clash, so it's enough to
// test each new pair of neighbors (Shamos and Hoey).
pub fn sides_below(spokes: [Spoke]) -> List<Side?> fails Clashing {
  proved require is_in_order(spokes) and are_paired(spokes)
  claim if fails found { found.is_among(spokes) }
  claim if succeeds {
    every spoke in spokes {
      if spoke.from < spoke.to { is_settled(spoke, spokes) }
    }
  }

  claim if succeeds {
    result.size == fans_of(spokes).size
      and every at, fan in fans_of(spokes) { is_floor(result[at], fan[0].from, spokes) }
  }

  // The forward spokes that the sweep is crossing, from the lowest up.
  var crossed = BlockList<Spoke>.new(), below = List<Side?>()
  fans = fans_of(spokes)
  for at, fan in fans {
    // It has just the lines that span the next junction, in order, and each is apart from the next.
    invariant is_stacked(crossed.items())
      and (at == fans.size or arrives(crossed.items(), fans[at][0].from, spokes))

    // A line that has ended clashes with none that outlasted it.
    invariant every spoke in spokes {
      if spoke.from < spoke.to and (at == fans.size or spoke.to < fans[at][0].from) {
        is_settled(spoke, spokes)
      }
    }

    below.push(pass(edit crossed, fan, proof_only(spokes)))
    proof no_end_between(fans, spokes, at)
  }

  below
}

// Takes the sweep past one junction, and returns what's below it.
fn pass(edit crossed: BlockList<Spoke>, fan: [Spoke], spokes: ProofOnly<List<Spoke>>) -> Side?
    fails Clashing {
  proved require is_in_order(spokes) and are_paired(spokes) and is_fan(fan, spokes)
  proved require is_stacked(crossed.items()) and arrives(crossed.items(), fan[0].from, spokes)
  claim if fails found { found.is_among(spokes) }
  claim if succeeds {
    is_stacked(crossed.items()) and leaves(crossed.items(), fan[0].from, spokes)
  }

  claim if succeeds { is_floor(result, fan[0].from, spokes) }
  claim if succeeds {
    every spoke in spokes {
      if spoke.from < spoke.to and spoke.to == fan[0].from { is_settled(spoke, spokes) }
    }
  }

  junction = fan[0].from
  starting = fan[..fan.count(spoke => spoke.is_forward())]

  spec was = crossed.items()
  spec (start, stop) =
    (count_under(was, junction), count_under(was, junction) + fan.size - starting.size)
  proof fan_is_split(fan, spokes, starting.size)
  proof as_many_end(was, fan, spokes, starting.size)
  proof none_is_repeated(was)
  around = crossed.replace(
    spoke => turn(spoke.from, spoke.to, junction) == :left,
    fan.size - starting.size,
    starting,
  )

  prove crossed.items() == was[..start] + starting + was[stop..]
  var lower = around.before
  for at, spoke in starting {
    invariant lower == if at == 0 { around.before } else { some(starting[at - 1]) }
    invariant at == 0 or start == 0 or was[start - 1].is_apart_from(starting[0])
    invariant every i in 1..at { starting[i - 1].is_apart_from(starting[i]) }

    check_pair(lower, spoke, spokes)
    lower = spoke
  }

  if around.after is some(upper) { check_pair(lower, upper, spokes) }

  proof stays_stacked(was, starting, junction, start, stop)
  proof moves_on(was, starting, spokes, junction, start, stop)
  proof ends_are_settled(was, spokes, junction, start, stop)
  proof finds_floor(was, spokes, junction, start, stop)
  around.before?.side
}

fn check_pair(lower: Spoke?, upper: Spoke, spokes: ProofOnly<List<Spoke>>) fails Clashing {
  proved require if lower is some(other) {
    spokes.has(other) and spokes.has(upper) and other != upper
  }

  claim if succeeds and lower is some(other) { other.is_apart_from(upper) }
  claim if fails found { found.is_among(spokes) }

  other = lower else return
  proof if other.from < other.to and upper.from < upper.to {
    geometry.clash_is_exact(other.from, other.to, upper.from, upper.to)
  }

  kind = clash(other.from, other.to, upper.from, upper.to) else return
  (a, b) = (line_of(other.side), line_of(upper.side))
  fail Clashing { kind, first: min(a, b), second: max(a, b) }
}
