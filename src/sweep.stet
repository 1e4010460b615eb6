// Sweeps a drawing from west to east, to find what lies below each junction and to check that its
// segments meet only at their ends. The sweep visits junctions of the same x from south to north,
// as if it leaned a little, so a vertical segment needs no special case.

import ./block_list { BlockList }
import ./geometry { Clash, clash, turn }
import ./junctions { Spoke, Side, fans_of, is_in_order, line_of }

// Two lines that clash, by their numbers, with the earlier first.
pub data Clashing { kind: Clash, first: Int, second: Int }

// Returns, for each junction in order, the upper side of the nearest line that passes below it.
// Segments that clash become neighbors before the sweep passes the first clash, so it's enough to
// test each new pair of neighbors (Shamos and Hoey).
pub fn sides_below(spokes: [Spoke]) -> List<Side?> fails Clashing {
  proved require is_in_order(spokes)

  // The forward spokes that the sweep is crossing, from the lowest up.
  var crossed = BlockList<Spoke>.new(), below = List<Side?>()
  for fan in fans_of(spokes) {
    junction = fan[0].from
    starting = fan[..fan.count(spoke => spoke.is_forward())]
    around = crossed.replace(
      spoke => turn(spoke.from, spoke.to, junction) == :left,
      fan.size - starting.size,
      starting,
    )

    var lower = around.before
    for spoke in starting {
      check_pair(lower, spoke)
      lower = spoke
    }

    if around.after is some(upper) { check_pair(lower, upper) }
    below.push(around.before?.side)
  }

  below
}

fn check_pair(lower: Spoke?, upper: Spoke) fails Clashing {
  other = lower else return
  kind = clash(other.from, other.to, upper.from, upper.to) else return
  (a, b) = (line_of(other.side), line_of(upper.side))
  fail Clashing { kind, first: min(a, b), second: max(a, b) }
}
