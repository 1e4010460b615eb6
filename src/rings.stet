// Turns the loops of a face into simple polygons.

import ./geometry { Point, Segment, turn }
import ./junctions { Side, left_side, line_of }
import ./links { Links }

// A polygon that visits no corner twice, and begins at its least one. The line labels[i] runs from
// corners[i] to the next corner, or back to the first.
pub data Ring { corners: List<Point>, labels: List<Text> }

// The turn at a ring's least corner is never straight, and gives the direction of the whole ring.
pub fn is_counterclockwise(ring: Ring) -> Bool {
  turn(ring.corners[ring.corners.size - 1], ring.corners[0], ring.corners[1]) == :left
}

// Returns the rings that a face's sides make, in the order of their corners. The face is on the
// left of each.
pub fn rings_of(sides: [Side], links: Links, segments: [Segment]) -> List<Ring> {
  claim result.sorted((a, b) => a.corners < b.corners)

  var rings = List<Ring>(), unwalked = Set.of(sides)
  for start in sides {
    if not unwalked.has(start) { continue }
    var walked = List<Side>()
    links.walk(start, side => {
      _ = unwalked.swap_remove(side)
      walked.push(side)
    })

    rings.append(split(walked, segments))
  }

  rings.sort_with((a, b) => a.corners < b.corners)
  rings
}

// A loop comes back to a junction after it has gone along a loose line, or round a hole that
// touches the rest at a corner. Each such detour is cut off as it closes.
fn split(walked: [Side], segments: [Segment]) -> List<Ring> {
  var rings = List<Ring>(), path = List<Side>(), position_of = Map<Point, Int>()
  for side in walked {
    (from, to) = ends(side, segments)
    position_of[from] = path.size
    path.push(side)
    position = position_of.get(to) else continue
    detour = path.split_off(position)
    for each in detour { _ = position_of.swap_remove(ends(each, segments).0) }

    // A detour of two sides goes along a loose line and back.
    if detour.size > 2 { rings.push(ring_along(detour, segments)) }
  }

  rings
}

fn ring_along(take sides: List<Side>, segments: [Segment]) -> Ring {
  least = sides.find_min_by(side => ends(side, segments).0) else panic("a ring has sides")
  sides.rotate_left(least)
  Ring {
    corners: sides.map(side => ends(side, segments).0),
    labels: sides.map(side => segments[line_of(side)].label),
  }
}

fn ends(side: Side, segments: [Segment]) -> (Point, Point) {
  line = line_of(side)
  (from, to) = (segments[line].from, segments[line].to)
  if side == left_side(line) { (from, to) } else { (to, from) }
}
