// Keeps which face each side belongs to, and each face's sides and area.

import big
import ./geometry { cross }
import ./junctions { Side, Spoke }
import ./nesting { FaceId, Nesting }

// The doubled area is the shoelace sum over the sides. Holes run clockwise, so they take their own
// areas off, and the two sides of a loose line cancel. It means nothing for the outside.
pub data Region { sides: Set<Side>, doubled_area: big.Integer }

pub type Regions { pub readonly face_of: List<FaceId>, pub readonly by_face: Map<FaceId, Region> }

pub fn Regions.new(spokes: [Spoke], nesting: Nesting) -> Regions {
  var by_face = Map<FaceId, Region>()
  for face in 0..=nesting.bounded_count {
    by_face[face] = Region { sides: Set(), doubled_area: big.Integer.from_int(0) }
  }

  for spoke in spokes {
    edit region = by_face[nesting.face_of[spoke.side]]
    region.sides.add(spoke.side)
    region.doubled_area =
      region.doubled_area.add(big.Integer.from_i128(cross(spoke.from, spoke.to)))
  }

  Regions { face_of: nesting.face_of, by_face }
}
