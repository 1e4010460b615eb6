// Keeps which face each side belongs to, and each face's sides and area.

import big
import ./geometry { cross }
import ./junctions { Side, Spoke, opposite }
import ./nesting { FaceId, Nesting, outside }

// The doubled area is the shoelace sum over the sides. Holes run clockwise, so they take their own
// areas off, and the two sides of a loose line cancel. It means nothing for the outside.
pub data Region { sides: Set<Side>, doubled_area: big.Integer }

pub type Regions { pub readonly face_of: List<FaceId>, pub readonly by_face: Map<FaceId, Region> }
  claim @by_face.has(outside)
  claim every face, region in @by_face {
    every side in region.sides { 0 <= side < @face_of.size and @face_of[side] == face }
  }

// Whether the side is in a face that's still there.
pub spec fn Regions.has_side(self, side: Side) -> Bool {
  0 <= side < @face_of.size
    and @by_face.get(@face_of[side]) is some(region)
    and region.sides.has(side)
}

pub spec fn Regions.doubled_area(self, face: FaceId) -> Int {
  if @by_face.get(face) is some(region) { region.doubled_area.value() } else { 0 }
}

// What a spoke adds to a face's doubled area.
pub spec fn share_of(spoke: Spoke, face_of: [FaceId], face: FaceId) -> Int {
  if face_of.get(spoke.side) == face {
    spoke.from.x * spoke.to.y - spoke.from.y * spoke.to.x
  } else {
    0
  }
}

pub fn Regions.new(spokes: [Spoke], nesting: Nesting) -> Regions {
  claim every face in 0..=nesting.bounded_count {
    result.doubled_area(face) == spokes.sum(spoke => share_of(spoke, nesting.face_of, face))
  }

  claim result.face_of == nesting.face_of
  claim every face: FaceId {
    result.by_face.has(face) == (0 <= face <= nesting.bounded_count)
  }

  claim every side in 0..nesting.face_of.size { result.has_side(side) }

  var by_face = Map<FaceId, Region>()
  for face in 0..=nesting.bounded_count {
    by_face[face] = Region { sides: Set(), doubled_area: big.Integer.from_int(0) }
  }

  for side, face in nesting.face_of {
    // The sides so far are in their faces.
    invariant every earlier in 0..side {
      by_face.get(nesting.face_of[earlier]) is some(region) and region.sides.has(earlier)
    }

    by_face[face].sides.add(side)
  }

  for at, spoke in spokes {
    // Adding up the areas leaves them there.
    invariant every side, face in nesting.face_of {
      by_face.get(face) is some(region) and region.sides.has(side)
    }

    invariant every face, region in by_face {
      region.doubled_area.value()
        == spokes[..at].sum(earlier => share_of(earlier, nesting.face_of, face))
    }

    edit region = by_face[nesting.face_of[spoke.side]]
    region.doubled_area =
      region.doubled_area.add(big.Integer.from_i128(cross(spoke.from, spoke.to)))
  }

  Regions { face_of: nesting.face_of, by_face }
}

// The face across the line from a side.
pub fn Regions.face_beyond(self, side: Side) -> FaceId { @face_of[opposite(side)] }

// Which of two faces keeps its id when they merge: the outside, or else the larger, or else the
// lower id. A side that changes face thus at least doubles its area, or reaches the outside for
// good, so it changes face at most 129 times.
pub fn Regions.survivor(self, a: FaceId, b: FaceId) -> FaceId {
  if a == outside or b == outside { return outside }
  order = @by_face[a].doubled_area.compare(@by_face[b].doubled_area)
  if order > 0 { a } else if order < 0 { b } else { min(a, b) }
}

pub fn Regions.merge(edit self, kept: FaceId, absorbed: FaceId) {
  require absorbed != kept, absorbed != outside
  claim every side: Side {
    if (old self).has_side(side) {
      @has_side(side)
        and @face_of[side] == if old @face_of[side] == absorbed { kept } else { old @face_of[side] }
    }
  }

  claim every side: Side {
    if @has_side(side) { (old self).has_side(side) }
  }

  claim @face_of.size == old @face_of.size and @by_face.size == old @by_face.size - 1
  claim every face: FaceId {
    @by_face.has(face) == ((old @by_face).has(face) and face != absorbed)
  }

  claim @doubled_area(kept) == (old self).doubled_area(kept) + (old self).doubled_area(absorbed)
  claim every face: FaceId {
    face == kept or face == absorbed or @doubled_area(face) == (old self).doubled_area(face)
  }

  var region = @by_face.swap_remove(absorbed) else panic("the absorbed face is there")
  for side in region.sides { @face_of[side] = kept }
  edit merged = @by_face[kept]

  // The larger face may have far fewer sides, and it's cheaper to add the few to the many.
  if merged.sides.size < region.sides.size { swap(edit merged.sides, edit region.sides) }
  merged.sides.add_all(region.sides)
  merged.doubled_area = merged.doubled_area.add(region.doubled_area)
}

// Takes a side out of its face. Its entry in `face_of` is never read again.
pub fn Regions.remove(edit self, side: Side) {
  claim @face_of == old @face_of and @by_face.size == old @by_face.size
  claim not @has_side(side)
  claim every other: Side {
    other == side or @has_side(other) == (old self).has_side(other)
  }

  claim every face: FaceId {
    @by_face.has(face) == (old @by_face).has(face)
      and @doubled_area(face) == (old self).doubled_area(face)
  }

  _ = @by_face[@face_of[side]].sides.swap_remove(side)
}
