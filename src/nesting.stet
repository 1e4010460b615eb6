// Finds the face of each loop. A loop either bounds a new face, or runs round the outside of a
// connected piece, and then belongs to the face that the piece lies in.

import ./junctions { Side, Spoke, fans_of, is_in_order }
import ./links { Links }

// The outside is 0. Bounded faces are numbered from 1, in the order of their least corners, and
// from south to north where they share that corner.
pub type FaceId = Int

pub const outside: FaceId = 0

pub data Nesting { face_of: List<FaceId>, bounded_count: Size, piece_count: Size }

// `below` is what the sweep found under each junction. Junctions are taken in order, so each loop
// is met at its least corner, and the line below that corner already has its faces.
pub fn nest(spokes: [Spoke], links: Links, below: [Side?]) -> Nesting {
  proved require is_in_order(spokes)
  claim result.face_of.size == spokes.size

  var face_of = List<FaceId?>.filled(spokes.size, none)
  var bounded_count = 0, piece_count = 0, junction = 0
  for fan in fans_of(spokes) {
    // Where a piece begins, every spoke is forward, and the last one's side faces west.
    last = fan[fan.size - 1].side
    if face_of[last] is none {
      around = if below[junction] is some(side) { known(face_of[side]) } else { outside }
      links.walk(last, side => { face_of[side] = around })
      piece_count += 1
    }

    for spoke in fan {
      if face_of[spoke.side] is none {
        bounded_count += 1
        links.walk(spoke.side, side => { face_of[side] = bounded_count })
      }
    }

    junction += 1
  }

  Nesting { face_of: face_of.map(known), bounded_count, piece_count }
}

fn known(face: FaceId?) -> FaceId { face else panic("a side has a face once its line has begun") }
