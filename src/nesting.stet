// Finds the face of each loop. A loop either bounds a new face, or runs round the outside of a
// connected piece, and then belongs to the face that the piece lies in.
part nesting_laws

import ./counts { begins_piece, least_connected }
import ./geometry { Point, Segment }
import ./junctions { Side, Spoke, are_spokes_of, fans_of, is_in_order, opposite, start_of }
import ./links { Links, leads_on }

// The outside is 0. Bounded faces are numbered from 1, in the order of their least corners, and
// from south to north where they share that corner.
pub type FaceId = Int

pub const outside: FaceId = 0

pub data Nesting { face_of: List<FaceId>, bounded_count: Size, piece_count: Size }

// `below` is what the sweep found under each junction. Junctions are taken in order, so each loop
// is met at its least corner, and the line below that corner already has its faces.
pub fn nest(
  spokes: [Spoke],
  links: Links,
  below: [Side?],
  segments: ProofOnly<List<Segment>>,
) -> Nesting {
  proved require is_in_order(spokes) and are_spokes_of(spokes, segments)
  proved require links.is_sound() and links.starts.size == spokes.size
  proved require every spoke in spokes { links.starts[spoke.side] == spoke.from }
  proved require every fan in fans_of(spokes) { links.goes_round(fan) }
  claim result.face_of.size == spokes.size

  // A loop has one face all the way round.
  claim every side, onward in links.next { result.face_of.get(onward) == result.face_of[side] }

  // Each bounded face shares a line with an earlier one.
  claim every face in 1..=result.bounded_count {
    any side, own in result.face_of {
      own == face and result.face_of.get(opposite(side)) is some(other) and 0 <= other < face
    }
  }

  // Every piece is counted, and is put in the face over the line that's below it.
  claim result.piece_count >= fans_of(spokes).count(fan => starts_piece(fan, segments))
  claim every at, fan in fans_of(spokes) {
    if starts_piece(fan, segments) {
      below.get(at) is some(floor)
        and result.face_of.get(opposite(fan[0].side))
          == if floor is some(side) { result.face_of.get(side) } else { some(outside) }
    }
  }

  var face_of = List<FaceId?>.filled(spokes.size, none)
  var bounded_count = 0, piece_count = 0
  fans = fans_of(spokes)
  proof loops_stay_in_pieces(spokes, links, segments)
  for junction, fan in fans {
    invariant face_of.size == spokes.size and is_by_loops(face_of, links) and bounded_count >= 0
    invariant are_numbered(face_of, bounded_count)
    invariant junction == fans.size or every side, face in face_of {
      if face is not none { piece_of(segments, side) < fans[junction][0].from }
    }

    invariant piece_count >= fans[..junction].count(earlier => starts_piece(earlier, segments))
    invariant every i in 0..junction {
      if starts_piece(fans[i], segments) {
        below.get(i) is some(floor) and is_placed(fans[i], floor, face_of)
      }
    }

    spec was = face_of
    prove every spoke in fan {
      spoke.is_of(segments) and piece_of(segments, spoke.side) <= fan[0].from
    }

    // Where a piece begins, every spoke is forward, and the last one's side faces west.
    last = fan[fan.size - 1].side
    if face_of[last] is none {
      around = if below[junction] is some(side) { known(face_of[side]) } else { outside }
      give_face(edit face_of, links, last, around, segments)
      piece_count += 1
    }

    prove links.next.get(opposite(fan[0].side)) == last
    prove if starts_piece(fan, segments) {
      was[last] is none and below.get(junction) is some(floor) and is_placed(fan, floor, face_of)
    }

    spec placed = face_of
    for at, spoke in fan {
      invariant face_of.size == spokes.size and is_by_loops(face_of, links) and bounded_count >= 0
      invariant are_numbered(face_of, bounded_count)
      invariant every side, face in face_of {
        if face is not none { piece_of(segments, side) <= fan[0].from }
      }

      invariant every side, face in placed { face is none or face_of[side] == face }
      invariant face_of[last] is not none and (at == 0 or face_of[fan[at - 1].side] is not none)

      if face_of[spoke.side] is none {
        prove links.next.get(opposite(spoke.side))
          == fan[if at == 0 { fan.size - 1 } else { at - 1 }].side
        spec before = face_of
        bounded_count += 1
        give_face(edit face_of, links, spoke.side, bounded_count, segments)
        proof one_more_face(before, face_of, bounded_count, spoke.side)
      }
    }
  }

  Nesting { face_of: face_of.map(known), bounded_count, piece_count }
}

// Gives a face to each side of a loop that has none yet.
fn give_face(
  edit face_of: List<FaceId?>,
  links: Links,
  start: Side,
  face: FaceId,
  segments: ProofOnly<List<Segment>>,
) {
  proved require are_loops(links, segments)
    and face_of.size == links.next.size
    and is_by_loops(face_of, links)
  proved require 0 <= start < face_of.size and face_of[start] is none
  claim face_of.size == old face_of.size and is_by_loops(face_of, links) and face_of[start] == face
  claim every side, was in old face_of {
    face_of[side] == was
      or (was is none
        and face_of[side] == face
        and piece_of(segments, side) == piece_of(segments, start))
  }

  links.walk(start, side => {
    invariant side == start
      or (face_of[start] == face and face_of.get(links.previous[side]) == some(some(face)))

    invariant every each, onward in links.next {
      face_of[onward] == face_of[each]
        or (onward == side and face_of[each] == face)
        or (onward == start and face_of[start] == face)
    }

    face_of[side] = face
  })
}

fn known(face: FaceId?) -> FaceId { face else panic("a side has a face once its line has begun") }
