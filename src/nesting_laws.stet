// The terms in which the walk over the loops is proved.
part of nesting

pub spec fn starts_piece(fan: [Spoke], segments: [Segment]) -> Bool {
  fan.size > 0 and begins_piece(segments, fan[0].from)
}

// The least junction of the piece that a side is in.
spec fn piece_of(segments: [Segment], side: Side) -> Point {
  least_connected(segments, start_of(segments, side))
}

// Whether each side leads to one of its own, in the same piece.
spec fn are_loops(links: Links, segments: [Segment]) -> Bool {
  links.previous.size == links.next.size and every side, onward in links.next {
    0 <= onward < links.next.size
      and links.previous[onward] == side
      and piece_of(segments, onward) == piece_of(segments, side)
  }
}

spec fn is_by_loops(face_of: [FaceId?], links: Links) -> Bool {
  every side, onward in links.next { face_of.get(onward) == face_of.get(side) }
}

// Whether the faces so far go up to `count`, and each shares a line with an earlier one.
spec fn are_numbered(face_of: [FaceId?], count: Int) -> Bool {
  (every face in face_of {
    if face is some(id) { 0 <= id <= count }
  }) and every face in 1..=count { borders_earlier(face_of, face) }
}

spec fn borders_earlier(face_of: [FaceId?], face: FaceId) -> Bool {
  any side, own in face_of {
    own == face and face_of.get(opposite(side)) is some(some(other)) and other < face
  }
}

// Whether the face under a fan's lowest line is the one over the floor.
spec fn is_placed(fan: [Spoke], floor: Side?, face_of: [FaceId?]) -> Bool {
  fan.size > 0
    and face_of.get(opposite(fan[0].side)) is some(some(face))
    and if floor is some(side) { face_of.get(side) == some(some(face)) } else { face == outside }
}

proof fn loops_stay_in_pieces(spokes: [Spoke], links: Links, segments: [Segment]) {
  require are_spokes_of(spokes, segments), links.is_sound(), links.starts.size == spokes.size
  require every spoke in spokes { links.starts[spoke.side] == spoke.from }
  claim are_loops(links, segments)

  counts.ends_are_connected(segments)
  prove every side in 0..spokes.size { links.starts[side] == start_of(segments, side) }
  prove every side, onward in links.next {
    0 <= onward < links.next.size
      and links.previous[onward] == side
      and piece_of(segments, onward) == piece_of(segments, side)
  } by {
    leads_on(links, side)
  }
}

proof fn one_more_face(before: [FaceId?], now: [FaceId?], face: FaceId, start: Side) {
  require face >= 1, are_numbered(before, face - 1), now.size == before.size
  require every side, was in before { now[side] == was or (was is none and now[side] == face) }
  require 0 <= start < now.size, now[start] == face, before.get(opposite(start)) is some(some(_))
  claim are_numbered(now, face)
}
