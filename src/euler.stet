// Proves one half of Euler's formula: each bounded face takes a line that joins no pieces. It needs
// no geometry, only that a face goes all the way round its loops, and that one can get from any
// face to the outside by crossing lines. None of this is built.

import ./counts { are_connected, join_count, least_connected }
import ./geometry { Point, Segment }
import ./junctions { Side, end_of, max_lines, opposite, start_of }
import ./links { Links, leads_on }
import ./nesting { FaceId, outside }

// A drawing as these proofs see it.
pub spec data Plan {
  segments: List<Segment>,
  lines: List<Segment>,  // These are the segments that haven't been erased.
  links: Links,
  face_of: List<FaceId>,
  faces: List<FaceId>,
  // A number for each face that falls on the way to the outside.
  depths: List<Int>,
}

// Whether the links have both sides of each of the lines, and no others.
pub spec fn are_linked(lines: [Segment], segments: [Segment], links: Links) -> Bool {
  opaque

  links.is_sound()
    and links.starts.size == 2 * segments.size
    and (every line in lines { segments.has(line) })
    and every at, segment in segments {
      if lines.has(segment) {
        links.starts[2 * at] == segment.from and links.starts[2 * at + 1] == segment.to
      } else {
        links.starts[2 * at] is none and links.starts[2 * at + 1] is none
      }
    }
}

pub spec fn Plan.is_sound(self) -> Bool {
  @segments.size <= max_lines
    and @segments.all_distinct(segment => segment)
    and @face_of.size == 2 * @segments.size
    and are_linked(@lines, @segments, @links)
    and @loops_keep_faces()
    and @all_lead_out()
}

pub spec fn Plan.loops_keep_faces(self) -> Bool {
  opaque

  every side, onward in @links.next {
    if @links.has(side) { @face(onward) == @face(side) }
  }
}

pub spec fn Plan.all_lead_out(self) -> Bool {
  opaque

  (every depth in @depths { 0 <= depth < @depths.size }) and every face in @faces {
    0 <= face < @depths.size and (face == outside or @has_door(face))
  }
}

pub spec fn Plan.face(self, side: Side) -> FaceId { @face_of.get(side) else outside }

pub spec fn Plan.depth(self, face: FaceId) -> Int { @depths.get(face) else 0 }

// A door is a side with a shallower face beyond it.
pub spec fn Plan.is_door(self, side: Side) -> Bool {
  @links.has(side)
    and side <= Int.max_value()
    and @depth(@face(opposite(side))) < @depth(@face(side))
}

pub spec fn Plan.has_door(self, face: FaceId) -> Bool {
  any side in 0..@face_of.size { @face(side) == face and @is_door(side) }
}

spec fn Plan.line(self, side: Side) -> Segment {
  @segments.get(side / 2)
    else Segment { label: "", from: Point { x: 0, y: 0 }, to: Point { x: 0, y: 0 } }
}

// Whether the side's ends are in different pieces of `walls`.
spec fn Plan.spans(self, walls: [Segment], side: Side) -> Bool {
  not are_connected(walls, start_of(@segments, side), end_of(@segments, side))
}

proof fn side_is_linked(plan: Plan, side: Side) {
  require plan.is_sound(), plan.links.has(side)
  claim 0 <= side < plan.face_of.size
    and side < plan.links.next.size
    and plan.lines.has(plan.line(side))
  claim plan.links.has(plan.links.next[side]) and plan.links.previous[plan.links.next[side]] == side
  claim start_of(plan.segments, plan.links.next[side]) == end_of(plan.segments, side)
  claim plan.face(plan.links.next[side]) == plan.face(side)
}

proof fn starts_are_right(plan: Plan, side: Side) {
  require are_linked(plan.lines, plan.segments, plan.links), plan.links.has(side)
  claim plan.links.is_sound() and plan.links.starts.size == 2 * plan.segments.size
  claim plan.lines.has(plan.line(side)) and plan.links.starts[side] == start_of(plan.segments, side)
  claim plan.links.starts.get(opposite(side)) == some(some(end_of(plan.segments, side)))
}

// A face's sides leave each piece of `walls` as often as they arrive at it. So if one of them spans
// two pieces, another does too.
proof fn comes_back(plan: Plan, walls: [Segment], side: Side) {
  require plan.is_sound(), plan.links.has(side), plan.spans(walls, side)
  claim any other in 0..plan.face_of.size {
    other != side
      and plan.links.has(other)
      and plan.face(other) == plan.face(side)
      and plan.spans(walls, other)
  }

  piece = least_connected(walls, end_of(plan.segments, side))
  arriving = range_list(0, plan.face_of.size).filter(each => {
    plan.links.has(each)
      and plan.face(each) == plan.face(side)
      and least_connected(walls, end_of(plan.segments, each)) == piece
  })

  side_is_linked(plan, side)
  prove every each in arriving {
    plan.links.next.get(each) is some(onward)
      and plan.links.has(onward)
      and onward < plan.face_of.size
      and plan.links.previous.get(onward) == each
      and plan.face(onward) == plan.face(side)
      and least_connected(walls, start_of(plan.segments, onward)) == piece
  } by {
    side_is_linked(plan, each)
  }

  if arriving.first_where(each => not arriving.has(plan.links.next.get(each) else 0))
      is some(each) {
    other = plan.links.next[each]
    prove 0 <= other < plan.face_of.size and range_list(0, plan.face_of.size)[other] == other
    prove least_connected(walls, end_of(plan.segments, other)) != piece
  } else {
    // Every arrival would follow another, but `side` comes from elsewhere.
    prove arriving.all_distinct(each => each)
    pigeonhole(arriving, each => plan.links.next.get(each) else 0, arriving)
    prove false  // So this case can't arise.
  }
}

// A line between two faces joins no pieces.
pub proof fn is_no_bridge(plan: Plan, rest: [Segment], line: Int) {
  require plan.is_sound(),
    0 <= line < plan.segments.size,
    counts.lacks_just(rest, plan.lines, plan.segments[line])
  require plan.face(2 * line) != plan.face(2 * line + 1)
  claim are_connected(rest, plan.segments[line].from, plan.segments[line].to)

  counts.ends_are_connected(rest)
  prove every side in 0..plan.face_of.size {
    if plan.links.has(side) and side / 2 != line { not plan.spans(rest, side) }
  }

  if plan.spans(rest, 2 * line) { comes_back(plan, rest, 2 * line) }
}

// Whether these are doors of different faces.
spec fn Plan.are_doors(self, doors: [Side]) -> Bool {
  (every door in doors { @is_door(door) }) and doors.all_distinct(door => @face(door))
}

spec fn Plan.walls(self, doors: [Side]) -> [Segment] {
  @lines.filter(line => not doors.any(door => @line(door) == line))
}

// The walls connect the ends of each door. If they didn't, its face would come back through the
// door of a deeper face, and that through a deeper one still.
proof fn walls_go_round(plan: Plan, doors: [Side], door: Side) {
  require plan.is_sound(), plan.are_doors(doors), doors.has(door)
  decreases plan.depths.size - plan.depth(plan.face(door))
  claim not plan.spans(plan.walls(doors), door)

  walls = plan.walls(doors)
  if plan.spans(walls, door) {
    comes_back(plan, walls, door)
    counts.ends_are_connected(walls)
    prove every other in 0..plan.face_of.size {
      if other != door and plan.links.has(other) and plan.face(other) == plan.face(door) {
        not plan.spans(walls, other)
      }
    } by {
      side_is_linked(plan, other)
      if doors.first_where(each => plan.line(each) == plan.line(other)) is some(deeper) {
        // A face has only one door, so this one is seen from the far side.
        prove deeper == opposite(other)
        walls_go_round(plan, doors, deeper)
      }
    }
  }
}

proof fn doors_join_nothing(plan: Plan, doors: [Side]) {
  require plan.is_sound(), plan.are_doors(doors)
  claim join_count(plan.lines) <= plan.lines.size - doors.size

  walls = plan.walls(doors)
  counts.ends_are_connected(walls)
  counts.ends_are_connected(plan.lines)
  prove every door in doors {
    0 <= door < plan.face_of.size
      and plan.lines.has(plan.line(door))
      and are_connected(walls, plan.line(door).from, plan.line(door).to)
  } by {
    side_is_linked(plan, door)
    walls_go_round(plan, doors, door)
  }

  counts.same_pieces(plan.lines, walls)
  counts.a_line_joins_once(walls)

  // No line is the door of both its faces.
  prove every a in doors {
    every b in doors {
      if plan.line(a) == plan.line(b) { a == b }
    }
  }

  pigeonhole(
    doors,
    door => plan.line(door),
    plan.lines.filter(line => doors.any(door => plan.line(door) == line)),
  )
}

spec fn Plan.door_of(self, face: FaceId) -> Side {
  opaque

  claim if @has_door(face) { @face(result) == face and @is_door(result) }

  (range_list(0, @face_of.size).find_where(side => @face(side) == face and @is_door(side)) else 0)
}

pub proof fn each_face_takes_a_line(plan: Plan) {
  require plan.is_sound(), plan.faces.all_distinct(face => face)
  claim join_count(plan.lines) <= plan.lines.size - (plan.faces.size - 1)

  bounded = plan.faces.filter(face => face != outside)
  prove bounded.size >= plan.faces.size - 1

  doors_join_nothing(plan, bounded.map(face => plan.door_of(face)))
}

// Euler's formula, with the true counts of junctions and pieces.
pub spec fn Plan.obeys_euler(self) -> Bool {
  @faces.all_distinct(face => face) and join_count(@lines) == @lines.size - (@faces.size - 1)
}

// Whether this is `before` without a line, whose two faces are now `kept`. They're the same if the
// line was loose.
pub spec fn Plan.follows(self, before: Plan, line: Int, kept: FaceId, absorbed: FaceId) -> Bool {
  (left, right) = (before.face(2 * line), before.face(2 * line + 1))
  @segments == before.segments
    and 0 <= line < @segments.size
    and counts.lacks_just(@lines, before.lines, @segments[line])
    and @lines.size == before.lines.size - 1
    and are_linked(@lines, @segments, @links)
    and ((kept, absorbed) == (left, right) or (kept, absorbed) == (right, left))
    and before.faces.has(kept)
    and before.faces.has(absorbed)
    and (absorbed == kept or absorbed != outside)
    and @faces.all_distinct(face => face)
    and @faces.size == before.faces.size - Int(kept != absorbed)
    and (every face in @faces {
      before.faces.has(face) and (face == kept or face != absorbed)
    })
    and @face_of.size == before.face_of.size
    and (every side in 0..@face_of.size {
      if @links.has(side) {
        @face(side) == if before.face(side) == absorbed { kept } else { before.face(side) }
      }
    })
    and @depths == merged_depths(before.depths, kept, absorbed)
}

// A merged face is as shallow as either was.
pub spec fn merged_depths(depths: [Int], kept: FaceId, absorbed: FaceId) -> [Int] {
  if depths.get(kept) is some(own) and depths.get(absorbed) is some(other) and other < own {
    depths.with_item_at(kept, other)
  } else {
    depths
  }
}

pub proof fn erasing_keeps_euler(
  before: Plan,
  halfway: Links,
  now: Plan,
  line: Int,
  kept: FaceId,
  absorbed: FaceId,
) {
  require before.is_sound(), before.obeys_euler(), now.follows(before, line, kept, absorbed)
  require halfway.bypasses(before.links, 2 * line), now.links.bypasses(halfway, 2 * line + 1)
  claim now.is_sound() and now.obeys_euler()

  erasing_keeps_loops(before, halfway, now, line, kept, absorbed)
  erasing_keeps_doors(before, now, line, kept, absorbed)
  counts.joins_after_erasing(now.lines, before.lines, before.segments[line])
  if kept == absorbed {
    // The same faces have one line fewer to take, so this one must have joined two pieces.
    each_face_takes_a_line(now)
  } else {
    is_no_bridge(before, now.lines, line)
  }
}

proof fn erasing_keeps_loops(
  before: Plan,
  halfway: Links,
  now: Plan,
  line: Int,
  kept: FaceId,
  absorbed: FaceId,
) {
  require before.is_sound(), now.follows(before, line, kept, absorbed)
  require halfway.bypasses(before.links, 2 * line), now.links.bypasses(halfway, 2 * line + 1)
  claim now.loops_keep_faces()

  prove every side, onward in now.links.next {
    if now.links.has(side) { now.face(onward) == now.face(side) }
  } by {
    starts_are_right(now, side)
    leads_on(now.links, side)  // The onward side is one that remains.
  }
}

proof fn erasing_keeps_doors(before: Plan, now: Plan, line: Int, kept: FaceId, absorbed: FaceId) {
  require before.is_sound(), now.follows(before, line, kept, absorbed)
  require every side: Side {
    now.links.has(side) == (before.links.has(side) and side / 2 != line)
  }

  claim now.all_lead_out()

  prove every face in now.faces {
    if face != outside { now.has_door(face) }
  } by {
    shallower = if face == kept and before.depth(absorbed) < before.depth(kept) {
      absorbed
    } else {
      face
    }

    prove before.has_door(shallower)
    door = before.door_of(shallower)
    starts_are_right(before, door)
    prove door / 2 != line
    prove now.links.has(door) and now.links.has(opposite(door))
    prove now.face(door) == face and now.is_door(door)
  }
}
