// Ties a drawing's links and counts to the lines that it still has.
part of faces

// The lines whose labels haven't been erased.
spec fn remaining(segments: [Segment], line_by_label: Map<Text, Int>) -> [Segment] {
  segments.filter(segment => line_by_label.has(segment.label))
}

spec fn plan_of(
  segments: [Segment],
  line_by_label: Map<Text, Int>,
  links: Links,
  regions: Regions,
  depths: [Int],
) -> Plan {
  Plan {
    segments,
    lines: remaining(segments, line_by_label),
    links,
    face_of: regions.face_of,
    faces: regions.by_face.keys(),
    depths,
  }
}

// At first a face's id serves as its depth.
spec fn first_depths(bounded_count: Size) -> [Int] { range_list(0, bounded_count + 1) }

proof fn first_plan_is_sound(plan: Plan, bounded_count: Size) {
  require are_well_formed(plan.segments),
    plan.segments.size <= junctions.max_lines,
    are_linked(plan.lines, plan.segments, plan.links)
  require plan.lines == plan.segments,
    plan.face_of.size == 2 * plan.segments.size,
    plan.depths == first_depths(bounded_count)
  require every face in plan.faces { 0 <= face <= bounded_count }
  require every side, onward in plan.links.next {
    plan.face_of.get(onward) == plan.face_of.get(side)
  }

  require every face in 1..=bounded_count {
    any side, own in plan.face_of {
      own == face and plan.face_of.get(opposite(side)) is some(other) and 0 <= other < face
    }
  }

  claim plan.is_sound()

  prove every side in 0..plan.face_of.size { plan.links.has(side) } by {
    line_is_linked(plan.lines, plan.segments, plan.links, side / 2)
  }
}

proof fn every_piece_is_counted(segments: [Segment], spokes: [Spoke], fans: [[Spoke]]) {
  require junctions.are_spokes_of(spokes, segments), junctions.are_fans(fans, spokes)
  claim counts.piece_count(segments) <= fans.count(fan => nesting.starts_piece(fan, segments))

  a_fan_for_each_junction(segments, spokes, fans)
  corners = counts.junctions_of(segments).filter(point => counts.begins_piece(segments, point))
  starting = fans.filter(fan => nesting.starts_piece(fan, segments)).map(fan => fan.first()?.from)
  pigeonhole(corners, point => some(point), starting)
}

// A loose line is taken to merge its face with itself, so that one lemma covers both outcomes.
spec fn Erased.as_merge(self) -> Merge {
  match self {
    :merged(merge) => merge
    :loose(face) => Merge { kept: face, absorbed: face }
  }
}

proof fn erasing_keeps_plan(
  before: Drawing,
  line_by_label: Map<Text, Int>,
  halfway: Links,
  links: Links,
  regions: Regions,
  line: Int,
  outcome: Erased,
) {
  spec (kept, absorbed) = (outcome.as_merge().kept, outcome.as_merge().absorbed)
  spec was =
    plan_of(before.segments, before.line_by_label, before.links, before.regions, before.depths)
  spec now = plan_of(
    before.segments,
    line_by_label,
    links,
    regions,
    euler.merged_depths(before.depths, kept, absorbed),
  )

  require 0 <= line < before.segments.size,
    before.regions.has_side(2 * line),
    before.regions.has_side(2 * line + 1)
  require counts.lacks_just(now.lines, was.lines, before.segments[line]),
    now.lines.size == was.lines.size - 1
  require are_linked(now.lines, now.segments, links)
  require halfway.bypasses(before.links, 2 * line), links.bypasses(halfway, 2 * line + 1)

  spec (left, right) = (was.face(2 * line), was.face(2 * line + 1))

  require (kept, absorbed) == (left, right) or (kept, absorbed) == (right, left),
    absorbed == kept or absorbed != outside
  require regions.by_face.size == before.regions.by_face.size - Int(kept != absorbed)
  require every face: FaceId {
    if regions.by_face.has(face) {
      before.regions.by_face.has(face) and (face == kept or face != absorbed)
    }
  }

  require regions.face_of.size == before.regions.face_of.size
  require every side: Int {
    if before.regions.has_side(side) and side / 2 != line {
      regions.face_of[side]
        == if before.regions.face_of[side] == absorbed {
          kept
        } else {
          before.regions.face_of[side]
        }
    }
  }

  claim now.is_sound()
    and counts.join_count(now.lines) == counts.join_count(was.lines) - Int(kept == absorbed)

  prove every side in 0..now.face_of.size {
    if links.has(side) { before.regions.has_side(side) and side / 2 != line }
  } by {
    prove before.links.has(side) and side / 2 != line
    prove was.lines.has(before.segments[side / 2])
    prove before.line_by_label.get(before.segments[side / 2].label) == side / 2
  }

  // Saying that a plan's faces are the Map's keys keeps the search short.
  prove every face in now.faces {
    regions.by_face.has(face) and before.regions.by_face.has(face) and was.faces.has(face)
  }

  euler.erasing_keeps_euler(was, halfway, now, line, kept, absorbed)
}

proof fn links_have_junction(lines: [Segment], segments: [Segment], links: Links, point: Point) {
  require are_linked(lines, segments, links)
  claim links.starts.has(point) == counts.is_junction(lines, point)
}

proof fn all_are_linked(segments: [Segment], spokes: [Spoke], links: Links) {
  require junctions.are_spokes_of(spokes, segments),
    links.is_sound(),
    links.starts.size == spokes.size
  require every spoke in spokes { links.starts[spoke.side] == spoke.from }
  claim are_linked(segments, segments, links)

  prove every side in 0..spokes.size { links.starts[side] == junctions.start_of(segments, side) }
}

proof fn a_fan_for_each_junction(segments: [Segment], spokes: [Spoke], fans: [[Spoke]]) {
  require junctions.are_spokes_of(spokes, segments), junctions.are_fans(fans, spokes)
  claim every point: Point {
    counts.is_junction(segments, point) == any fan in fans { fan[0].from == point }
  }

  claim counts.junctions_of(segments).size == fans.size

  prove every side in 0..spokes.size {
    any fan in fans { fan[0].from == junctions.start_of(segments, side) }
  }

  prove every at, segment in segments {
    segment.from == junctions.start_of(segments, 2 * at)
      and segment.to == junctions.start_of(segments, 2 * at + 1)
  }

  prove every fan in fans { counts.is_junction(segments, fan[0].from) }

  counts.same_size(
    counts.junctions_of(segments),
    fans.map(fan => fan.first()?.from else Point { x: 0, y: 0 }),
  )
}

// The links say rightly whether each end of an erased line is still a junction.
proof fn erasing_keeps_links(
  segments: [Segment],
  line: Int,
  lines: [Segment],
  rest: [Segment],
  before: Links,
  now: Links,
) {
  require are_well_formed(segments),
    0 <= line < segments.size,
    counts.lacks_just(rest, lines, segments[line])
  require are_linked(lines, segments, before), now.is_sound()
  require before.starts.size == 2 * segments.size

  spec halfway = before.starts.with_item_at(2 * line + 1, none)

  require now.starts == halfway.with_item_at(2 * line, none)

  claim are_linked(rest, segments, now)
  claim counts.junctions_of(rest).size
    == counts.junctions_of(lines).size
      - 2
      + Int(halfway.has(segments[line].to))
      + Int(now.starts.has(segments[line].from))

  links_have_junction(rest, segments, now, segments[line].to)
  counts.junctions_after_erasing(rest, lines, segments[line])
}

proof fn line_is_linked(lines: [Segment], segments: [Segment], links: Links, line: Int) {
  require are_linked(lines, segments, links), 0 <= line < segments.size, lines.has(segments[line])
  claim links.is_sound() and links.starts.size == 2 * segments.size
  claim links.starts[2 * line] == segments[line].from
    and links.starts[2 * line + 1] == segments[line].to
}

proof fn order_is_kept(
  segments: [Segment],
  before: Map<Text, Int>,
  now: Map<Text, Int>,
  gone: Str,
) {
  require every label: Text { now.has(label) == (before.has(label) and label != gone) }
  decreases segments.size
  claim remaining(segments, now) == remaining(segments, before).filter(line => line.label != gone)

  if segments.size > 0 {
    order_is_kept(segments[..segments.size - 1], before, now, gone)
  }
}

proof fn one_line_goes(
  segments: [Segment],
  before: Map<Text, Int>,
  now: Map<Text, Int>,
  line: Int,
) {
  require are_well_formed(segments), 0 <= line < segments.size, before.has(segments[line].label)
  require every label: Text {
    now.has(label) == (before.has(label) and label != segments[line].label)
  }

  spec (lines, rest) = (remaining(segments, before), remaining(segments, now))
  claim counts.lacks_just(rest, lines, segments[line]) and rest.size == lines.size - 1
}

// What `nest` claims of spokes holds of the segments as they were given.
proof fn pieces_are_nested(drawing: Drawing, spokes: [Spoke], fans: [[Spoke]], below: [Int?]) {
  spec (segments, face_of) = (drawing.segments, drawing.regions.face_of)

  require junctions.are_spokes_of(spokes, segments),
    junctions.are_fans(fans, spokes),
    below.size == fans.size
  require every segment in segments { drawing.line_by_label.has(segment.label) }
  require every at, fan in fans {
    sweep.is_floor(below[at], fan[0].from, spokes)
      and (not nesting.starts_piece(fan, segments)
        or face_of.get(opposite(fan[0].side))
          == if below[at] is some(side) { face_of.get(side) } else { some(outside) })
  }

  claim every corner in counts.junctions_of(segments) {
    if counts.begins_piece(segments, corner) { drawing.is_nested_at(segments, corner) }
  }

  a_fan_for_each_junction(segments, spokes, fans)
  prove every at, fan in fans {
    if nesting.starts_piece(fan, segments) { drawing.is_nested_at(segments, fan[0].from) }
  } by {
    piece_is_nested(drawing, spokes, fan, below[at])
  }
}

proof fn piece_is_nested(drawing: Drawing, spokes: [Spoke], fan: [Spoke], floor: Int?) {
  spec (segments, face_of) = (drawing.segments, drawing.regions.face_of)

  require junctions.are_spokes_of(spokes, segments), junctions.is_fan(fan, spokes)
  require every segment in segments { drawing.line_by_label.has(segment.label) }
  require nesting.starts_piece(fan, segments), sweep.is_floor(floor, fan[0].from, spokes)
  require face_of.get(opposite(fan[0].side))
    == if floor is some(side) { face_of.get(side) } else { some(outside) }

  claim drawing.is_nested_at(segments, fan[0].from)

  corner = fan[0].from
  prove fan[0].is_of(segments)
  lowest = segments[fan[0].side / 2]
  counts.ends_are_connected(segments)
  spoke_has_faces(drawing, fan[0])
  prove every at, line in segments {
    if line.lesser_end() == corner { not line.is_under(lowest) }
  } by {
    junctions.has_forward_spoke(spokes, segments, at)
    prove fan.has(junctions.forward_spoke(segments, at))
  }

  if floor is some(side) {
    if spokes.first_where(
      spoke => sweep.is_highest_under(spoke, corner, spokes) and spoke.side == side
    ) is some(found) {
      spoke_has_faces(drawing, found)
      highest = segments[side / 2]
      prove every at, line in segments {
        if line.passes_under(corner) { line == highest or line.is_under(highest) }
      } by {
        junctions.has_forward_spoke(spokes, segments, at)
        prove junctions.forward_spoke(segments, at).passes_under(corner)
      }
    }
  } else {
    prove every at, line in segments { not line.passes_under(corner) } by {
      junctions.has_forward_spoke(spokes, segments, at)
      prove not junctions.forward_spoke(segments, at).passes_under(corner)
    }
  }
}

proof fn spoke_has_faces(drawing: Drawing, spoke: Spoke) {
  require spoke.is_of(drawing.segments), spoke.from < spoke.to

  spec line = drawing.segments[spoke.side / 2]

  require drawing.line_by_label.has(line.label)

  claim line.lesser_end() == spoke.from and line.greater_end() == spoke.to
  claim drawing.face_over(line) == drawing.regions.face_of.get(spoke.side)
  claim drawing.face_under(line) == drawing.regions.face_of.get(opposite(spoke.side))
}

proof fn areas_are_enclosed(drawing: Drawing, spokes: [Spoke]) {
  spec (segments, face_of) = (drawing.segments, drawing.regions.face_of)

  require junctions.are_spokes_of(spokes, segments)
  require every segment in segments { drawing.line_by_label.has(segment.label) }

  claim every face: FaceId {
    spokes.sum(spoke => share_of(spoke, face_of, face))
      == segments.sum(line => drawing.swept_by(line, face))
  }

  prove every at, line in segments { drawing.line_by_label.get(line.label) == at }
  prove every face: FaceId {
    spokes.sum(spoke => share_of(spoke, face_of, face))
      == segments.sum(line => drawing.swept_by(line, face))
  } by {
    junctions.sum_by_lines(
      spokes,
      segments,
      spoke => share_of(spoke, face_of, face),
      line => drawing.swept_by(line, face),
    )
  }
}
