// Ties the steps of clearing slivers to a drawing's lines and faces.
part of faces

// Whether a line is between the face and another.
spec fn Drawing.is_border(self, face: FaceId, label: Str) -> Bool {
  @beyond(face, label) is some(other) and other != face
}

// Whether a line is longer than its rival, or else as long with ends that are no greater. Only
// where the two lie counts, and not their order, directions or labels.
spec fn outranks(line: Segment, rival: Segment) -> Bool {
  lead = line.squared_length() - rival.squared_length()
  lead > 0
    or (lead == 0 and line.lesser_end() < rival.lesser_end())
    or (lead == 0
      and line.lesser_end() == rival.lesser_end()
      and line.greater_end() <= rival.greater_end())
}

spec fn Drawing.is_longest_of(self, face: FaceId, line: Int) -> Bool {
  require 0 <= line < @segments.size

  @is_border(face, @segments[line].label) and every rival in @segments {
    if @is_border(face, rival.label) { outranks(@segments[line], rival) }
  }
}

proof fn side_is_beside(drawing: Drawing, face: FaceId, side: Side) {
  require drawing.regions.by_face.get(face) is some(region) and region.sides.has(side)
  claim 0 <= side < 2 * drawing.segments.size and drawing.regions.face_of.get(side) == face
  claim drawing.regions.face_of.get(opposite(side)) is some(other)
    and drawing.beyond(face, drawing.segments[side / 2].label) == other
}

proof fn line_has_side(drawing: Drawing, face: FaceId, line: Int) {
  require 0 <= line < drawing.segments.size
  claim if drawing.beyond(face, drawing.segments[line].label) is some(other) {
    drawing.regions.by_face.get(face) is some(region)
      and ((region.sides.has(2 * line) and drawing.regions.face_of.get(2 * line + 1) == other)
        or (region.sides.has(2 * line + 1) and drawing.regions.face_of.get(2 * line) == other))
  }
}

// Whether the queue is in order, holds only areas under the limit, and has each sliver but the one
// in hand with the area that it has now.
spec fn Drawing.is_queued(self, queue: [Sliver], limit: Area, in_hand: FaceId) -> Bool {
  is_heap(queue, goes_first)
    and (every each in queue { each.area.doubled.value() < limit.doubled.value() })
    and every face: FaceId {
      if @is_sliver(face, limit) and face != in_hand {
        any each in queue {
          each.face == face and each.area.doubled.value() == @doubled_area(face)
        }
      }
    }
}

proof fn slivers_can_be_ordered(slivers: [Sliver]) {
  claim is_strict_weak_order(slivers, goes_first)
}

// Whether a face is the smallest sliver, or has the lowest id among equals.
spec fn Drawing.is_first_sliver(self, face: FaceId, limit: Area) -> Bool {
  @is_sliver(face, limit) and every rival: FaceId {
    if @is_sliver(rival, limit) {
      lead = @doubled_area(rival) - @doubled_area(face)
      lead > 0 or (lead == 0 and face <= rival)
    }
  }
}

// Whether the faces are those of an earlier drawing, with two of them merged.
spec fn Drawing.is_merger_of(self, before: Drawing, a: FaceId, b: FaceId) -> Bool {
  lead = before.doubled_area(a) - before.doubled_area(b)
  keeps_a = a == outside or (b != outside and (lead > 0 or (lead == 0 and a < b)))
  (kept, absorbed) = if keeps_a { (a, b) } else { (b, a) }
  every face: FaceId {
    @has_face(face) == (before.has_face(face) and face != absorbed)
      and if @has_face(face) and face != outside {
        @doubled_area(face)
          == before.doubled_area(face)
            + if face == kept { before.doubled_area(absorbed) } else { 0 }
      } else {
        true
      }
  }
}

proof fn nothing_is_erased(drawing: Drawing) {
  claim drawing.is_left_by(drawing, [])

  // These steps keep the search short.
  prove every face: FaceId {
    drawing.area_ending_in(face, []) == drawing.bounded_area(face)
  } by {
    each_is_itself(drawing, drawing.regions.by_face.keys(), face)
  }
}

proof fn each_is_itself(drawing: Drawing, ids: [FaceId], face: FaceId) {
  require ids.all_distinct(id => id)
  decreases ids.size
  claim drawing.area_among(ids, face, [])
    == if ids.has(face) { drawing.bounded_area(face) } else { 0 }

  if ids.size > 0 { each_is_itself(drawing, ids[..ids.size - 1], face) }
}

proof fn one_more_erasure(
  start: Drawing,
  before: Drawing,
  after: Drawing,
  erased: [ErasedLine],
  line: ErasedLine,
) {
  require before.is_left_by(start, erased)
  require before.sides(line.label) is some(sides) and line.outcome.fits(sides)
  require after.sides(line.label) is none
  require after.lines() == before.lines().filter(each => each.label != line.label)
  require every other: Text {
    other == line.label or after.sides(other) == line.outcome.sides_after(before.sides(other))
  }

  require every face: FaceId {
    after.has_face(face) == (before.has_face(face) and line.outcome.face_after(face) == face)
  }

  require every face: FaceId {
    if after.has_face(face) and face != outside {
      after.doubled_area(face) == before.doubled_area(face) + line.outcome.area_gained(before, face)
    }
  }

  claim after.is_left_by(start, erased + [line])

  prove every face: FaceId {
    fate(erased + [line], face) == line.outcome.face_after(fate(erased, face))
  }

  prove every label: Text {
    has_label(erased + [line], label) == (has_label(erased, label) or label == line.label)
  }

  one_more_name(start.lines(), erased, line)
  prove every face: FaceId {
    face == outside or after.doubled_area(face) == start.area_ending_in(face, erased + [line])
  } by {
    one_more_merge(start, start.regions.by_face.keys(), face, erased, line)
  }
}

proof fn one_more_name(lines: [Segment], erased: [ErasedLine], line: ErasedLine) {
  decreases lines.size
  claim lines.filter(each => not has_label(erased + [line], each.label))
    == lines
      .filter(each => not has_label(erased, each.label))
      .filter(each => each.label != line.label)

  if lines.size > 0 { one_more_name(lines[..lines.size - 1], erased, line) }
}

proof fn one_more_merge(
  start: Drawing,
  ids: [FaceId],
  face: FaceId,
  erased: [ErasedLine],
  line: ErasedLine,
) {
  require if line.outcome is :merged(merge) { merge.kept != merge.absorbed }
  decreases ids.size
  claim start.area_among(ids, face, erased + [line]) == match line.outcome {
    :merged(merge) if face == merge.absorbed => 0
    :merged(merge) if face == merge.kept =>
      start.area_among(ids, face, erased) + start.area_among(ids, merge.absorbed, erased)
    else => start.area_among(ids, face, erased)
  }

  if ids.last() is some(id) {
    one_more_merge(start, ids[..ids.size - 1], face, erased, line)
  }
}

proof fn area_is_kept(before: Drawing, after: Drawing, erased: [ErasedLine]) {
  require after.is_left_by(before, erased)
  claim after.total_area() == before.total_area() - before.area_ending_in(outside, erased)

  (ids, ends) = (before.regions.by_face.keys(), after.regions.by_face.keys())
  prove every id in ids { before.has_face(id) and after.has_face(fate(erased, id)) }
  each_ends_once(before, ids, ends, erased)
  if ends.find(outside) is some(at) {
    sum_differs_at(
      ends,
      at,
      face => after.bounded_area(face),
      face => before.area_among(ids, face, erased),
    )
  }
}

// Adding up by where the faces end counts each of them once.
proof fn each_ends_once(before: Drawing, ids: [FaceId], ends: [FaceId], erased: [ErasedLine]) {
  require ends.all_distinct(face => face), every id in ids { ends.has(fate(erased, id)) }
  decreases ids.size
  claim ends.sum(face => before.area_among(ids, face, erased))
    == ids.sum(id => before.bounded_area(id))

  if ids.last() is some(last) {
    rest = ids[..ids.size - 1]
    each_ends_once(before, rest, ends, erased)
    if ends.find(fate(erased, last)) is some(at) {
      sum_differs_at(
        ends,
        at,
        face => before.area_among(ids, face, erased),
        face => before.area_among(rest, face, erased),
      )
    }
  }
}
