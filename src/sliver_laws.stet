// Ties the steps of clearing slivers to a drawing's lines and faces.
part of faces

// Whether a line is between the face and another.
spec fn Drawing.is_border(self, face: FaceId, label: Str) -> Bool {
  @beyond(face, label) is some(other) and other != face
}

// Whether a line is longer than its rival, or else as long and no later in the input.
spec fn outranks(segments: [Segment], line: Int, rival: Int) -> Bool {
  require 0 <= line < segments.size, 0 <= rival < segments.size

  lead = segments[line].squared_length() - segments[rival].squared_length()
  lead > 0 or (lead == 0 and line <= rival)
}

spec fn Drawing.is_longest_of(self, face: FaceId, line: Int) -> Bool {
  require 0 <= line < @segments.size

  @is_border(face, @segments[line].label) and every at, rival in @segments {
    if @is_border(face, rival.label) { outranks(@segments, line, at) }
  }
}

proof fn side_is_beside(drawing: Drawing, face: FaceId, side: Side) {
  require drawing.regions.by_face.get(face) is some(region) and region.sides.has(side)
  claim 0 <= side < 2 * drawing.segments.size and drawing.regions.face_of.get(side) == face
  claim drawing.regions.face_of.get(opposite(side)) is some(other)
    and drawing.beyond(face, drawing.segments[side / 2].label) == other
}

proof fn line_has_side(drawing: Drawing, face: FaceId, line: Int) {
  require 0 <= line < drawing.segments.size
  claim if drawing.beyond(face, drawing.segments[line].label) is some(other) {
    drawing.regions.by_face.get(face) is some(region)
      and ((region.sides.has(2 * line) and drawing.regions.face_of.get(2 * line + 1) == other)
        or (region.sides.has(2 * line + 1) and drawing.regions.face_of.get(2 * line) == other))
  }
}

// Whether the queue is in order, holds only areas under the limit, and has each sliver but the one
// in hand with the area that it has now.
spec fn Drawing.is_queued(self, queue: [Sliver], limit: Area, in_hand: FaceId) -> Bool {
  is_heap(queue, goes_first)
    and (every each in queue { each.area.doubled.value() < limit.doubled.value() })
    and every face: FaceId {
      if @is_sliver(face, limit) and face != in_hand {
        any each in queue {
          each.face == face and each.area.doubled.value() == @doubled_area(face)
        }
      }
    }
}

proof fn slivers_can_be_ordered(slivers: [Sliver]) {
  claim is_strict_weak_order(slivers, goes_first)
}

// Whether a face is the smallest sliver, or has the lowest id among equals.
spec fn Drawing.is_first_sliver(self, face: FaceId, limit: Area) -> Bool {
  @is_sliver(face, limit) and every rival: FaceId {
    if @is_sliver(rival, limit) {
      lead = @doubled_area(rival) - @doubled_area(face)
      lead > 0 or (lead == 0 and face <= rival)
    }
  }
}

// Whether the faces are those of an earlier drawing, with two of them merged.
spec fn Drawing.is_merger_of(self, before: Drawing, a: FaceId, b: FaceId) -> Bool {
  lead = before.doubled_area(a) - before.doubled_area(b)
  keeps_a = a == outside or (b != outside and (lead > 0 or (lead == 0 and a < b)))
  (kept, absorbed) = if keeps_a { (a, b) } else { (b, a) }
  every face: FaceId {
    @has_face(face) == (before.has_face(face) and face != absorbed)
      and if @has_face(face) and face != outside {
        @doubled_area(face)
          == before.doubled_area(face)
            + if face == kept { before.doubled_area(absorbed) } else { 0 }
      } else {
        true
      }
  }
}

proof fn nothing_is_erased(drawing: Drawing) { claim drawing.is_left_by(drawing, []) }

proof fn one_more_erasure(
  start: Drawing,
  before: Drawing,
  after: Drawing,
  erased: [ErasedLine],
  line: ErasedLine,
) {
  require before.is_left_by(start, erased)
  require before.sides(line.label) is some(sides) and line.outcome.fits(sides)
  require after.sides(line.label) is none
  require after.lines() == before.lines().filter(each => each.label != line.label)
  require every other: Text {
    other == line.label or after.sides(other) == line.outcome.sides_after(before.sides(other))
  }

  require every face: FaceId {
    after.has_face(face) == (before.has_face(face) and line.outcome.face_after(face) == face)
  }

  claim after.is_left_by(start, erased + [line])

  prove every face: FaceId {
    fate(erased + [line], face) == line.outcome.face_after(fate(erased, face))
  }

  prove every label: Text {
    names(erased + [line], label) == (names(erased, label) or label == line.label)
  }

  one_more_name(start.lines(), erased, line)
}

proof fn one_more_name(lines: [Segment], erased: [ErasedLine], line: ErasedLine) {
  decreases lines.size
  claim lines.filter(each => not names(erased + [line], each.label))
    == lines.filter(each => not names(erased, each.label)).filter(each => each.label != line.label)

  prove every label: Text {
    names(erased + [line], label) == (names(erased, label) or label == line.label)
  }

  if lines.size > 0 { one_more_name(lines[..lines.size - 1], erased, line) }
}
