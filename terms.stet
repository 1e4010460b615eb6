// Defines the terms that the public calls' claims are written in. None of this is built. A term
// says what an answer should be, so it's kept apart from the code that works the answer out.
part of faces

// These are for any drawing.

// The lines that haven't been erased.
pub spec fn Drawing.lines(self) -> [Segment] { remaining(@segments, @line_by_label) }

// What `area` returns, doubled and as a number.
pub spec fn Drawing.doubled_area(self, face: FaceId) -> Int { @regions.doubled_area(face) }

// The face across a line from the given one, or none if the line doesn't border that.
pub spec fn Drawing.beyond(self, face: FaceId, label: Str) -> FaceId? {
  sides = try @sides(label)
  if sides.left == face { sides.right } else if sides.right == face { sides.left } else { none }
}

// These are for `assemble`.

// Whether each segment has some length, and a label of its own.
pub spec fn are_well_formed(segments: [Segment]) -> Bool {
  every j, later in segments {
    later.from != later.to and every i in 0..j { segments[i].label != later.label }
  }
}

pub spec fn Flaw.is_true_of(self, segments: [Segment]) -> Bool {
  match self {
    :repeated_label(label) => any j, later in segments {
      later.label == label and any i in 0..j { segments[i].label == label }
    }
    :no_length(label) => any segment in segments {
      segment.label == label and segment.from == segment.to
    }
    :clash(named) => are_well_formed(segments) and any j, later in segments {
      later.label == named.second and any i in 0..j {
        segments[i].label == named.first and segments[i].clashes_with(later, named.kind)
      }
    }
  }
}

// Whether the face under the lowest line that leaves a corner is the face over the highest line
// that passes under the corner, or the outside if none does.
pub spec fn Drawing.is_nested_at(self, lines: [Segment], corner: Point) -> Bool {
  opaque

  any lowest in lines {
    lowest.lesser_end() == corner
      and (every line in lines {
        if line.lesser_end() == corner { not line.is_under(lowest) }
      })
      and if every line in lines { not line.passes_under(corner) } {
        @face_under(lowest) == outside
      } else {
        any highest in lines {
          highest.passes_under(corner)
            and (every line in lines {
              if line.passes_under(corner) { line == highest or line.is_under(highest) }
            })
            and @face_under(lowest) == @face_over(highest)
        }
      }
  }
}

// A line's term in the shoelace formula for a face. It counts forward if the face is on its left,
// and backward if it's on its right.
pub spec fn Drawing.swept_by(self, line: Segment, face: FaceId) -> Int {
  sides = @sides(line.label) else return 0
  swept = geometry.signed_area(Point { x: 0, y: 0 }, line.from, line.to)
  (if sides.left == face { swept } else { 0 }) - (if sides.right == face { swept } else { 0 })
}

pub spec fn Drawing.face_over(self, line: Segment) -> FaceId? {
  sides = try @sides(line.label)
  if line.from < line.to { sides.left } else { sides.right }
}

pub spec fn Drawing.face_under(self, line: Segment) -> FaceId? {
  sides = try @sides(line.label)
  if line.from < line.to { sides.right } else { sides.left }
}

// These are for `erase`.

// Whether this is the right outcome for a line with those sides.
pub spec fn Erased.fits(self, sides: Sides) -> Bool {
  match self {
    :loose(face) => sides.left == face and sides.right == face
    :merged(Merge { kept, absorbed }) => kept != absorbed
      and absorbed != outside
      and (sides == Sides { left: kept, right: absorbed }
        or sides == Sides { left: absorbed, right: kept })
  }
}

pub spec fn Erased.face_after(self, face: FaceId) -> FaceId {
  if self is :merged(merge) and face == merge.absorbed { merge.kept } else { face }
}

pub spec fn Erased.sides_after(self, before: Sides?) -> Sides? {
  sides = try before
  Sides { left: @face_after(sides.left), right: @face_after(sides.right) }
}

pub spec fn Erased.area_gained(self, before: Drawing, face: FaceId) -> Int {
  if self is :merged(merge) and face == merge.kept {
    before.doubled_area(merge.absorbed)
  } else {
    0
  }
}

// These are for a sketch.

pub spec fn is_repeated(label: Str, strokes: [Segment]) -> Bool {
  any j, later in strokes {
    later.label == label and any i in 0..j { strokes[i].label == label }
  }
}

pub spec fn Sketch.has_stroke(self, label: Str) -> Bool { @stroke_by_label.has(label) }

// A stroke's remaining lines, from its start to its end, each turned to point along it.
pub spec fn Sketch.course(self, label: Str) -> [Segment] {
  number = @stroke_by_label.get(label) else return []
  course_of(@strokes[number].sides, @drawing.segments, @drawing.line_by_label)
}

pub spec fn Sketch.runs_along(self, stroke: Str, line: Str) -> Bool {
  any each in @course(stroke) { each.label == line }
}

pub spec fn Sketch.runs_alone(self, stroke: Str, line: Str) -> Bool {
  @runs_along(stroke, line)
    and every other: Text { other == stroke or not @runs_along(other, line) }
}

// Whether the line is one of the drawing's, perhaps turned round, and the step has the faces beside
// it as it now points.
pub spec fn Step.is_along(self, line: Segment, drawing: Drawing) -> Bool {
  @line == line.label and any drawn in drawing.lines() {
    (drawn == line and drawing.sides(@line) == @sides)
      or (drawn == Segment { ..line, from: line.to, to: line.from }
        and drawing.sides(@line) == Sides { left: @sides.right, right: @sides.left })
  }
}

// Whether the lines lead without a break from the stroke's start to its end, and some point of the
// stroke rounds to each junction on the way. A stroke with no length has no lines.
pub spec fn is_chain_of(lines: [Segment], stroke: Segment) -> Bool {
  if stroke.from == stroke.to { return lines.size == 0 }
  lines.size > 0
    and lines[0].from == stroke.from
    and lines[lines.size - 1].to == stroke.to
    and (every at in 1..lines.size { lines[at - 1].to == lines[at].from })
    and every line in lines { rounding.rounds_to(stroke.from, stroke.to, line.to) }
}

// These are for `clear_slivers`.

pub spec fn Drawing.is_sliver(self, face: FaceId, limit: Area) -> Bool {
  face != outside and @has_face(face) and @doubled_area(face) < limit.doubled.value()
}

pub spec fn Drawing.has_sliver(self, limit: Area) -> Bool {
  any face: FaceId { @is_sliver(face, limit) }
}

// Whether each face that wasn't a sliver still has its id, and is no smaller. Then no two of those
// have ended up as one.
pub spec fn Drawing.spares_others(self, before: Drawing, limit: Area) -> Bool {
  every face: FaceId {
    if face != outside and before.has_face(face) and not before.is_sliver(face, limit) {
      @has_face(face) and @doubled_area(face) >= before.doubled_area(face)
    }
  }
}

// Whether this is what those erasures leave of an earlier drawing. Just the listed lines are gone,
// and the others are where they were, between the faces that theirs have become. A bounded face has
// the area of all those that became it.
pub spec fn Drawing.is_left_by(self, before: Drawing, erased: [ErasedLine]) -> Bool {
  opaque

  @lines() == before.lines().filter(line => not has_label(erased, line.label))
    and (every line in erased { before.sides(line.label) is not none })
    and (every label: Text {
      @sides(label)
        == if before.sides(label) is some(sides) and not has_label(erased, label) {
          some(Sides { left: fate(erased, sides.left), right: fate(erased, sides.right) })
        } else {
          none
        }
    })
    and (every face: FaceId {
      face == outside or @doubled_area(face) == before.area_ending_in(face, erased)
    })
    and every face: FaceId {
      @has_face(face) == (before.has_face(face) and fate(erased, face) == face)
        and (not before.has_face(face) or @has_face(fate(erased, face)))
    }
}

// Twice the area of all the bounded faces.
pub spec fn Drawing.total_area(self) -> Int {
  @regions.by_face.keys().sum(face => @bounded_area(face))
}

// Twice the area of the bounded faces that those erasures make part of the given face.
pub spec fn Drawing.area_ending_in(self, face: FaceId, erased: [ErasedLine]) -> Int {
  @area_among(@regions.by_face.keys(), face, erased)
}

spec fn Drawing.area_among(self, ids: [FaceId], face: FaceId, erased: [ErasedLine]) -> Int {
  ids.sum(id => if fate(erased, id) == face { @bounded_area(id) } else { 0 })
}

spec fn Drawing.bounded_area(self, face: FaceId) -> Int {
  if face == outside { 0 } else { @doubled_area(face) }
}

pub spec fn has_label(erased: [ErasedLine], label: Str) -> Bool {
  any line in erased { line.label == label }
}

// The face that a face has become, after those erasures.
pub spec fn fate(erased: [ErasedLine], face: FaceId) -> FaceId {
  // Numbers in proof code have no limit, so without this the result couldn't be put in a `Sides`
  // or given to `has_face`. It's either the face that was given, or an id from a `Merge`.
  claim result == face or Int.min_value() <= result <= Int.max_value()

  last = erased.last() else return face
  last.outcome.face_after(fate(erased[..erased.size - 1], face))
}
