// Ties the steps of clearing slivers to a drawing's lines and faces.
part of faces

// Whether a line is between the face and another.
spec fn Drawing.is_border(self, face: FaceId, label: Str) -> Bool {
  @beyond(face, label) is some(other) and other != face
}

// Whether a line is longer than its rival, or else as long and no later in the input.
spec fn outranks(segments: [Segment], line: Int, rival: Int) -> Bool {
  require 0 <= line < segments.size, 0 <= rival < segments.size

  lead = segments[line].squared_length() - segments[rival].squared_length()
  lead > 0 or (lead == 0 and line <= rival)
}

spec fn Drawing.is_longest_of(self, face: FaceId, line: Int) -> Bool {
  require 0 <= line < @segments.size

  @is_border(face, @segments[line].label) and every at, rival in @segments {
    if @is_border(face, rival.label) { outranks(@segments, line, at) }
  }
}

proof fn side_is_beside(drawing: Drawing, face: FaceId, side: Side) {
  require drawing.regions.by_face.get(face) is some(region) and region.sides.has(side)
  claim 0 <= side < 2 * drawing.segments.size and drawing.regions.face_of.get(side) == face
  claim drawing.regions.face_of.get(opposite(side)) is some(other)
    and drawing.beyond(face, drawing.segments[side / 2].label) == other
}

proof fn line_has_side(drawing: Drawing, face: FaceId, line: Int) {
  require 0 <= line < drawing.segments.size
  claim if drawing.beyond(face, drawing.segments[line].label) is some(other) {
    drawing.regions.by_face.get(face) is some(region)
      and ((region.sides.has(2 * line) and drawing.regions.face_of.get(2 * line + 1) == other)
        or (region.sides.has(2 * line + 1) and drawing.regions.face_of.get(2 * line) == other))
  }
}
