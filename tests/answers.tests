// Reads the package's answers in short forms, and builds the answers that tests expect.

import faces { Drawing, ErasedLine, Face, FaceId, Line, Merge, Point, Segment, Sides, Sketch }

pub fn area_text(drawing: Drawing, face: FaceId) -> Text { drawing.area(face)?.text() else "none" }

// Each bounded face's id, and its area as it prints.
pub fn areas(drawing: Drawing) -> List<(FaceId, Text)> {
  drawing.faces().filter_map(face => (face.id, (try face.area).text()))
}

pub fn face_of(drawing: Drawing, id: FaceId) -> Face { drawing.face(id) else panic("no such face") }

// A stroke's lines, each with the faces on its left and its right.
pub fn steps_of(sketch: Sketch, label: Str) -> List<(Text, FaceId, FaceId)> {
  steps = sketch.stroke(label) else panic("no such stroke")
  steps.map(step => (step.line, step.sides.left, step.sides.right))
}

// Where a line lies, and the faces on its left and right as seen from its lesser end.
pub type Placed = (Point, Point, FaceId, FaceId)

pub fn placed(from: Point, to: Point, sides: Sides) -> Placed {
  if from < to { (from, to, sides.left, sides.right) } else { (to, from, sides.right, sides.left) }
}

// The remaining lines of those strokes, in order of where they lie.
pub fn layout(sketch: Sketch, strokes: [Segment]) -> List<Placed> {
  labels = Set.of(strokes.flat_map(stroke => steps_of(sketch, stroke.label).map(step => step.0)))
  lines = labels.map(label => {
    line = sketch.line(label) else panic("each step is a line")
    placed(line.from, line.to, sketch.drawing.sides(label) else panic("every line has sides"))
  })

  lines.sorted()
}

pub fn traced(from: (Int, Int), to: (Int, Int), strokes: List<Text>) -> Line {
  Line { from: Point { x: from.0, y: from.1 }, to: Point { x: to.0, y: to.1 }, strokes }
}

pub fn merged(label: Str, kept: Int, absorbed: Int) -> ErasedLine {
  ErasedLine { label, outcome: :merged(Merge { kept, absorbed }) }
}

pub fn loose(labels: [Str], face: FaceId) -> List<ErasedLine> {
  labels.map(label => ErasedLine { label, outcome: :loose(face) })
}
