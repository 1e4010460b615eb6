// Expectations that several tests share.

import faces {
  Drawing, Face, FaceId, Line, Neighbor, Ring, Segment, Sides, Sketch, assemble, outside,
}
import ./answers { steps_of }
import ./inputs { reversed }
import ./model
import ./stroke_model { Model }

// Expects a refusal just if there's a flaw, and that it's true of the lines that it names.
pub fn expect_verdict_of_model(segments: [Segment]) {
  is_well_formed = Set.of(segments.map(line => line.label)).size == segments.size
    and segments.all(line => line.from != line.to)

  _ = assemble(segments) catch e {
    match e {
      :repeated_label(label) => expect segments.count(line => line.label == label) > 1
      :no_length(label) => expect segments.any(line => line.label == label and line.from == line.to)
      :clash(named) => {
        (first, second) = (position_of(segments, named.first), position_of(segments, named.second))
        expect is_well_formed and first < second
        expect model.clash(segments[first], segments[second]) == named.kind
      }
    }

    return
  }

  expect is_well_formed and model.without_clashes(segments).size == segments.size
}

fn position_of(segments: [Segment], label: Str) -> Int {
  segments.find_where(line => line.label == label) else panic("no line has that label")
}

// Expects the drawing to have the faces, areas and counts that the model finds for these segments.
pub fn expect_like_model(drawing: Drawing, segments: [Segment]) {
  expected = model.faces(segments)
  var by_side = List<FaceId>(), loose = List<Text>()
  for line, segment in segments {
    sides = drawing.sides(segment.label) else panic("every line has sides")
    by_side.extend([sides.left, sides.right])
    if expected.by_side[2 * line] == expected.by_side[2 * line + 1] { loose.push(segment.label) }
  }

  expect model.renumbered(by_side) == model.renumbered(expected.by_side)
  expect drawing.loose_lines() == loose
  for side, face in by_side {
    doubled = drawing.area(face).map(area => area.to_float() * 2.0)
    expect doubled == expected.doubled_areas.get(expected.by_side[side]).map(area => F64(area))
  }

  (junctions, pieces) = (model.junctions(segments).size, model.piece_count(segments))
  expect drawing.segment_count() == segments.size
  expect drawing.junction_count == junctions and drawing.piece_count == pieces
  expect drawing.bounded_face_count() == expected.doubled_areas.size
  expect drawing.bounded_face_count() == segments.size - junctions + pieces

  all = drawing.faces()
  expect all.map(face => face.id) == Set.of([outside].list() + by_side).keys().sorted()
  for face in all {
    expect_rings(face, segments, by_side)
    expect_neighbors(face, segments, by_side)
  }
}

// The rings have to be simple, use each side of the face that isn't loose once, and give its area.
fn expect_rings(face: Face, segments: [Segment], by_side: [FaceId]) {
  var unused = List<Segment>()
  for line, segment in segments {
    (left, right) = (by_side[2 * line], by_side[2 * line + 1])
    if left == face.id and right != face.id { unused.push(segment) }
    if right == face.id and left != face.id { unused.push(reversed(segment)) }
  }

  var rings = copy face.holes
  expect rings.all(hole => doubled_area(hole) < 0)
  expect rings.map(hole => hole.corners).is_sorted()
  expect (face.outline is none) == (face.id == outside)
  if face.outline is some(outline) {
    rings.push(outline)
    expect face.area?.to_float() == F64(rings.sum(doubled_area)) / 2.0
  }

  for Ring { corners, labels } in rings {
    expect Set.of(corners).size == labels.size and corners.size == labels.size
    expect corners.min() == corners[0]
    for at, label in labels {
      edge = Segment { label, from: corners[at], to: corners[(at + 1) % corners.size] }
      _ = unused.remove(unused.find(edge) else panic("a ring's edge is a side of its face"))
    }
  }

  expect unused.is_empty()
}

fn expect_neighbors(face: Face, segments: [Segment], by_side: [FaceId]) {
  var neighbors = List<Neighbor>(), loose = List<Text>()
  var borders = List<(FaceId, Text)>()
  for line, segment in segments {
    (left, right) = (by_side[2 * line], by_side[2 * line + 1])
    if left == face.id or right == face.id { borders.push((left + right - face.id, segment.label)) }
  }

  for other in Set.of(borders.map(border => border.0)).keys().sorted() {
    lines = borders.filter(border => border.0 == other).map(border => border.1)
    if other == face.id { loose = lines } else { neighbors.push(Neighbor { face: other, lines }) }
  }

  expect face.neighbors == neighbors and face.loose_lines == loose
}

fn doubled_area(ring: Ring) -> Int {
  var total = 0
  for at, a in ring.corners {
    b = ring.corners[(at + 1) % ring.corners.size]
    total += (a.x - b.x) * (a.y + b.y)
  }

  total
}

// Expects the sketch to have just the model's lines and strokes, with the faces that its drawing
// gives them.
pub fn expect_traced_like_model(sketch: Sketch, expected: Model) {
  expect sketch.drawing.segment_count() == expected.lines.size
  for line in expected.lines {
    strokes = expected.strokes_along(line)
    expect sketch.line(line.label) == Line { from: line.from, to: line.to, strokes }
  }

  for stroke in expected.strokes {
    steps = expected.course(stroke).map(step => {
      Sides { left, right } = sketch.drawing.sides(step.label) else panic("every line has sides")
      if expected.lines.has(step) { (step.label, left, right) } else { (step.label, right, left) }
    })

    expect steps_of(sketch, stroke.label) == steps
  }

  bent = expected.strokes.filter(stroke => stroke.is_bent)
  expect sketch.bent_strokes() == bent.map(stroke => stroke.label)
}
