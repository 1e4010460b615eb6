// Expectations that several tests share.

import faces { Drawing, FaceId, Segment }
import ./model

pub fn area_text(drawing: Drawing, face: FaceId) -> Text { drawing.area(face)?.text() else "none" }

// Expects the drawing to have the faces, areas and counts that the model finds for these segments.
pub fn expect_like_model(drawing: Drawing, segments: [Segment]) {
  expected = model.faces(segments)
  var by_side = List<FaceId>(), loose = List<Text>()
  for line, segment in segments {
    sides = drawing.sides(segment.label) else panic("every line has sides")
    by_side.extend([sides.left, sides.right])
    if expected.by_side[2 * line] == expected.by_side[2 * line + 1] { loose.push(segment.label) }
  }

  expect model.renumbered(by_side) == model.renumbered(expected.by_side)
  expect drawing.loose_lines() == loose
  for side, face in by_side {
    doubled = drawing.area(face).map(area => area.to_float() * 2.0)
    expect doubled == expected.doubled_areas.get(expected.by_side[side]).map(area => F64(area))
  }

  (junctions, pieces) = (model.junctions(segments).size, model.piece_count(segments))
  expect drawing.segment_count() == segments.size
  expect drawing.junction_count == junctions and drawing.piece_count == pieces
  expect drawing.bounded_face_count() == expected.doubled_areas.size
  expect drawing.bounded_face_count() == segments.size - junctions + pieces
}
