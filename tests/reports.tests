import faces { Face, Neighbor, Point, Segment, assemble, outside }
import random
import ./answers { face_of }
import ./inputs { box, floor_plan, jumbled, polygon, segment }

test "a room reports its outline, holes, neighbors and loose lines" {
  tie = segment("tie", (0, 0), (2, 2))
  drawing = assemble(box("w", 0, 0, 9, 9) + [tie] + box("p", 2, 2, 4, 4))
  room = face_of(drawing, 1)
  expect room.outline?.labels == ["w0", "w1", "w2", "w3"]
  expect room.holes.map(hole => "{hole.corners}") == ["[(2, 2), (2, 4), (4, 4), (4, 2)]"]
  expect room.loose_lines == ["tie"]
  expect room.neighbors == [
    Neighbor { face: outside, lines: ["w0", "w1", "w2", "w3"] },
    Neighbor { face: 2, lines: ["p0", "p1", "p2", "p3"] },
  ]

  expect drawing.face(3) is none and drawing.face(-1) is none
}

test "a hole that touches the outline at a corner is a ring of its own" {
  drawing = assemble(box("w", 0, 0, 9, 9) + polygon("t", [(9, 9), (5, 7), (7, 5)]))
  room = face_of(drawing, 1)
  expect room.outline?.labels == ["w0", "w1", "w2", "w3"]
  expect room.holes.size == 1 and room.holes[0].labels == ["t0", "t2", "t1"]
}

test "faces that share only a corner aren't neighbors, and are two holes in the outside" {
  drawing = assemble(box("a", 0, 0, 1, 1) + box("b", 1, 1, 2, 2))
  expect face_of(drawing, 1).neighbors.map(each => each.face) == [outside]
  expect face_of(drawing, outside).holes.size == 2
}

test "holes are in the order of their corners" {
  pillars = box("east", 6, 1, 7, 2) + box("north", 1, 7, 2, 8) + box("south", 1, 1, 2, 2)
  wedges = polygon("up", [(3, 4), (5, 5), (5, 6)]) + polygon("down", [(3, 4), (5, 2), (5, 3)])
  room = face_of(assemble(box("wall", 0, 0, 9, 9) + pillars + wedges), 1)
  expect room.holes.map(hole => hole.labels[0]) == ["south3", "north3", "down2", "up2", "east3"]
}

test "an island of loose lines is no hole" {
  corner = [segment("a", (2, 2), (4, 2)), segment("b", (4, 2), (4, 4))]
  room = face_of(assemble(box("w", 0, 0, 9, 9) + corner), 1)
  expect room.holes.is_empty() and room.loose_lines == ["a", "b"]
}

test "faces are numbered by their least corners, and then from south to north" (seed: u64) {
  outlines = assemble(floor_plan(seed)).faces().filter_map(face => face.outline)
  for at in 1..outlines.size {
    (earlier, later) = (outlines[at - 1].corners, outlines[at].corners)
    expect earlier[0] < later[0] or (earlier[0] == later[0] and slope(earlier) < slope(later))
  }
}

// Of an outline's first edge, which is never upright.
fn slope(corners: [Point]) -> F64 {
  F64(corners[1].y - corners[0].y) / F64(corners[1].x - corners[0].x)
}

test "an island of two rooms is one hole" {
  island = box("i", 2, 2, 4, 4) + [segment("divider", (2, 2), (4, 4))]
  room = face_of(assemble(box("w", 0, 0, 9, 9) + island), 1)
  expect room.holes.size == 1 and room.neighbors.map(each => each.face) == [outside, 2, 3]
}

// Lists of labels follow the order of the input, so they're sorted here.
fn faces_with_sorted_labels(segments: [Segment]) -> List<Face> {
  var all = assemble(copy segments).faces()
  for edit face in all {
    face.loose_lines.sort()
    for edit neighbor in face.neighbors { neighbor.lines.sort() }
  }

  all
}

test "the order and the direction of the lines change no face, nor its id" (seed: u64) {
  segments = floor_plan(seed)
  var rng = random.new(seed)
  mixed = jumbled(segments, edit rng)
  expect faces_with_sorted_labels(mixed) == faces_with_sorted_labels(segments)
}

fn enlarged(point: Point) -> Point { Point { x: point.x * (1 << 57), y: point.y * (1 << 57) } }

test "a plan that's enlarged to the limits of Int keeps its faces" (seed: u64) {
  segments = floor_plan(seed)
  small = assemble(segments).faces()
  large = assemble(segments.map(line => {
    Segment { ..line, from: enlarged(line.from), to: enlarged(line.to) }
  })).faces()

  expect large.size == small.size
  for at, face in small {
    expect large[at].neighbors == face.neighbors and large[at].loose_lines == face.loose_lines
    expect large[at].holes.map(hole => hole.labels) == face.holes.map(hole => hole.labels)
    expect large[at].area?.doubled == face.area?.doubled.shl(2 * 57)
  }
}

// Keeps every area, every turn and the order of points, but leaves no angle that a float can see.
fn squashed(point: Point) -> Point {
  x = point.x * (1 << 56) + point.y
  Point { x, y: x - point.x }
}

test "a plan that's squashed to a sliver keeps its outlines and its holes" (seed: u64) {
  segments = floor_plan(seed)
  var expected = assemble(segments).faces()
  for edit face in expected {
    if edit face.outline is some(outline) { outline.corners = outline.corners.map(squashed) }
    for edit hole in face.holes { hole.corners = hole.corners.map(squashed) }
  }

  sliver =
    segments.map(line => Segment { ..line, from: squashed(line.from), to: squashed(line.to) })
  expect assemble(sliver).faces() == expected
}
