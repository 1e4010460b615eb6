// Finds the rooms of a small apartment, and then knocks two of them into one.
//
//     +-----------+-----+
//     |   +-+     |     |
//     |   +-+     |     +---
//     |           |     |
//     +-----------+-----+

import faces { Drawing, FaceId, Point, Segment }

fn line(label: Str, from: (Int, Int), to: (Int, Int)) -> Segment {
  Segment { label, from: Point { x: from.0, y: from.1 }, to: Point { x: to.0, y: to.1 } }
}

fn apartment() -> List<Segment> {
  [
    line("partition", (6, 0), (6, 4)),
    line("west wall", (0, 0), (0, 4)),
    line("lounge south", (0, 0), (6, 0)),
    line("lounge north", (0, 4), (6, 4)),
    line("kitchen south", (9, 0), (6, 0)),
    line("kitchen north", (6, 4), (9, 4)),
    // The east wall is in two parts, because the fence meets it halfway.
    line("east wall 1", (9, 0), (9, 2)),
    line("east wall 2", (9, 2), (9, 4)),
    line("fence", (9, 2), (11, 2)),
    line("pillar south", (2, 2), (3, 2)),
    line("pillar east", (3, 2), (3, 3)),
    line("pillar north", (3, 3), (2, 3)),
    line("pillar west", (2, 3), (2, 2)),
  ]
}

fn name(face: FaceId) -> Text {
  if face == faces.outside { "the outside" } else { "face {face}" }
}

fn print_faces(drawing: Drawing) {
  for face in drawing.faces() {
    area = face.area else continue  // The outside has none.
    neighbors = face.neighbors.map(neighbor => name(neighbor.face)).join(", ")
    holes = face.holes.size.with_noun("hole", "holes")
    Console.print("{name(face.id)}: area {area}, {holes}, next to {neighbors}")
  }

  Console.print("loose: {drawing.loose_lines().join(", ")}")
}

fn main() {
  var drawing = faces.assemble(apartment())
  print_faces(drawing)

  if drawing.erase("partition") is :merged(merge) {
    Console.print("\nWithout the partition, {name(merge.absorbed)} joins {name(merge.kept)}.")
  }

  print_faces(drawing)
}
