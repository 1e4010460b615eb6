// Answers questions about a drawing's lines and faces.
//
//     sides = drawing.sides("north wall")
//     rooms = drawing.faces()
part of faces

// The faces beside a line, as seen from its `from` end with the y axis pointing up.
pub data Sides { left: FaceId, right: FaceId }

// Whether a line has the same face on both sides.
pub fn Sides.is_loose(self) -> Bool { @left == @right }

// A face as it was when it was asked for. It's on the left of each of its rings, so the outline
// runs counterclockwise and the holes clockwise. Rings may touch at corners, and have no loose
// lines.
pub data Face {
  id: FaceId,
  area: Area?,     // This is none only for the outside.
  outline: Ring?,  // So is this.
  holes: List<Ring>,
  neighbors: List<Neighbor>,  // These are in the order of their ids.
  loose_lines: List<Text>,
}

// A face that shares at least one line with another, and the labels of those lines.
pub data Neighbor { face: FaceId, lines: List<Text> }

pub fn Drawing.segment_count(self) -> Int { @line_by_label.size }

pub fn Drawing.bounded_face_count(self) -> Int {
  claim result == @segment_count() - @junction_count + @piece_count

  @regions.by_face.size - 1
}

pub fn Drawing.has_face(self, face: FaceId) -> Bool { @regions.by_face.has(face) }

// Returns none if no line has that label.
pub fn Drawing.sides(self, label: Str) -> Sides? {
  claim never panics
  claim if result is some(sides) { @has_face(sides.left) and @has_face(sides.right) }

  line = try @line_by_label.get(label)
  Sides { left: @regions.face_of[left_side(line)], right: @regions.face_of[right_side(line)] }
}

// The labels of the lines that separate nothing, in the order that they were given.
pub fn Drawing.loose_lines(self) -> List<Text> {
  claim every label: Text {
    result.has(label) == (@sides(label) is some(sides) and sides.left == sides.right)
  }

  @segments.filter_map(segment => {
    if (try @sides(segment.label)).is_loose() { segment.label } else { none }
  })
}

// A face's area, without its holes. Returns none for the outside, and for a face that isn't there.
pub fn Drawing.area(self, face: FaceId) -> Area? {
  claim (result is not none) == (face != outside and @has_face(face))
  claim if result is some(exact) { exact.doubled.value() == @doubled_area(face) > 0 }

  if face == outside { return none }
  doubled = (try @regions.by_face.get(face)).doubled_area
  if doubled.sign() <= 0 { panic("a bounded face has some area") }
  Area { doubled: doubled.magnitude }
}

// Every face, in the order of their ids, so the outside is first.
pub fn Drawing.faces(self) -> List<Face> {
  claim result.size == @bounded_face_count() + 1
  claim every face in result { @has_face(face.id) and @face(face.id) == face }
  claim every id: FaceId {
    if @has_face(id) {
      any face in result { face.id == id }
    }
  }

  claim every at in 1..result.size { result[at - 1].id < result[at].id }

  ids = @regions.by_face.keys().sorted()
  prove every at in 1..ids.size { ids[at - 1] < ids[at] }  // A Map's keys all differ.
  ids.map(id => @face(id) else panic("each key is a face"))
}

// Returns none for a face that isn't there. The time depends only on the size of this face.
pub fn Drawing.face(self, id: FaceId) -> Face? {
  claim (result is not none) == @has_face(id)
  claim if result is some(face) { face.id == id and face.area == @area(id) }

  claim if result is some(face) { face.holes.sorted((a, b) => a.corners < b.corners) }

  // Its loose lines and its neighbors are just those that `sides` gives.
  claim if result is some(face) {
    every label: Text { face.loose_lines.has(label) == (@beyond(id, label) == id) }
  }

  claim if result is some(face) {
    every neighbor in face.neighbors {
      neighbor.face != id and neighbor.lines.size > 0 and every label: Text {
        neighbor.lines.has(label) == (@beyond(id, label) == neighbor.face)
      }
    }
  }

  claim if result is some(face) {
    every label: Text {
      if @beyond(id, label) is some(other) and other != id {
        any neighbor in face.neighbors { neighbor.face == other }
      }
    }
  }

  claim if result is some(face) {
    every at in 1..face.neighbors.size { face.neighbors[at - 1].face < face.neighbors[at].face }
  }

  sides = (try @regions.by_face.get(id)).sides.keys().sorted()
  var holes = rings.rings_of(sides, @links, @segments)
  outline = holes.find_where(rings.is_counterclockwise).map(at => holes.remove(at))
  if (outline is none) != (id == outside) or holes.any(rings.is_counterclockwise) {
    panic("a bounded face has one outline, and the outside has none")
  }

  (shared, loose_lines) = @borders(id, sides)
  neighbors = shared.map((face, lines) => Neighbor { face, lines }).sorted_by(each => each.face)
  Face { id, area: @area(id), outline, holes, neighbors, loose_lines }
}

// Sorts out the labels of a face's sides, into those that it shares with each other face and those
// that are loose.
fn Drawing.borders(self, id: FaceId, sides: [Int]) -> (Map<FaceId, List<Text>>, List<Text>) {
  proved require every side: Int {
    sides.has(side) == (@regions.has_side(side) and @regions.face_of[side] == id)
  }

  claim every label: Text { result.1.has(label) == (@beyond(id, label) == id) }
  claim every other, lines in result.0 {
    other != id and lines.size > 0 and every label in lines { @beyond(id, label) == other }
  }

  claim every label: Text {
    if @beyond(id, label) is some(other) and other != id {
      result.0.get(other) is some(lines) and lines.has(label)
    }
  }

  var shared = Map<FaceId, List<Text>>(), loose_lines = List<Text>()
  for at, side in sides {
    invariant every label in loose_lines { @beyond(id, label) == id }

    invariant every i in 0..at {
      (label, other) = (@segments[sides[i] / 2].label, @regions.face_beyond(sides[i]))
      if other == id {
        sides[i] % 2 == 1 or loose_lines.has(label)
      } else {
        shared.get(other) is some(lines) and lines.has(label)
      }
    }

    (line, beyond) = (line_of(side), @regions.face_beyond(side))
    prove @beyond(id, @segments[line].label) == beyond
    if beyond != id {
      shared.get_or_insert(beyond, []).push(@segments[line].label)
    } else if side == left_side(line) {
      loose_lines.push(@segments[line].label)
    }
  }

  prove every _, line in @line_by_label {
    (@regions.face_of[2 * line] != id or sides.has(2 * line))
      and (@regions.face_of[2 * line + 1] != id or sides.has(2 * line + 1))
  }

  (shared, loose_lines)
}
