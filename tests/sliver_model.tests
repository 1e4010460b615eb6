// A slow version of clearing slivers, for any coordinates. It follows the three steps under
// "Slivers" in README.md, and only asks the package for the faces that it begins with.

import big { Integer }
import faces { Area, Drawing, Erased, ErasedLine, FaceId, Merge, Segment, outside }

data Wall { line: Segment, left: FaceId, right: FaceId }

// The lines that remain, in the order of the input, and twice the area of each bounded face.
data Plan { walls: List<Wall>, areas: Map<FaceId, Integer> }

// What clearing a drawing of these lines should return.
pub fn cleared(drawing: Drawing, lines: [Segment], limit: Area) -> List<ErasedLine> {
  var plan = Plan.new(drawing, lines), erased = List<ErasedLine>()
  while plan.smallest_under(limit.doubled.to_integer()) is some(sliver) {
    longest = plan.longest_wall(sliver)
    for wall in plan.walls.filter(each => pair(each) == pair(longest)) {
      erased.push(ErasedLine { label: wall.line.label, outcome: plan.erase(wall.line) })
    }
  }

  erased
}

fn Plan.new(drawing: Drawing, lines: [Segment]) -> Plan {
  walls = lines.map(line => {
    sides = drawing.sides(line.label) else panic("every line has sides")
    Wall { line, left: sides.left, right: sides.right }
  })

  areas = drawing.faces().filter_map(face => (face.id, (try face.area).doubled.to_integer()))
  Plan { walls, areas: Map.of_pairs(areas) }
}

fn Plan.smallest_under(self, limit: Integer) -> FaceId? {
  var smallest: FaceId? = none, least = limit
  for face in @areas.keys().sorted() {
    if @areas[face].compare(least) < 0 {
      smallest = face
      least = @areas[face]
    }
  }

  smallest
}

fn Plan.longest_wall(self, face: FaceId) -> Wall {
  walls = @walls.filter(wall => (wall.left == face) != (wall.right == face))
  var longest = walls[0]
  for wall in walls {
    lead = squared_length(wall.line).compare(squared_length(longest.line))
    if lead > 0 or (lead == 0 and ends(wall.line) < ends(longest.line)) { longest = wall }
  }

  longest
}

fn Plan.erase(edit self, line: Segment) -> Erased {
  at = @walls.find_where(wall => wall.line == line) else panic("the line remains")
  (low, high) = pair(@walls.remove(at))
  if low == high { return :loose(low) }

  is_low_kept = low == outside or @areas[low].compare(@areas[high]) >= 0
  (kept, absorbed) = if is_low_kept { (low, high) } else { (high, low) }
  gained = @areas.swap_remove(absorbed) else panic("the face remains")
  if kept != outside { @areas[kept] = @areas[kept].add(gained) }
  for edit wall in @walls {
    if wall.left == absorbed { wall.left = kept }
    if wall.right == absorbed { wall.right = kept }
  }

  :merged(Merge { kept, absorbed })
}

fn pair(wall: Wall) -> (FaceId, FaceId) { (min(wall.left, wall.right), max(wall.left, wall.right)) }

// The x and y of the lesser end, and then those of the other.
fn ends(line: Segment) -> List<(Int, Int)> {
  [(line.from.x, line.from.y), (line.to.x, line.to.y)].sorted()
}

fn squared_length(line: Segment) -> Integer {
  run = Integer.from_int(line.to.x).sub_int(line.from.x)
  rise = Integer.from_int(line.to.y).sub_int(line.from.y)
  run.mul(run).add(rise.mul(rise))
}
