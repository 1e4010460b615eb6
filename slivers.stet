// Clears away slivers, which are the bounded faces whose areas are under some limit.
//
//     erased = drawing.clear_slivers(limit)
part of faces

// A sliver, and its area when it was queued.
data Sliver { face: FaceId, area: Area }

// Merges each sliver, smallest first, with the face across its longest line, by erasing every line
// between the two. Returns those lines in the order that they were erased.
pub fn Drawing.clear_slivers(edit self, limit: Area) -> List<ErasedLine> {
  var queue = Heap.of(@regions.by_face.filter_map((face, _) => @sliver(face, limit)), goes_first)
  var erased = List<ErasedLine>()

  // The smallest sliver joins the outside, or a face that's at least as large. So its area doubles
  // before its sides are looked through again, which can happen at most 129 times.
  while queue.pop(goes_first) is some(sliver) {
    if @area(sliver.face) != sliver.area { continue }  // It has merged since it was queued.
    other = @across_longest_line(sliver.face)
    kept = @regions.survivor(sliver.face, other)
    for line in @lines_between(sliver.face, other) {
      label = @segments[line].label
      outcome = @erase(label) catch _ { panic("a face's lines haven't been erased") }
      erased.push(ErasedLine { label, outcome })
    }

    if @sliver(kept, limit) is some(merged) { queue.push(merged, goes_first) }
  }

  erased
}

// Returns none if the face isn't a sliver.
fn Drawing.sliver(self, face: FaceId, limit: Area) -> Sliver? {
  size = try @area(face)
  if size.doubled.compare(limit.doubled) < 0 { Sliver { face, area: size } } else { none }
}

fn goes_first(a: Sliver, b: Sliver) -> Bool {
  order = a.area.doubled.compare(b.area.doubled)
  order < 0 or (order == 0 and a.face < b.face)
}

// The face across the longest line that isn't loose, or across the first of several such lines.
fn Drawing.across_longest_line(self, face: FaceId) -> FaceId {
  claim any line in 0..@segments.size {
    @is_longest_of(face, line) and @beyond(face, @segments[line].label) == result
  }

  borders = @regions.by_face[face].sides.keys().filter(side => @face_beyond(side) != face)
  longest = borders.max_by(side => (@segments[line_of(side)].length_key(), -side))
    else panic("a bounded face has an outline")
  proof side_is_beside(self, face, longest)
  prove every side in borders {
    0 <= side < 2 * @segments.size and outranks(@segments, longest / 2, side / 2)
  } by {
    side_is_beside(self, face, side)
  }

  prove every at, rival in @segments {
    if @is_border(face, rival.label) { borders.has(2 * at) or borders.has(2 * at + 1) }
  } by {
    line_has_side(self, face, at)
  }

  prove @is_longest_of(face, longest / 2)
  @face_beyond(longest)
}

// The numbers of the lines between two faces, in order. It only looks through the first face.
fn Drawing.lines_between(self, face: FaceId, other: FaceId) -> List<Int> {
  proved require face != other
  claim every line: Int {
    result.has(line)
      == (0 <= line < @segments.size and @beyond(face, @segments[line].label) == other)
  }

  claim every at in 1..result.size { result[at - 1] < result[at] }

  sides = @regions.by_face[face].sides
  shared = sides.keys().filter(side => @face_beyond(side) == other).sorted()
  prove every at in 1..shared.size { shared[at - 1] < shared[at] }
  prove every side in shared {
    0 <= side < 2 * @segments.size
      and @beyond(face, @segments[side / 2].label) == other
      and @regions.face_of.get(side) == face
      and @regions.face_of.get(opposite(side)) == other
  } by {
    side_is_beside(self, face, side)
  }

  prove every at, line in @segments {
    if @beyond(face, line.label) == other { shared.has(2 * at) or shared.has(2 * at + 1) }
  } by {
    line_has_side(self, face, at)
  }

  shared.map(line_of)
}

fn Drawing.face_beyond(self, side: Side) -> FaceId { @regions.face_of[opposite(side)] }
