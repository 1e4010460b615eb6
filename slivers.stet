// Clears away slivers, which are the bounded faces whose areas are under some limit.
//
//     erased = drawing.clear_slivers(limit)
part of faces

// A sliver, and its area when it was queued.
data Sliver { face: FaceId, area: Area }

// Merges each sliver, smallest first, with the face across its longest line, by erasing every line
// between the two. Returns those lines in the order that they were erased.
pub fn Drawing.clear_slivers(edit self, limit: Area) -> List<ErasedLine> {
  var queue = Heap.of(@regions.by_face.filter_map((face, _) => @sliver(face, limit)), goes_first)
  var erased = List<ErasedLine>()

  // The smallest sliver joins the outside, or a face that's at least as large. So its area doubles
  // before its sides are looked through again, which can happen at most 129 times.
  while queue.pop(goes_first) is some(sliver) {
    if @area(sliver.face) != sliver.area { continue }  // It has merged since it was queued.
    other = @across_longest_line(sliver.face)
    kept = @regions.survivor(sliver.face, other)
    for line in @lines_between(sliver.face, other) {
      label = @segments[line].label
      outcome = @erase(label) catch _ { panic("a face's lines haven't been erased") }
      erased.push(ErasedLine { label, outcome })
    }

    if @sliver(kept, limit) is some(merged) { queue.push(merged, goes_first) }
  }

  erased
}

// Returns none if the face isn't a sliver.
fn Drawing.sliver(self, face: FaceId, limit: Area) -> Sliver? {
  size = try @area(face)
  if size.doubled.compare(limit.doubled) < 0 { Sliver { face, area: size } } else { none }
}

fn goes_first(a: Sliver, b: Sliver) -> Bool {
  order = a.area.doubled.compare(b.area.doubled)
  order < 0 or (order == 0 and a.face < b.face)
}

// The face across the longest line that isn't loose, or across the first of several such lines.
fn Drawing.across_longest_line(self, face: FaceId) -> FaceId {
  borders = @regions.by_face[face].sides.keys().filter(side => @face_beyond(side) != face)
  longest = borders.max_by(side => (@segments[line_of(side)].length_key(), -side))
    else panic("a bounded face has an outline")
  @face_beyond(longest)
}

// The numbers of the lines between two faces, in order. It only looks through the first face.
fn Drawing.lines_between(self, face: FaceId, other: FaceId) -> List<Int> {
  sides = @regions.by_face[face].sides
  sides.filter_map(side => if @face_beyond(side) == other { line_of(side) } else { none }).sorted()
}

fn Drawing.face_beyond(self, side: Side) -> FaceId { @regions.face_of[opposite(side)] }
