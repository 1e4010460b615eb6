// Clears away slivers, which are the bounded faces whose areas are under some limit.
//
//     erased = drawing.clear_slivers(limit)
part of faces

// A sliver, and its area when it was queued.
data Sliver { face: FaceId, area: Area }

// Merges each sliver, smallest first, with the face across its longest line, by erasing every line
// between the two. Returns those lines in the order that they were erased.
pub fn Drawing.clear_slivers(edit self, limit: Area) -> List<ErasedLine> {
  claim terminates

  // No sliver is left, and if there was none then nothing changes.
  claim not @has_sliver(limit)
  claim (old self).has_sliver(limit) or (result.is_empty() and identical(self, old self))
  claim @spares_others(old self, limit)
  claim @is_left_by(old self, result)

  // No area is lost, apart from what the outside absorbed.
  claim @total_area() == (old self).total_area() - (old self).area_ending_in(outside, result)

  var queue = @queue_slivers(limit), erased = List<ErasedLine>()
  proof nothing_is_erased(self)

  // The smallest sliver joins the outside, or a face that's at least as large. So its area doubles
  // before its sides are looked through again, which can happen at most 129 times.
  while @next_sliver(edit queue, limit) is some(face) {
    // The drawing is what the erasures so far have left, and its slivers are all waiting.
    invariant @is_left_by(old self, erased) and @is_queued(queue.items(), limit, outside)
    invariant @spares_others(old self, limit)
    decreases @segment_count()

    other = @across_longest_line(face)
    kept = @regions.survivor(face, other)
    @erase_between(face, other, edit erased)
    @queue_if_sliver(edit queue, kept, limit)
  }

  proof area_is_kept(old self, self, erased)
  erased
}

fn Drawing.queue_slivers(self, limit: Area) -> Heap<Sliver> {
  claim @is_queued(result.items(), limit, outside)

  slivers = @regions.by_face.keys().filter_map(face => @sliver(face, limit))
  proof slivers_can_be_ordered(slivers)
  Heap.of(slivers, goes_first)
}

fn Drawing.queue_if_sliver(self, edit queue: Heap<Sliver>, face: FaceId, limit: Area) {
  proved require @is_queued(queue.items(), limit, face)
  claim @is_queued(queue.items(), limit, outside)

  sliver = @sliver(face, limit) else return
  queue.push(sliver, goes_first)
}

// Takes the smallest sliver from the queue, passing over any face that has merged since it was
// queued.
fn Drawing.next_sliver(self, edit queue: Heap<Sliver>, limit: Area) -> FaceId? {
  proved require @is_queued(queue.items(), limit, outside)
  claim (result is not none) == @has_sliver(limit)
  claim if result is some(face) { @is_first_sliver(face, limit) }
  claim @is_queued(queue.items(), limit, result else outside)

  loop {
    invariant @is_queued(queue.items(), limit, outside)

    proof slivers_can_be_ordered(queue.items())
    sliver = try queue.pop(goes_first)
    if @area(sliver.face) is some(now) and now.doubled.compare(sliver.area.doubled) == 0 {
      return sliver.face
    }
  }
}

// Returns none if the face isn't a sliver.
fn Drawing.sliver(self, face: FaceId, limit: Area) -> Sliver? {
  claim (result is not none) == @is_sliver(face, limit)
  claim if result is some(found) {
    found.face == face and found.area.doubled.value() == @doubled_area(face)
  }

  size = try @area(face)
  if size.doubled.compare(limit.doubled) < 0 { Sliver { face, area: size } } else { none }
}

fn goes_first(a: Sliver, b: Sliver) -> Bool {
  order = a.area.doubled.compare(b.area.doubled)
  order < 0 or (order == 0 and a.face < b.face)
}

// Erases every line between two neighbors, in order, and adds those to the list.
fn Drawing.erase_between(edit self, face: FaceId, other: FaceId, edit erased: List<ErasedLine>) {
  proved require face != other and any line in @segments { @beyond(face, line.label) == other }
  claim @is_merger_of(old self, face, other) and @segment_count() < (old self).segment_count()
  claim every start: Drawing {
    if (old self).is_left_by(start, old erased) { @is_left_by(start, erased) }
  }

  lines = @lines_between(face, other)
  for at, line in lines {
    invariant identical(@segments, old @segments)
    invariant @segment_count() == (old self).segment_count() - at
    invariant if at == 0 { identical(self, old self) } else { @is_merger_of(old self, face, other) }
    invariant at == 0 or every i in at..lines.size {
      @sides(@segments[lines[i]].label) is some(sides) and sides.is_loose()
    }

    invariant every start: Drawing {
      if (old self).is_left_by(start, old erased) { @is_left_by(start, erased) }
    }

    // The later lines have other labels, so this erasure leaves them.
    prove every i in at + 1..lines.size {
      line < lines[i] and @segments[lines[i]].label != @segments[line].label
    }

    spec (before, earlier) = (self, erased)
    label = @segments[line].label
    outcome = @erase(label) catch _ { panic("a face's lines haven't been erased") }
    erased.push(ErasedLine { label, outcome })
    prove every start: Drawing {
      if before.is_left_by(start, earlier) { @is_left_by(start, erased) }
    } by {
      one_more_erasure(start, before, self, earlier, erased[earlier.size])
    }
  }
}

// The face across the longest line that isn't loose, or across the one with the least ends in a
// tie.
fn Drawing.across_longest_line(self, face: FaceId) -> FaceId {
  claim any line in 0..@segments.size {
    @is_longest_of(face, line) and @beyond(face, @segments[line].label) == result
  }

  borders = @regions.by_face[face].sides.keys().filter(side => @regions.face_beyond(side) != face)
  longest = borders.min_by(side => rank(@segments[line_of(side)]))
    else panic("a bounded face has an outline")
  proof side_is_beside(self, face, longest)
  prove every side in borders {
    0 <= side < 2 * @segments.size and outranks(@segments[longest / 2], @segments[side / 2])
  } by {
    side_is_beside(self, face, side)
  }

  prove every at, rival in @segments {
    if @is_border(face, rival.label) { borders.has(2 * at) or borders.has(2 * at + 1) }
  } by {
    line_has_side(self, face, at)
  }

  prove @is_longest_of(face, longest / 2)
  @regions.face_beyond(longest)
}

// Orders lines from the longest to the shortest, and then by their ends. No two lines of a drawing
// have the same ends, so the order of the input never decides.
fn rank(line: Segment) -> (i128, i128, Point, Point) {
  // The least rank wins, so the length is negated. Its square is `4 * fours + rest`, so both halves
  // have to be, or the shorter of two lines with the same `fours` would come first.
  (fours, rest) = geometry.length_key(line)
  (-fours, -rest, min(line.from, line.to), max(line.from, line.to))
}

// The numbers of the lines between two faces, in order. It only looks through the first face.
fn Drawing.lines_between(self, face: FaceId, other: FaceId) -> List<Int> {
  proved require face != other
  claim every line: Int {
    result.has(line)
      == (0 <= line < @segments.size and @beyond(face, @segments[line].label) == other)
  }

  claim every at in 1..result.size { result[at - 1] < result[at] }

  sides = @regions.by_face[face].sides
  shared = sides.keys().filter(side => @regions.face_beyond(side) == other).sorted()
  prove every at in 1..shared.size { shared[at - 1] < shared[at] }
  prove every side in shared {
    0 <= side < 2 * @segments.size
      and @beyond(face, @segments[side / 2].label) == other
      and @regions.face_of.get(side) == face
      and @regions.face_of.get(opposite(side)) == other
  } by {
    side_is_beside(self, face, side)
  }

  prove every at, line in @segments {
    if @beyond(face, line.label) == other { shared.has(2 * at) or shared.has(2 * at + 1) }
  } by {
    line_has_side(self, face, at)
  }

  shared.map(line_of)
}
