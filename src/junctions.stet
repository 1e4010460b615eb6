// Orders the segments around each junction.
part junction_laws

import ./geometry { Point, Segment, signed_area, turn }

// One side of a line. A line's number is its position in the input, and its sides are numbered
// twice that, for the left, and one more, for the right. A side is always walked with its face on
// the left, so a right side runs against its line.
pub type Side = Int

pub fn left_side(line: Int) -> Side { 2 * line }
pub fn right_side(line: Int) -> Side { 2 * line + 1 }
pub fn line_of(side: Side) -> Int { side / 2 }

pub fn opposite(side: Side) -> Side {
  if side % 2 == 0 { side + 1 } else { side - 1 }
}

// A line as it's seen from one of its ends, and the side that's on the left from there.
pub data Spoke { from: Point, to: Point, side: Side }

// Whether it leads to a greater point, which is to the east or else due north.
pub fn Spoke.is_forward(self) -> Bool { @from < @to }

// Returns two spokes for each segment, in the order of their junctions. A junction's spokes, called
// its fan, run counterclockwise from just past due south, so the forward ones come first.
pub fn sorted_spokes(segments: [Segment]) -> List<Spoke> {
  proved require every segment in segments { segment.from != segment.to }
  claim are_spokes_of(result, segments) and are_paired(result) and is_in_order(result)

  var spokes = List<Spoke>()
  spokes.reserve(2 * segments.size)
  for line, segment in segments {
    spokes.push(Spoke { from: segment.from, to: segment.to, side: left_side(line) })
    spokes.push(Spoke { from: segment.to, to: segment.from, side: right_side(line) })
  }

  spec unsorted = spokes
  proof spokes_can_be_sorted(spokes)
  spokes.sort_with(comes_before)
  proof sorting_keeps_spokes(spokes, unsorted, segments)
  spokes
}

// Groups the spokes by their junctions.
pub fn fans_of(spokes: [Spoke]) -> List<[Spoke]> {
  proved require is_in_order(spokes)
  claim are_fans(result, spokes)

  proof runs_are_fans(spokes)
  spokes.chunks_by(spoke => spoke.from)
}

fn comes_before(a: Spoke, b: Spoke) -> Bool {
  claim never panics
  claim result == precedes(a, b)

  if a.from != b.from { return a.from < b.from }
  if a.is_forward() != b.is_forward() { return a.is_forward() }
  turn(a.from, a.to, b.to) == :left
}
