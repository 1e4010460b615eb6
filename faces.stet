// Assembles line segments that meet at their ends into the faces that they enclose.
//
//     drawing = faces.assemble(segments)
//     sides = drawing.sides("north wall")
//
// For strokes that may cross, overlap or end anywhere, see `assemble_strokes` in sketch.stet.
// To merge away hairline faces, see `clear_slivers` in slivers.stet.

pub module

part sketch, slivers, terms
part src/drawing_laws, src/sketch_laws, src/sliver_laws

import ./src/area
import ./src/counts
import ./src/euler { Plan, are_linked }
import ./src/geometry { meet_only_at_ends }
import ./src/junctions { Side, Spoke, left_side, line_of, opposite, right_side, sorted_spokes }
import ./src/links { Links }
import ./src/nesting
import ./src/regions { Regions, share_of }
import ./src/rings
import ./src/rounding
import ./src/routes
import ./src/sweep

pub type Point = geometry.Point
pub type Segment = geometry.Segment
pub type Clash = geometry.Clash
pub type Area = area.Area
pub type Ring = rings.Ring

// Names a face within one drawing. Bounded faces are numbered from 1, from west to east.
pub type FaceId = nesting.FaceId

// The unbounded face, which every drawing has.
pub const outside: FaceId = nesting.outside

// The faces beside a line, as seen from its `from` end with the y axis pointing up.
pub data Sides { left: FaceId, right: FaceId }

// A face as it was when it was asked for. It's on the left of each of its rings, so the outline
// runs counterclockwise and the holes clockwise. Rings may touch at corners, and have no loose
// lines.
pub data Face {
  id: FaceId,
  area: Area?,     // This is none only for the outside.
  outline: Ring?,  // So is this.
  holes: List<Ring>,
  neighbors: List<Neighbor>,  // These are in the order of their ids.
  loose_lines: List<Text>,
}

// A face that shares at least one line with another, and the labels of those lines.
pub data Neighbor { face: FaceId, lines: List<Text> }

// Why some segments don't make a drawing. Each Text is a label, and `first` is earlier in the input
// than `second`.
pub type Flaw = repeated_label(Text) | no_length(Text) | clash(Clashing)

pub data Clashing { kind: Clash, first: Text, second: Text }

Flaw is Shown {
  fn text(self) -> Text {
    match self {
      :repeated_label(label) => "more than one line is labeled \"{label}\""
      :no_length(label) => "line \"{label}\" ends where it starts"
      :clash(Clashing { kind, first, second }) => {
        fault = match kind {
          :crossing => "cross"
          :touching => "meet partway along one of them"
          :overlapping => "overlap"
        }

        "lines \"{first}\" and \"{second}\" {fault}"
      }
    }
  }
}

// What erasing a line did. It either merged two faces, or was loose in the given one.
pub type Erased = merged(Merge) | loose(FaceId)

// The id `absorbed` names no face from now on.
pub data Merge { kept: FaceId, absorbed: FaceId }

pub data UnknownLine { label: Text }

UnknownLine is Shown {
  fn text(self) -> Text { "no line is labeled \"{@label}\"" }
}

// Lines, and the faces that they enclose.
pub type Drawing {
  // An erased line leaves `line_by_label`, but stays here so that the others keep their numbers.
  segments: List<Segment>,
  line_by_label: Map<Text, Int>,
  links: Links,
  regions: Regions,
  depths: ProofOnly<List<Int>>,  // See `Plan`.
  // The points where lines end, even those where only one does.
  pub readonly junction_count: Size,
  // The groups of lines that are connected to each other.
  pub readonly piece_count: Size,
}
  // Bounded faces number segments minus junctions plus connected pieces.
  claim @regions.by_face.size - 1 == @line_by_label.size - @junction_count + @piece_count
  claim every label, line in @line_by_label {
    0 <= line < @segments.size
      and @segments[line].label == label
      and @regions.has_side(2 * line)
      and @regions.has_side(2 * line + 1)
  }
  // Those counts are the true ones.
  claim @line_by_label.size == remaining(@segments, @line_by_label).size
  claim @junction_count == counts.junctions_of(remaining(@segments, @line_by_label)).size
  claim @piece_count == counts.piece_count(remaining(@segments, @line_by_label))
  claim are_well_formed(@segments)
    and plan_of(@segments, @line_by_label, @links, @regions, @depths).is_sound()
  // No face keeps a side of a line that was erased.
  claim every side: Int {
    if @regions.has_side(side) {
      side / 2 < @segments.size and @line_by_label.get(@segments[side / 2].label) == side / 2
    }
  }

// Finds the faces, in about n log n steps. The segments may be in any order, and point either way.
pub fn assemble(take segments: List<Segment>) -> Drawing fails Flaw {
  // Every good drawing is accepted and no other, and a refusal is true of the lines that it names.
  claim succeeds == (are_well_formed(old segments) and meet_only_at_ends(old segments))
  claim if fails flaw { flaw.is_true_of(old segments) }
  claim if succeeds {
    result.lines() == old segments
      and result.segment_count() == old segments.size
      and every segment in old segments { result.sides(segment.label) is not none }
  }

  // Each island is in the face that's straight below it, so no line lies between the two.
  claim if succeeds {
    every corner in counts.junctions_of(old segments) {
      if counts.begins_piece(old segments, corner) { result.is_nested_at(old segments, corner) }
    }
  }

  // A face's area is what its lines enclose.
  claim if succeeds {
    every face: FaceId {
      if result.has_face(face) {
        result.doubled_area(face) == (old segments).sum(line => result.swept_by(line, face))
      }
    }
  }

  line_by_label = index_labels(segments)
  spokes = sorted_spokes(segments)
  below = sweep.sides_below(spokes) catch e {
    proof sweep.clash_is_real(e, spokes, segments)
    (first, second) = (segments[e.first].label, segments[e.second].label)
    fail :clash(Clashing { kind: e.kind, first, second })
  }

  proof sweep.all_are_apart(spokes, segments)
  links = Links.new(spokes)
  nested = nesting.nest(spokes, links, below, proof_only(segments))
  (junction_count, piece_count) = (below.size, nested.piece_count)
  regions = Regions.new(spokes, nested)
  if regions.by_face.size - 1 != segments.size - junction_count + piece_count {
    panic("lines that don't clash obey Euler's formula")
  }

  prove remaining(segments, line_by_label) == segments
  proof all_are_linked(segments, spokes, links)
  proof a_fan_for_each_junction(segments, spokes, junctions.fans_of(spokes))
  spec depths = first_depths(nested.bounded_count)
  proof first_plan_is_sound(
    plan_of(segments, line_by_label, links, regions, depths),
    nested.bounded_count,
  )
  proof every_piece_is_counted(segments, spokes, junctions.fans_of(spokes))

  // No piece was missed, and one too many would have failed the test of Euler's formula.
  proof euler.each_face_takes_a_line(plan_of(segments, line_by_label, links, regions, depths))
  drawing = Drawing {
    segments,
    line_by_label,
    links,
    regions,
    depths: proof_only(depths),
    junction_count,
    piece_count,
  }

  proof pieces_are_nested(drawing, spokes, junctions.fans_of(spokes), below)
  proof areas_are_enclosed(drawing, spokes)
  drawing
}

fn index_labels(segments: [Segment]) -> Map<Text, Int> fails Flaw {
  claim succeeds == are_well_formed(segments)
  claim if fails flaw { flaw.is_true_of(segments) }

  claim if succeeds {
    result.size == segments.size
      and (every segment in segments { result.has(segment.label) })
      and every label, line in result {
        0 <= line < segments.size and segments[line].label == label
      }
  }

  var line_by_label = Map<Text, Int>()
  for line, segment in segments {
    invariant every i in 0..line { line_by_label.has(segments[i].label) }
    invariant every label, at in line_by_label { 0 <= at < line and segments[at].label == label }

    if line_by_label.has(segment.label) { fail :repeated_label(segment.label) }
    if segment.from == segment.to { fail :no_length(segment.label) }
    line_by_label[segment.label] = line
  }

  line_by_label
}

pub fn Drawing.segment_count(self) -> Int { @line_by_label.size }

pub fn Drawing.bounded_face_count(self) -> Int {
  claim result == @segment_count() - @junction_count + @piece_count

  @regions.by_face.size - 1
}

pub fn Drawing.has_face(self, face: FaceId) -> Bool { @regions.by_face.has(face) }

// Returns none if no line has that label.
pub fn Drawing.sides(self, label: Str) -> Sides? {
  claim never panics
  claim if result is some(sides) { @has_face(sides.left) and @has_face(sides.right) }

  line = try @line_by_label.get(label)
  Sides { left: @regions.face_of[left_side(line)], right: @regions.face_of[right_side(line)] }
}

// Whether a line has the same face on both sides.
pub fn Sides.is_loose(self) -> Bool { @left == @right }

// The labels of the lines that separate nothing, in the order that they were given.
pub fn Drawing.loose_lines(self) -> List<Text> {
  claim every label: Text {
    result.has(label) == (@sides(label) is some(sides) and sides.left == sides.right)
  }

  @segments.filter_map(segment => {
    if (try @sides(segment.label)).is_loose() { segment.label } else { none }
  })
}

// A face's area, without its holes. Returns none for the outside, and for a face that isn't there.
pub fn Drawing.area(self, face: FaceId) -> Area? {
  claim (result is not none) == (face != outside and @has_face(face))
  claim if result is some(exact) { exact.doubled.value() == @doubled_area(face) > 0 }

  if face == outside { return none }
  doubled = (try @regions.by_face.get(face)).doubled_area
  if doubled.sign() <= 0 { panic("a bounded face has some area") }
  Area { doubled: doubled.magnitude }
}

// Every face, in the order of their ids, so the outside is first.
pub fn Drawing.faces(self) -> List<Face> {
  claim result.size == @bounded_face_count() + 1
  claim every face in result { @has_face(face.id) and @face(face.id) == face }
  claim every id: FaceId {
    if @has_face(id) {
      any face in result { face.id == id }
    }
  }

  claim every at in 1..result.size { result[at - 1].id < result[at].id }

  ids = @regions.by_face.keys().sorted()
  prove every at in 1..ids.size { ids[at - 1] < ids[at] }  // A Map's keys all differ.
  ids.map(id => @face(id) else panic("each key is a face"))
}

// Returns none for a face that isn't there. The time depends only on the size of this face.
pub fn Drawing.face(self, id: FaceId) -> Face? {
  claim (result is not none) == @has_face(id)
  claim if result is some(face) { face.id == id and face.area == @area(id) }

  claim if result is some(face) { face.holes.sorted((a, b) => a.corners < b.corners) }

  // Its loose lines and its neighbors are just those that `sides` gives.
  claim if result is some(face) {
    every label: Text { face.loose_lines.has(label) == (@beyond(id, label) == id) }
  }

  claim if result is some(face) {
    every neighbor in face.neighbors {
      neighbor.face != id and neighbor.lines.size > 0 and every label: Text {
        neighbor.lines.has(label) == (@beyond(id, label) == neighbor.face)
      }
    }
  }

  claim if result is some(face) {
    every label: Text {
      if @beyond(id, label) is some(other) and other != id {
        any neighbor in face.neighbors { neighbor.face == other }
      }
    }
  }

  claim if result is some(face) {
    every at in 1..face.neighbors.size { face.neighbors[at - 1].face < face.neighbors[at].face }
  }

  sides = (try @regions.by_face.get(id)).sides.keys().sorted()
  var holes = rings.rings_of(sides, @links, @segments)
  outline = holes.find_where(rings.is_counterclockwise).map(at => holes.remove(at))
  if (outline is none) != (id == outside) or holes.any(rings.is_counterclockwise) {
    panic("a bounded face has one outline, and the outside has none")
  }

  (shared, loose_lines) = @borders(id, sides)
  neighbors = shared.map((face, lines) => Neighbor { face, lines }).sorted_by(each => each.face)
  Face { id, area: @area(id), outline, holes, neighbors, loose_lines }
}

// Sorts out the labels of a face's sides, into those that it shares with each other face and those
// that are loose.
fn Drawing.borders(self, id: FaceId, sides: [Int]) -> (Map<FaceId, List<Text>>, List<Text>) {
  proved require every side: Int {
    sides.has(side) == (@regions.has_side(side) and @regions.face_of[side] == id)
  }

  claim every label: Text { result.1.has(label) == (@beyond(id, label) == id) }
  claim every other, lines in result.0 {
    other != id and lines.size > 0 and every label in lines { @beyond(id, label) == other }
  }

  claim every label: Text {
    if @beyond(id, label) is some(other) and other != id {
      result.0.get(other) is some(lines) and lines.has(label)
    }
  }

  var shared = Map<FaceId, List<Text>>(), loose_lines = List<Text>()
  for at, side in sides {
    invariant every label in loose_lines { @beyond(id, label) == id }

    invariant every i in 0..at {
      (label, other) = (@segments[sides[i] / 2].label, @regions.face_of[opposite(sides[i])])
      if other == id {
        sides[i] % 2 == 1 or loose_lines.has(label)
      } else {
        shared.get(other) is some(lines) and lines.has(label)
      }
    }

    (line, beyond) = (line_of(side), @regions.face_of[opposite(side)])
    prove @beyond(id, @segments[line].label) == beyond
    if beyond != id {
      shared.get_or_insert(beyond, []).push(@segments[line].label)
    } else if side == left_side(line) {
      loose_lines.push(@segments[line].label)
    }
  }

  prove every _, line in @line_by_label {
    (@regions.face_of[2 * line] != id or sides.has(2 * line))
      and (@regions.face_of[2 * line + 1] != id or sides.has(2 * line + 1))
  }

  (shared, loose_lines)
}

// Removes a line, and merges the faces on its two sides. The merged face is the outside if either
// was, and otherwise has the id of the larger one, or the lower id in a tie. No other id changes.
pub fn Drawing.erase(edit self, label: Str) -> Erased fails UnknownLine {
  claim fails == ((old self).sides(label) is none)
  claim if fails { identical(self, old self) }
  claim @sides(label) is none
  claim @lines() == (old self).lines().filter(line => line.label != label)
  claim if succeeds and (old self).sides(label) is some(sides) { result.fits(sides) }

  // Of two bounded faces, the larger keeps its id, or the lower id does in a tie.
  claim if succeeds and result is :merged(Merge { kept, absorbed }) and kept != outside {
    lead = (old self).doubled_area(kept) - (old self).doubled_area(absorbed)
    lead > 0 or (lead == 0 and kept < absorbed)
  }

  // Every other line keeps its faces, and every other face its id and its area.
  claim if succeeds {
    every other: Text {
      other == label or @sides(other) == result.sides_after((old self).sides(other))
    }
  }

  claim if succeeds {
    every face: FaceId {
      @has_face(face) == ((old self).has_face(face) and result.face_after(face) == face)
    }
  }

  claim if succeeds {
    every face: FaceId {
      if @has_face(face) and face != outside {
        @doubled_area(face) == (old self).doubled_area(face) + result.area_gained(old self, face)
      }
    }
  }

  line = @line_by_label.swap_remove(label) else fail UnknownLine { label }
  (left, right) = (left_side(line), right_side(line))
  sides = Sides { left: @regions.face_of[left], right: @regions.face_of[right] }
  @regions.remove(left)
  @regions.remove(right)

  // The other lines have other numbers, so they still have both of their sides.
  prove every _, other in @line_by_label {
    other != line and @regions.has_side(2 * other) and @regions.has_side(2 * other + 1)
  }

  spec (lines, rest) = ((old self).lines(), remaining(@segments, @line_by_label))
  proof one_line_goes(@segments, old @line_by_label, @line_by_label, line)
  proof order_is_kept(@segments, old @line_by_label, @line_by_label, label)
  proof line_is_linked(lines, @segments, @links, line)
  var ends_left = Int(@links.detach(left))
  spec halfway = @links
  ends_left += Int(@links.detach(right))
  proof erasing_keeps_links(@segments, line, lines, rest, old @links, @links)

  if sides.is_loose() {
    // Nothing else joins a loose line's ends, so each end that has other lines is now a piece.
    @junction_count -= 2 - ends_left
    @piece_count += ends_left - 1
    proof erasing_keeps_plan(
      old self,
      @line_by_label,
      halfway,
      @links,
      @regions,
      line,
      sides.left,
      sides.left,
    )
    return :loose(sides.left)
  }

  if ends_left < 2 {
    panic("a line between two faces has other lines at both ends")
  }

  kept = @regions.survivor(sides.left, sides.right)
  absorbed = if kept == sides.left { sides.right } else { sides.left }
  @regions.merge(kept, absorbed)
  @depths = proof_only(euler.merged_depths(@depths, kept, absorbed))
  proof erasing_keeps_plan(
    old self,
    @line_by_label,
    halfway,
    @links,
    @regions,
    line,
    kept,
    absorbed,
  )
  :merged(Merge { kept, absorbed })
}
