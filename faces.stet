// Assembles line segments that meet at their ends into the faces that they enclose.
//
// This file says what a drawing is, and what always holds of one. Each job has a part beside it:
// - assembling.stet makes a drawing from segments.
// - reports.stet answers questions about its lines and faces.
// - erasing.stet merges faces by erasing a line.
// - sketch.stet does those three jobs for strokes that may cross, overlap or end anywhere.
// - slivers.stet merges away hairline faces.
// - terms.stet defines the terms of their claims.
//
// The algorithms are in src/, and so are the lemmas, in the files whose names end in _laws.

pub module

part assembling, reports, erasing, sketch, slivers, terms
part src/drawing_laws, src/sketch_laws, src/sliver_laws

import ./src/area
import ./src/counts
import ./src/euler { Plan, are_linked }
import ./src/geometry { meet_only_at_ends }
import ./src/junctions { Side, Spoke, left_side, line_of, opposite, right_side, sorted_spokes }
import ./src/links { Links }
import ./src/nesting
import ./src/regions { Regions, share_of }
import ./src/rings
import ./src/rounding
import ./src/routes
import ./src/sweep

pub type Point = geometry.Point
pub type Segment = geometry.Segment
pub type Clash = geometry.Clash
pub type Area = area.Area
pub type Ring = rings.Ring

// Names a face within one drawing. Bounded faces are numbered from 1, from west to east.
pub type FaceId = nesting.FaceId

// The unbounded face, which every drawing has.
pub const outside: FaceId = nesting.outside

// Lines, and the faces that they enclose.
pub type Drawing {
  // An erased line leaves `line_by_label`, but stays here so that the others keep their numbers.
  segments: List<Segment>,
  line_by_label: Map<Text, Int>,
  links: Links,
  regions: Regions,
  depths: ProofOnly<List<Int>>,  // See `Plan`.
  // The points where lines end, even those where only one does.
  pub readonly junction_count: Size,
  // The groups of lines that are connected to each other.
  pub readonly piece_count: Size,
}
  // Bounded faces number segments minus junctions plus connected pieces.
  claim @regions.by_face.size - 1 == @line_by_label.size - @junction_count + @piece_count
  claim every label, line in @line_by_label {
    0 <= line < @segments.size
      and @segments[line].label == label
      and @regions.has_side(2 * line)
      and @regions.has_side(2 * line + 1)
  }
  // Those counts are the true ones.
  claim @line_by_label.size == remaining(@segments, @line_by_label).size
  claim @junction_count == counts.junctions_of(remaining(@segments, @line_by_label)).size
  claim @piece_count == counts.piece_count(remaining(@segments, @line_by_label))
  claim are_well_formed(@segments)
    and plan_of(@segments, @line_by_label, @links, @regions, @depths).is_sound()
  // No face keeps a side of a line that was erased.
  claim every side: Int {
    if @regions.has_side(side) {
      side / 2 < @segments.size and @line_by_label.get(@segments[side / 2].label) == side / 2
    }
  }
