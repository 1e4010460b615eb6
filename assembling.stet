// Makes a drawing of segments that meet only at their ends, or says why they don't.
//
//     drawing = faces.assemble(segments)
part of faces

// Why some segments don't make a drawing. Each Text is a label, and `first` is earlier in the input
// than `second`.
pub type Flaw = repeated_label(Text) | no_length(Text) | clash(Clashing)

pub data Clashing { kind: Clash, first: Text, second: Text }

Flaw is Shown {
  fn text(self) -> Text {
    match self {
      :repeated_label(label) => "more than one line is labeled \"{label}\""
      :no_length(label) => "line \"{label}\" ends where it starts"
      :clash(Clashing { kind, first, second }) => {
        fault = match kind {
          :crossing => "cross"
          :touching => "meet partway along one of them"
          :overlapping => "overlap"
        }

        "lines \"{first}\" and \"{second}\" {fault}"
      }
    }
  }
}

// Finds the faces, in about n log n steps. The segments may be in any order, and point either way.
pub fn assemble(take segments: List<Segment>) -> Drawing fails Flaw {
  // Every good drawing is accepted and no other, and a refusal is true of the lines that it names.
  claim succeeds == (are_well_formed(old segments) and meet_only_at_ends(old segments))
  claim if fails flaw { flaw.is_true_of(old segments) }
  claim if succeeds {
    result.lines() == old segments
      and result.segment_count() == old segments.size
      and every segment in old segments { result.sides(segment.label) is not none }
  }

  // Each island is in the face that's straight below it, so no line lies between the two.
  claim if succeeds {
    every corner in counts.junctions_of(old segments) {
      if counts.begins_piece(old segments, corner) { result.is_nested_at(old segments, corner) }
    }
  }

  // A face's area is what its lines enclose.
  claim if succeeds {
    every face: FaceId {
      if result.has_face(face) {
        result.doubled_area(face) == (old segments).sum(line => result.swept_by(line, face))
      }
    }
  }

  line_by_label = index_labels(segments)
  spokes = sorted_spokes(segments)
  below = sweep.sides_below(spokes) catch e {
    proof sweep.clash_is_real(e, spokes, segments)
    (first, second) = (segments[e.first].label, segments[e.second].label)
    fail :clash(Clashing { kind: e.kind, first, second })
  }

  proof sweep.all_are_apart(spokes, segments)
  links = Links.new(spokes)
  nested = nesting.nest(spokes, links, below, proof_only(segments))
  (junction_count, piece_count) = (below.size, nested.piece_count)
  regions = Regions.new(spokes, nested)
  if regions.by_face.size - 1 != segments.size - junction_count + piece_count {
    panic("lines that don't clash obey Euler's formula")
  }

  prove remaining(segments, line_by_label) == segments
  proof all_are_linked(segments, spokes, links)
  proof a_fan_for_each_junction(segments, spokes, junctions.fans_of(spokes))
  spec depths = first_depths(nested.bounded_count)
  proof first_plan_is_sound(
    plan_of(segments, line_by_label, links, regions, depths),
    nested.bounded_count,
  )
  proof every_piece_is_counted(segments, spokes, junctions.fans_of(spokes))

  // No piece was missed, and one too many would have failed the test of Euler's formula.
  proof euler.each_face_takes_a_line(plan_of(segments, line_by_label, links, regions, depths))
  drawing = Drawing {
    segments,
    line_by_label,
    links,
    regions,
    depths: proof_only(depths),
    junction_count,
    piece_count,
  }

  proof pieces_are_nested(drawing, spokes, junctions.fans_of(spokes), below)
  proof areas_are_enclosed(drawing, spokes)
  drawing
}

fn index_labels(segments: [Segment]) -> Map<Text, Int> fails Flaw {
  claim succeeds == are_well_formed(segments)
  claim if fails flaw { flaw.is_true_of(segments) }

  claim if succeeds {
    result.size == segments.size
      and (every segment in segments { result.has(segment.label) })
      and every label, line in result {
        0 <= line < segments.size and segments[line].label == label
      }
  }

  var line_by_label = Map<Text, Int>()
  for line, segment in segments {
    // The map has just the labels so far, each with its own line.
    invariant every i in 0..line { line_by_label.has(segments[i].label) }
    invariant every label, at in line_by_label { 0 <= at < line and segments[at].label == label }

    if line_by_label.has(segment.label) { fail :repeated_label(segment.label) }
    if segment.from == segment.to { fail :no_length(segment.label) }
    line_by_label[segment.label] = line
  }

  line_by_label
}
