// Erases a line from a drawing, which merges the faces on its two sides.
//
//     outcome = drawing.erase("partition")
part of faces

// What erasing a line did. It either merged two faces, or was loose in the given one.
pub type Erased = merged(Merge) | loose(FaceId)

// The id `absorbed` names no face from now on.
pub data Merge { kept: FaceId, absorbed: FaceId }

// A line that was erased to clear a sliver or with its stroke, and what that did.
pub data ErasedLine { label: Text, outcome: Erased }

pub data UnknownLine { label: Text }

UnknownLine is Shown {
  fn text(self) -> Text { "no line is labeled \"{@label}\"" }
}

// Removes a line, and merges the faces on its two sides. The merged face is the outside if either
// was, and otherwise has the id of the larger one, or the lower id in a tie. No other id changes.
pub fn Drawing.erase(edit self, label: Str) -> Erased fails UnknownLine {
  claim fails == ((old self).sides(label) is none)
  claim if fails { identical(self, old self) }
  claim @sides(label) is none
  claim @lines() == (old self).lines().filter(line => line.label != label)
  claim if succeeds and (old self).sides(label) is some(sides) { result.fits(sides) }

  // Of two bounded faces, the larger keeps its id, or the lower id does in a tie.
  claim if succeeds and result is :merged(Merge { kept, absorbed }) and kept != outside {
    lead = (old self).doubled_area(kept) - (old self).doubled_area(absorbed)
    lead > 0 or (lead == 0 and kept < absorbed)
  }

  // Every other line keeps its faces, and every other face its id and its area.
  claim if succeeds {
    every other: Text {
      other == label or @sides(other) == result.sides_after((old self).sides(other))
    }
  }

  claim if succeeds {
    every face: FaceId {
      @has_face(face) == ((old self).has_face(face) and result.face_after(face) == face)
    }
  }

  claim if succeeds {
    every face: FaceId {
      if @has_face(face) and face != outside {
        @doubled_area(face) == (old self).doubled_area(face) + result.area_gained(old self, face)
      }
    }
  }

  line = @line_by_label.swap_remove(label) else fail UnknownLine { label }
  (left, right) = (left_side(line), right_side(line))
  sides = Sides { left: @regions.face_of[left], right: @regions.face_of[right] }
  @regions.remove(left)
  @regions.remove(right)

  // The other lines have other numbers, so they still have both of their sides.
  prove every _, other in @line_by_label {
    other != line and @regions.has_side(2 * other) and @regions.has_side(2 * other + 1)
  }

  spec (lines, rest) = ((old self).lines(), remaining(@segments, @line_by_label))
  proof one_line_goes(@segments, old @line_by_label, @line_by_label, line)
  proof order_is_kept(@segments, old @line_by_label, @line_by_label, label)
  proof line_is_linked(lines, @segments, @links, line)
  var ends_left = Int(@links.detach(left))
  spec halfway = @links
  ends_left += Int(@links.detach(right))
  proof erasing_keeps_links(@segments, line, lines, rest, old @links, @links)

  outcome: Erased = if sides.is_loose() {
    // Nothing else joins a loose line's ends, so each end that has other lines is now a piece.
    @junction_count -= 2 - ends_left
    @piece_count += ends_left - 1
    :loose(sides.left)
  } else {
    if ends_left < 2 {
      panic("a line between two faces has other lines at both ends")
    }

    kept = @regions.survivor(sides.left, sides.right)
    absorbed = if kept == sides.left { sides.right } else { sides.left }
    @regions.merge(kept, absorbed)
    @depths = proof_only(euler.merged_depths(@depths, kept, absorbed))
    :merged(Merge { kept, absorbed })
  }

  proof erasing_keeps_plan(old self, @line_by_label, halfway, @links, @regions, line, outcome)
  outcome
}
