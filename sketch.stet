// Assembles strokes as people draw them, by cutting them into lines that meet only at their ends.
//
//     sketch = faces.assemble_strokes(strokes)
//     rooms = sketch.drawing.faces()
//     steps = sketch.stroke("north wall")
part of faces

// A drawing, and the strokes that its lines were cut from. Strokes and lines are looked up apart,
// so a stroke may have the same label as a line.
pub type Sketch {
  pub readonly drawing: Drawing,
  // An erased stroke leaves `stroke_by_label`, but stays here so that the others keep their
  // numbers.
  strokes: List<Stroke>,
  stroke_by_label: Map<Text, Int>,
  // For each line, the numbers of the strokes that run along it, in order. Some may have been
  // erased.
  strokes_along: List<List<Int>>,
}
  claim are_labeled(@strokes, @stroke_by_label)
  claim @strokes_along.size == @drawing.segments.size and are_along(@strokes, @strokes_along)
  claim every _, number in @stroke_by_label {
    is_listed(number, @strokes[number].sides, @strokes_along)
  }

// `sides` has the side of each line that's on the stroke's left, from its start to its end. It
// keeps those that were erased.
data Stroke { label: Text, sides: List<Side>, is_bent: Bool }

// A line's label, and the faces beside it as seen along some stroke, which may run against it.
pub data Step { line: Text, sides: Sides }

// A line's ends, and the labels of the remaining strokes that run along it, in the order that they
// were given.
pub data Line { from: Point, to: Point, strokes: List<Text> }

pub data RepeatedStroke { label: Text }

RepeatedStroke is Shown {
  fn text(self) -> Text { "more than one stroke is labeled \"{@label}\"" }
}

pub data UnknownStroke { label: Text }

UnknownStroke is Shown {
  fn text(self) -> Text { "no stroke is labeled \"{@label}\"" }
}

// Cuts the strokes into lines, and finds their faces. The strokes may cross, overlap, repeat or end
// anywhere. Each is run through every end and rounded crossing that some point of it rounds to.
pub fn assemble_strokes(strokes: [Segment]) -> Sketch fails RepeatedStroke {
  // Only a repeated label is refused, and the refusal names it.
  claim fails == any stroke in strokes { is_repeated(stroke.label, strokes) }
  claim if fails flaw { is_repeated(flaw.label, strokes) }
  claim if succeeds { meet_only_at_ends(result.drawing.lines()) }

  // No stroke is lost, broken or moved by more than half a unit.
  claim if succeeds {
    every stroke in strokes {
      result.has_stroke(stroke.label) and is_chain_of(result.course(stroke.label), stroke)
    }
  }

  var stroke_by_label = Map<Text, Int>()
  for number, stroke in strokes {
    invariant every i in 0..number { stroke_by_label.get(strokes[i].label) == i }
    invariant every label, at in stroke_by_label { 0 <= at < number and strokes[at].label == label }

    if stroke_by_label.has(stroke.label) { fail RepeatedStroke { label: stroke.label } }
    stroke_by_label[stroke.label] = number
  }

  all_pins = routes.routes_of(strokes)
  cut = cut_into_lines(strokes, all_pins)
  drawing = assemble(cut.lines) catch _ { panic("strokes are cut into lines that don't clash") }
  sketch = Sketch {
    drawing,
    strokes: cut.strokes,
    stroke_by_label,
    strokes_along: cut.strokes_along,
  }

  prove every number, stroke in strokes { is_chain_of(sketch.course(stroke.label), stroke) } by {
    course_is_chain(sketch, number, stroke, all_pins[number])
  }

  sketch
}

data Cut {
  lines: List<Segment> = [],
  line_by_ends: Map<(Point, Point), Int> = Map(),
  strokes: List<Stroke> = [],
  strokes_along: List<List<Int>> = [],
}

fn cut_into_lines(strokes: [Segment], all_pins: [List<Point>]) -> Cut {
  claim result.is_traced()
  claim result.strokes.size == strokes.size and every number, stroke in result.strokes {
    stroke.label == strokes[number].label and follows(stroke.sides, all_pins[number], result.lines)
  }

  var cut = Cut {}
  for number, stroke in strokes {
    invariant cut.is_indexed() and cut.strokes.size == number

    cut.add_stroke(stroke, all_pins[number])
  }

  cut
}

// No two lines get the same label, since what follows a label's last # is always the step's number.
fn Cut.add_stroke(edit self, stroke: Segment, pins: [Point]) {
  proved require @is_indexed() and @is_traced()
  claim @is_indexed() and @is_traced() and (old @lines).is_prefix_of(@lines)
  claim @strokes.size == old @strokes.size + 1 and (old @strokes).is_prefix_of(@strokes)
  claim @strokes.last() is some(added)
    and added.label == stroke.label
    and follows(added.sides, pins, @lines)

  var sides = List<Side>()
  for step in 1..pins.size {
    invariant @is_indexed() and (old @lines).is_prefix_of(@lines)
    invariant @strokes_along.size == @lines.size and is_listed(@strokes.size, sides, @strokes_along)
    invariant every line, along in old @strokes_along {
      every number in along { @strokes_along[line].has(number) }
    }

    invariant every line, along in @strokes_along {
      every number in along {
        if number == @strokes.size {
          has_line(sides, line)
        } else {
          0 <= number < @strokes.size and has_line(@strokes[number].sides, line)
        }
      }
    }

    invariant sides.size == step - 1
      and every at, side in sides { leads(side, pins[at], pins[at + 1], @lines) }

    (from, to) = (pins[step - 1], pins[step])
    line = @line_by_ends.get_or_insert((min(from, to), max(from, to)), @lines.size)
    if line == @lines.size {
      @lines.push(Segment { label: "{stroke.label}#{step}", from, to })
      @strokes_along.push([])
    }

    @strokes_along[line].push(@strokes.size)
    sides.push(if @lines[line].from == from { left_side(line) } else { right_side(line) })
  }

  is_bent = pins.any(pin => geometry.turn(stroke.from, stroke.to, pin) != :straight)
  @strokes.push(Stroke { label: stroke.label, sides, is_bent })
}

// A stroke's remaining lines, from its start to its end. Returns none if no stroke has that label.
pub fn Sketch.stroke(self, label: Str) -> List<Step>? {
  claim (result is not none) == @has_stroke(label)
  claim if result is some(steps) {
    steps.size == @course(label).size
      and every at, line in @course(label) { steps[at].is_along(line, @drawing) }
  }

  number = try @stroke_by_label.get(label)
  @strokes[number].sides
    .filter(side => @drawing.line_by_label.has(@drawing.segments[line_of(side)].label))
    .map(side => @drawing.step_along(side))
}

fn Drawing.step_along(self, side: Side) -> Step {
  claim if 0 <= side < 2 * @segments.size and @line_by_label.has(@segments[side / 2].label) {
    result.is_along(turned(side, @segments), self)
  }

  Step {
    line: @segments[line_of(side)].label,
    sides: Sides { left: @regions.face_of[side], right: @regions.face_beyond(side) },
  }
}

// Returns none if no line has that label.
pub fn Sketch.line(self, label: Str) -> Line? {
  claim (result is none) == (@drawing.sides(label) is none)
  claim if result is some(found) {
    any line in @drawing.lines() {
      line.label == label and line.from == found.from and line.to == found.to
    }
  }

  claim if result is some(found) {
    every stroke: Text { found.strokes.has(stroke) == @runs_along(stroke, label) }
  }

  line = try @drawing.line_by_label.get(label)
  prove every stroke: Text {
    @runs_along(stroke, label)
      == (@stroke_by_label.get(stroke) is some(number) and @strokes_along[line].has(number))
  } by {
    course_has_line(self, stroke, line)
  }

  segment = @drawing.segments[line]
  strokes = @strokes_along[line]
    .map(number => @strokes[number].label)
    .filter(each => @stroke_by_label.has(each))
  Line { from: segment.from, to: segment.to, strokes }
}

// The remaining strokes that were run through a pin that isn't exactly on them, in the order that
// they were given.
pub fn Sketch.bent_strokes(self) -> List<Text> {
  @strokes.filter_map(stroke => {
    if stroke.is_bent and @stroke_by_label.has(stroke.label) { stroke.label } else { none }
  })
}

// Erases a line from the drawing, and so from every stroke that runs along it.
pub fn Sketch.erase(edit self, label: Str) -> Erased fails UnknownLine {
  claim fails == ((old @drawing).sides(label) is none)
  claim if fails { identical(self, old self) }
  claim @drawing.lines() == (old @drawing).lines().filter(line => line.label != label)
  claim if succeeds and (old @drawing).sides(label) is some(sides) { result.fits(sides) }
  claim if succeeds {
    every stroke: Text {
      @has_stroke(stroke) == (old self).has_stroke(stroke)
        and @course(stroke) == (old self).course(stroke).filter(line => line.label != label)
    }
  }

  outcome = @drawing.erase(label)
  prove every stroke: Text {
    @course(stroke) == (old self).course(stroke).filter(line => line.label != label)
  } by {
    course_loses_lines(old self, self, stroke, name => name == label)
  }

  outcome
}

// Erases a stroke's remaining lines from its start to its end, apart from those that another
// remaining stroke runs along.
pub fn Sketch.erase_stroke(edit self, label: Str) -> List<ErasedLine> fails UnknownStroke {
  claim fails == not (old self).has_stroke(label)
  claim if fails { identical(self, old self) }
  claim not @has_stroke(label)

  // No other stroke loses a line.
  claim every other: Text {
    other == label
      or (@has_stroke(other) == (old self).has_stroke(other)
        and @course(other) == (old self).course(other))
  }

  // The lines that only this stroke ran along are listed and gone, and no others are.
  claim if succeeds {
    every line: Text {
      is_named = result.any(each => each.label == line)
      is_named == (old self).runs_alone(label, line)
        and (@drawing.sides(line) is none) == (is_named or (old @drawing).sides(line) is none)
    }
  }

  number = @stroke_by_label.swap_remove(label) else fail UnknownStroke { label }
  var erased = List<ErasedLine>()
  for at, side in @strokes[number].sides {
    invariant every name: Text {
      erased.any(each => each.label == name)
        == ((old @drawing.line_by_label).get(name) is some(line)
          and has_line(@strokes[number].sides[..at], line)
          and is_unused(line, @strokes, @stroke_by_label))
    }

    invariant every name: Text {
      @drawing.line_by_label.has(name)
        == ((old @drawing.line_by_label).has(name) and not erased.any(each => each.label == name))
    }

    invariant identical(@drawing.segments, old @drawing.segments)
    invariant @strokes_along.size == @drawing.segments.size and are_along(@strokes, @strokes_along)
    invariant every _, other in @stroke_by_label {
      is_listed(other, @strokes[other].sides, @strokes_along)
    }

    edit along = @strokes_along[line_of(side)]
    drop_erased(edit along, @strokes, @stroke_by_label)
    prove along.is_empty() == is_unused(side / 2, @strokes, @stroke_by_label)
    if not along.is_empty() { continue }
    line = @drawing.segments[line_of(side)].label
    outcome = @drawing.erase(line) catch _ { continue }  // It was erased by itself before.
    erased.push(ErasedLine { label: line, outcome })
  }

  prove every other: Text { other == label or @course(other) == (old self).course(other) } by {
    if other != label {
      course_loses_lines(old self, self, other, _ => false)
      prove (old self).course(other).filter(_ => true) == (old self).course(other)
    }
  }

  prove every name: Text {
    (old self).runs_alone(label, name)
      == ((old @drawing.line_by_label).get(name) is some(line)
        and has_line(@strokes[number].sides, line)
        and is_unused(line, @strokes, @stroke_by_label))
  } by {
    alone_is_unused(old self, @stroke_by_label, label, name)
  }

  erased
}

// Drops erased strokes from the end of a line's list, which leaves it empty if none remain. Taking
// each out as it's erased would be slow where many strokes run together.
fn drop_erased(edit along: List<Int>, strokes: [Stroke], stroke_by_label: Map<Text, Int>) {
  claim along.is_prefix_of(old along)
  claim every at in along.size..old along.size {
    strokes.get((old along)[at]) is some(stroke) and not stroke_by_label.has(stroke.label)
  }

  claim if along.last() is some(last) { stroke_by_label.has(strokes[last].label) }

  while along.last() is some(last) and not stroke_by_label.has(strokes[last].label) { along.pop() }
}

// Clears the drawing's slivers. Each erased line is taken from every stroke that runs along it, and
// no stroke is erased.
pub fn Sketch.clear_slivers(edit self, limit: Area) -> List<ErasedLine> {
  claim not @drawing.has_sliver(limit)
  claim (old @drawing).has_sliver(limit) or (result.is_empty() and identical(self, old self))
  claim @drawing.spares_others(old @drawing, limit) and @drawing.is_left_by(old @drawing, result)
  claim @drawing.total_area()
    == (old @drawing).total_area() - (old @drawing).area_ending_in(outside, result)
  claim every stroke: Text {
    @has_stroke(stroke) == (old self).has_stroke(stroke)
      and @course(stroke)
        == (old self).course(stroke).filter(line => not has_label(result, line.label))
  }

  erased = @drawing.clear_slivers(limit)

  // This step keeps the search short.
  prove every name: Text {
    @drawing.line_by_label.has(name)
      == ((old @drawing.line_by_label).has(name) and not has_label(erased, name))
  } by {
    prove @drawing.line_by_label.has(name) == (@drawing.sides(name) is not none)
  }

  prove every stroke: Text {
    @course(stroke) == (old self).course(stroke).filter(line => not has_label(erased, line.label))
  } by {
    course_loses_lines(old self, self, stroke, name => has_label(erased, name))
  }

  erased
}
