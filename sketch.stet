// Assembles strokes as people draw them, by cutting them into lines that meet only at their ends.
//
//     sketch = faces.assemble_strokes(strokes)
//     rooms = sketch.drawing.faces()
//     steps = sketch.stroke("north wall")
part of faces

// A drawing, and the strokes that its lines were cut from. Strokes and lines are looked up apart,
// so a stroke may have the same label as a line.
pub type Sketch {
  pub readonly drawing: Drawing,
  // An erased stroke leaves `stroke_by_label`, but stays here so that the others keep their
  // numbers.
  strokes: List<Stroke>,
  stroke_by_label: Map<Text, Int>,
  // For each line, the numbers of the strokes that run along it, in order. Some may have been
  // erased.
  strokes_along: List<List<Int>>,
}

// `sides` has the side of each line that's on the stroke's left, from its start to its end. It
// keeps those that were erased.
data Stroke { label: Text, sides: List<Side>, is_bent: Bool }

// A line's label, and the faces beside it as seen along some stroke, which may run against it.
pub data Step { line: Text, sides: Sides }

// A line's ends, and the labels of the remaining strokes that run along it, in the order that they
// were given.
pub data Line { from: Point, to: Point, strokes: List<Text> }

pub data RepeatedStroke { label: Text }

RepeatedStroke is Shown {
  fn text(self) -> Text { "more than one stroke is labeled \"{@label}\"" }
}

// A line that was erased with its stroke, and what that did.
pub data ErasedLine { label: Text, outcome: Erased }

pub data UnknownStroke { label: Text }

UnknownStroke is Shown {
  fn text(self) -> Text { "no stroke is labeled \"{@label}\"" }
}

// Cuts the strokes into lines, and finds their faces. The strokes may cross, overlap, repeat or end
// anywhere. Each is run through every end and rounded crossing that some point of it rounds to.
pub fn assemble_strokes(strokes: [Segment]) -> Sketch fails RepeatedStroke {
  var stroke_by_label = Map<Text, Int>()
  for number, stroke in strokes {
    if stroke_by_label.has(stroke.label) { fail RepeatedStroke { label: stroke.label } }
    stroke_by_label[stroke.label] = number
  }

  cut = cut_into_lines(strokes, routes.routes_of(strokes))
  drawing = assemble(cut.lines) catch _ { panic("strokes are cut into lines that don't clash") }
  Sketch { drawing, strokes: cut.strokes, stroke_by_label, strokes_along: cut.strokes_along }
}

data Cut { lines: List<Segment>, strokes: List<Stroke>, strokes_along: List<List<Int>> }

// No two lines get the same label, since what follows a label's last # is always the step's number.
fn cut_into_lines(strokes: [Segment], all_pins: [List<Point>]) -> Cut {
  var cut = Cut { lines: [], strokes: [], strokes_along: [] }
  var line_by_ends = Map<(Point, Point), Int>()
  for number, stroke in strokes {
    pins = all_pins[number]
    var sides = List<Side>()
    for step in 1..pins.size {
      (from, to) = (pins[step - 1], pins[step])
      line = line_by_ends.get_or_insert((min(from, to), max(from, to)), cut.lines.size)
      if line == cut.lines.size {
        cut.lines.push(Segment { label: "{stroke.label}#{step}", from, to })
        cut.strokes_along.push([])
      }

      cut.strokes_along[line].push(number)
      sides.push(if cut.lines[line].from == from { left_side(line) } else { right_side(line) })
    }

    is_bent = pins.any(pin => geometry.turn(stroke.from, stroke.to, pin) != :straight)
    cut.strokes.push(Stroke { label: stroke.label, sides, is_bent })
  }

  cut
}

// A stroke's remaining lines, from its start to its end. Returns none if no stroke has that label.
pub fn Sketch.stroke(self, label: Str) -> List<Step>? {
  number = try @stroke_by_label.get(label)
  @strokes[number].sides.filter_map(side => @drawing.step_along(side))
}

// Returns none if the side's line was erased.
fn Drawing.step_along(self, side: Side) -> Step? {
  line = @segments[line_of(side)].label
  if not @line_by_label.has(line) { return none }
  Step {
    line,
    sides: Sides { left: @regions.face_of[side], right: @regions.face_of[opposite(side)] },
  }
}

// Returns none if no line has that label.
pub fn Sketch.line(self, label: Str) -> Line? {
  line = try @drawing.line_by_label.get(label)
  segment = @drawing.segments[line]
  strokes = @strokes_along[line]
    .map(number => @strokes[number].label)
    .filter(each => @stroke_by_label.has(each))
  Line { from: segment.from, to: segment.to, strokes }
}

// The remaining strokes that were run through a pin that isn't exactly on them, in the order that
// they were given.
pub fn Sketch.bent_strokes(self) -> List<Text> {
  @strokes.filter_map(stroke => {
    if stroke.is_bent and @stroke_by_label.has(stroke.label) { stroke.label } else { none }
  })
}

// Erases a line from the drawing, and so from every stroke that runs along it.
pub fn Sketch.erase(edit self, label: Str) -> Erased fails UnknownLine { @drawing.erase(label) }

// Erases a stroke's remaining lines from its start to its end, apart from those that another
// remaining stroke runs along.
pub fn Sketch.erase_stroke(edit self, label: Str) -> List<ErasedLine> fails UnknownStroke {
  number = @stroke_by_label.swap_remove(label) else fail UnknownStroke { label }
  var erased = List<ErasedLine>()
  for side in @strokes[number].sides {
    // Erased strokes are only dropped from the end of a list. That's enough to tell whether any
    // remain, and doesn't take a search each time that one of a line's many strokes goes.
    edit along = @strokes_along[line_of(side)]
    while along.last() is some(last) and not @stroke_by_label.has(@strokes[last].label) {
      along.pop()
    }

    if not along.is_empty() { continue }
    line = @drawing.segments[line_of(side)].label
    outcome = @drawing.erase(line) catch _ { continue }  // It was erased by itself before.
    erased.push(ErasedLine { label: line, outcome })
  }

  erased
}
