// Ties a sketch's strokes to the lines of its drawing.
part of faces

// Whether each label that remains names its own stroke, and no other stroke has that label.
spec fn are_labeled(strokes: [Stroke], stroke_by_label: Map<Text, Int>) -> Bool {
  (every label, number in stroke_by_label {
    0 <= number < strokes.size and strokes[number].label == label
  })
    and every number, stroke in strokes {
      if stroke_by_label.get(stroke.label) is some(named) { named == number }
    }
}

spec fn has_line(sides: [Side], line: Int) -> Bool {
  any side in sides { side / 2 == line }
}

// Whether each stroke that's listed for a line runs along it.
spec fn are_along(strokes: [Stroke], strokes_along: [List<Int>]) -> Bool {
  every line, along in strokes_along {
    every number in along {
      0 <= number < strokes.size and has_line(strokes[number].sides, line)
    }
  }
}

// Whether a stroke is listed for each line that it runs along.
spec fn is_listed(number: Int, sides: [Side], strokes_along: [List<Int>]) -> Bool {
  every side in sides {
    0 <= side < 2 * strokes_along.size and strokes_along[side / 2].has(number)
  }
}

// A side's line, turned to have that side on its left.
spec fn turned(side: Side, lines: [Segment]) -> Segment {
  require 0 <= side < 2 * lines.size

  line = lines[side / 2]
  if side % 2 == 0 { line } else { Segment { ..line, from: line.to, to: line.from } }
}

spec fn leads(side: Side, from: Point, to: Point, lines: [Segment]) -> Bool {
  0 <= side < 2 * lines.size and turned(side, lines).from == from and turned(side, lines).to == to
}

// Whether the sides lead from each of the pins to the next.
spec fn follows(sides: [Side], pins: [Point], lines: [Segment]) -> Bool {
  sides.size == max(pins.size - 1, 0)
    and every at, side in sides { leads(side, pins[at], pins[at + 1], lines) }
}

spec fn Cut.is_indexed(self) -> Bool {
  every ends, line in @line_by_ends {
    0 <= line < @lines.size
      and (ends == (@lines[line].from, @lines[line].to)
        or ends == (@lines[line].to, @lines[line].from))
  }
}

spec fn Cut.is_traced(self) -> Bool {
  @strokes_along.size == @lines.size
    and are_along(@strokes, @strokes_along)
    and every number, stroke in @strokes { is_listed(number, stroke.sides, @strokes_along) }
}

proof fn course_has_line(sketch: Sketch, stroke: Str, line: Int) {
  require 0 <= line < sketch.drawing.segments.size

  spec label = sketch.drawing.segments[line].label
  claim sketch.runs_along(stroke, label)
    == (sketch.drawing.line_by_label.has(label)
      and sketch.stroke_by_label.get(stroke) is some(number)
      and has_line(sketch.strokes[number].sides, line))
}

proof fn course_is_chain(sketch: Sketch, number: Int, stroke: Segment, pins: [Point]) {
  require sketch.stroke_by_label.get(stroke.label) == number, routes.is_route_of(pins, stroke)
  require follows(sketch.strokes[number].sides, pins, sketch.drawing.segments)
  require every line in sketch.drawing.segments { sketch.drawing.line_by_label.has(line.label) }
  claim is_chain_of(sketch.course(stroke.label), stroke)

  prove sketch.course(stroke.label)
    == sketch.strokes[number].sides.map(side => turned(side, sketch.drawing.segments))
}
