// Ties a sketch's strokes to the lines of its drawing.
part of faces

// Whether each label that remains names its own stroke, and no other stroke has that label.
spec fn are_labeled(strokes: [Stroke], stroke_by_label: Map<Text, Int>) -> Bool {
  (every label, number in stroke_by_label {
    0 <= number < strokes.size and strokes[number].label == label
  })
    and every number, stroke in strokes {
      if stroke_by_label.get(stroke.label) is some(named) { named == number }
    }
}

spec fn has_line(sides: [Side], line: Int) -> Bool {
  any side in sides { side / 2 == line }
}

// Whether each stroke that's listed for a line runs along it.
spec fn are_along(strokes: [Stroke], strokes_along: [List<Int>]) -> Bool {
  every line, along in strokes_along {
    every number in along {
      0 <= number < strokes.size and has_line(strokes[number].sides, line)
    }
  }
}

// Whether a stroke is listed for each line that it runs along.
spec fn is_listed(number: Int, sides: [Side], strokes_along: [List<Int>]) -> Bool {
  every side in sides {
    0 <= side < 2 * strokes_along.size and strokes_along[side / 2].has(number)
  }
}

// Whether none of the strokes that remain runs along a line.
spec fn is_unused(line: Int, strokes: [Stroke], stroke_by_label: Map<Text, Int>) -> Bool {
  every _, number in stroke_by_label {
    not (strokes.get(number) is some(stroke) and has_line(stroke.sides, line))
  }
}

// A side's line, turned to have that side on its left.
spec fn turned(side: Side, lines: [Segment]) -> Segment {
  require 0 <= side < 2 * lines.size

  line = lines[side / 2]
  if side % 2 == 0 { line } else { Segment { ..line, from: line.to, to: line.from } }
}

spec fn course_of(sides: [Side], lines: [Segment], line_by_label: Map<Text, Int>) -> [Segment] {
  require every side in sides { 0 <= side < 2 * lines.size }

  sides.filter(side => line_by_label.has(lines[side / 2].label)).map(side => turned(side, lines))
}

spec fn leads(side: Side, from: Point, to: Point, lines: [Segment]) -> Bool {
  0 <= side < 2 * lines.size and turned(side, lines).from == from and turned(side, lines).to == to
}

// Whether the sides lead from each of the pins to the next.
spec fn follows(sides: [Side], pins: [Point], lines: [Segment]) -> Bool {
  sides.size == max(pins.size - 1, 0)
    and every at, side in sides { leads(side, pins[at], pins[at + 1], lines) }
}

spec fn Cut.is_indexed(self) -> Bool {
  every ends, line in @line_by_ends {
    0 <= line < @lines.size
      and (ends == (@lines[line].from, @lines[line].to)
        or ends == (@lines[line].to, @lines[line].from))
  }
}

spec fn Cut.is_traced(self) -> Bool {
  @strokes_along.size == @lines.size
    and are_along(@strokes, @strokes_along)
    and every number, stroke in @strokes { is_listed(number, stroke.sides, @strokes_along) }
}

proof fn course_has_line(sketch: Sketch, stroke: Str, line: Int) {
  require 0 <= line < sketch.drawing.segments.size

  spec label = sketch.drawing.segments[line].label
  claim sketch.runs_along(stroke, label)
    == (sketch.drawing.line_by_label.has(label)
      and sketch.stroke_by_label.get(stroke) is some(number)
      and has_line(sketch.strokes[number].sides, line))
}

proof fn course_is_chain(sketch: Sketch, number: Int, stroke: Segment, pins: [Point]) {
  require sketch.stroke_by_label.get(stroke.label) == number, routes.is_route_of(pins, stroke)
  require follows(sketch.strokes[number].sides, pins, sketch.drawing.segments)
  require every line in sketch.drawing.segments { sketch.drawing.line_by_label.has(line.label) }
  claim is_chain_of(sketch.course(stroke.label), stroke)

  prove sketch.course(stroke.label)
    == sketch.strokes[number].sides.map(side => turned(side, sketch.drawing.segments))
}

// A stroke's course loses just the lines that were erased, whichever call erased them. `is_gone`
// needn't be right about a line that no remaining stroke runs along.
proof fn course_loses_lines(before: Sketch, after: Sketch, stroke: Str, is_gone: fn(Str) -> Bool) {
  spec (was, now) = (before.drawing.line_by_label, after.drawing.line_by_label)

  require identical(after.strokes, before.strokes),
    after.stroke_by_label.get(stroke) == before.stroke_by_label.get(stroke)
  require identical(after.drawing.segments, before.drawing.segments)
  require every line, segment in before.drawing.segments {
    now.has(segment.label) == (was.has(segment.label) and not is_gone(segment.label))
      or is_unused(line, after.strokes, after.stroke_by_label)
  }

  claim after.course(stroke) == before.course(stroke).filter(line => not is_gone(line.label))

  if before.stroke_by_label.get(stroke) is some(number) {
    without_lines(before.strokes[number].sides, before.drawing.segments, was, now, is_gone)
  }
}

proof fn without_lines(
  sides: [Side],
  lines: [Segment],
  was: Map<Text, Int>,
  now: Map<Text, Int>,
  is_gone: fn(Str) -> Bool,
) {
  require every side in sides { 0 <= side < 2 * lines.size }
  require every side in sides {
    label = lines[side / 2].label
    now.has(label) == (was.has(label) and not is_gone(label))
  }

  claim course_of(sides, lines, now)
    == course_of(sides, lines, was).filter(line => not is_gone(line.label))

  if sides.size > 0 {
    without_lines(sides[..sides.size - 1], lines, was, now, is_gone)
    last_side(sides, lines, was)
  }
}

proof fn last_side(sides: [Side], lines: [Segment], line_by_label: Map<Text, Int>) {
  require sides.size > 0, every side in sides { 0 <= side < 2 * lines.size }

  spec last = turned(sides[sides.size - 1], lines)
  claim course_of(sides, lines, line_by_label)
    == course_of(sides[..sides.size - 1], lines, line_by_label)
      + if line_by_label.has(last.label) { [last] } else { [] }
}

// `others` is what remains of the sketch's strokes once the one with that label has gone.
proof fn alone_is_unused(sketch: Sketch, others: Map<Text, Int>, label: Str, name: Str) {
  require sketch.stroke_by_label.has(label)
  require every other: Text {
    others.get(other) == if other == label { none } else { sketch.stroke_by_label.get(other) }
  }

  spec sides = sketch.strokes[sketch.stroke_by_label[label]].sides
  claim sketch.runs_alone(label, name)
    == (sketch.drawing.line_by_label.get(name) is some(line)
      and has_line(sides, line)
      and is_unused(line, sketch.strokes, others))

  if sketch.drawing.line_by_label.get(name) is some(line) {
    prove every stroke: Text {
      sketch.runs_along(stroke, name)
        == (sketch.stroke_by_label.get(stroke) is some(number)
          and has_line(sketch.strokes[number].sides, line))
    } by {
      course_has_line(sketch, stroke, line)
    }
  }
}
