// A slow version of how strokes are cut, for any coordinates. It follows the rules under "Strokes"
// in README.md and NOTES.md, and shares none of the package's code or methods.

import big { Integer }
import /src/geometry { Point, Segment }

// The strokes and lines that remain. Each stroke keeps all of its steps, as pairs of pins.
pub data Model { strokes: List<Routed>, lines: List<Segment> }

pub data Routed { label: Text, steps: List<(Point, Point)>, is_bent: Bool }

pub fn Model.new(strokes: [Segment]) -> Model {
  var model = Model { strokes: [], lines: [] }
  for at, pins in routes(strokes) {
    stroke = strokes[at]
    steps = List.filled_by(max(pins.size - 1, 0), step => (pins[step], pins[step + 1]))
    for step, (from, to) in steps {
      if not model.lines.any(line => joins(line, (from, to))) {
        model.lines.push(Segment { label: "{stroke.label}#{step + 1}", from, to })
      }
    }

    run = offset(stroke.from, stroke.to)
    is_bent = pins.any(pin => not determinant(run, offset(stroke.from, pin)).is_zero())
    model.strokes.push(Routed { label: stroke.label, steps, is_bent })
  }

  model
}

// A stroke's remaining lines, each turned to point along it.
pub fn Model.course(self, stroke: Routed) -> List<Segment> {
  stroke.steps.filter_map(step => {
    line = try @lines.first_where(each => joins(each, step))
    Segment { label: line.label, from: step.0, to: step.1 }
  })
}

pub fn Model.strokes_along(self, line: Segment) -> List<Text> {
  @strokes.filter(stroke => stroke.steps.any(step => joins(line, step))).map(stroke => stroke.label)
}

fn joins(line: Segment, step: (Point, Point)) -> Bool {
  step == (line.from, line.to) or step == (line.to, line.from)
}

// Each stroke's pins in order along it, found by trying every pair of strokes and every pin.
pub fn routes(strokes: [Segment]) -> List<List<Point>> {
  var pins = Set<Point>()
  for at, stroke in strokes {
    if stroke.from != stroke.to { pins.extend([stroke.from, stroke.to]) }
    pins.extend(strokes[..at].filter_map(earlier => crossing(earlier, stroke)))
  }

  strokes.map(stroke => {
    if stroke.from == stroke.to { return List<Point>() }
    var arrivals = pins.filter_map(pin => (try arrival(stroke, pin), pin))
    arrivals.sort_with((a, b) => a.0.compare(b.0) < 0)
    arrivals.map(each => each.1)
  })
}

// Solves for the fraction of the way along each stroke at which they meet, and rounds that point.
pub fn crossing(first: Segment, second: Segment) -> Point? {
  (run, other_run) = (offset(first.from, first.to), offset(second.from, second.to))
  gap = offset(first.from, second.from)
  sign = determinant(run, other_run).sign()
  whole = determinant(run, other_run).abs()
  shares = [determinant(gap, other_run).mul_int(sign), determinant(gap, run).mul_int(sign)]
  if shares.any(share => share.sign() <= 0 or share.compare(whole) >= 0) { return none }
  rounded_point(first, shares[0], whole)
}

// How far along the stroke a point first rounds to the pin, if any does. The unit is so short that
// the stroke only changes cells at every second one, or less often.
pub fn arrival(stroke: Segment, pin: Point) -> Integer? {
  (run, rise) = offset(stroke.from, stroke.to)
  (east, north) = offset(stroke.from, pin)
  whole = at_least_one(run).mul(at_least_one(rise)).mul_int(4)

  // It arrives at its start, or else on an edge of the pin's cell or just after one.
  var shares = [Integer.from_int(0)].list()
  for (gap, length) in [(east, run), (north, rise)] {
    edge = gap.mul_int(2).sub_int(length.sign()).mul(whole).div_rem_floor(length.mul_int(2))
      else continue
    shares.extend([edge.quotient, edge.quotient.add_int(1)])
  }

  shares.retain(share => share.sign() >= 0 and share.compare(whole) <= 0)
  shares.sort_with((a, b) => a.compare(b) < 0)
  shares.first_where(share => rounded_point(stroke, share, whole) == pin)
}

fn rounded_point(stroke: Segment, share: Integer, whole: Integer) -> Point {
  (run, rise) = offset(stroke.from, stroke.to)
  Point {
    x: rounded(whole.mul_int(stroke.from.x).add(run.mul(share)), whole),
    y: rounded(whole.mul_int(stroke.from.y).add(rise.mul(share)), whole),
  }
}

fn rounded(numerator: Integer, denominator: Integer) -> Int {
  division = numerator.div_rem_floor(denominator) else panic("a whole isn't 0")
  goes_up = division.remainder.mul_int(2).compare(denominator) >= 0
  division.quotient.add_int(Int(goes_up)).to_int() else panic("the point is on the stroke")
}

fn at_least_one(n: Integer) -> Integer {
  if n.is_zero() { Integer.from_int(1) } else { n.abs() }
}

fn offset(from: Point, to: Point) -> (Integer, Integer) {
  (Integer.from_int(to.x).sub_int(from.x), Integer.from_int(to.y).sub_int(from.y))
}

fn determinant(a: (Integer, Integer), b: (Integer, Integer)) -> Integer {
  a.0.mul(b.1).sub(a.1.mul(b.0))
}
