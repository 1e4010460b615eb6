// Makes drawings for the tests.

import /src/geometry { Point, Segment }

pub fn segment(label: Str, from: (Int, Int), to: (Int, Int)) -> Segment {
  Segment { label, from: Point { x: from.0, y: from.1 }, to: Point { x: to.0, y: to.1 } }
}

// The grid is small, so that strokes often share ends, line up and stand upright.
pub type Tick = Int where 0 <= it <= 4

pub data Stroke { from: (Tick, Tick), to: (Tick, Tick) }

// Labels each stroke by its position, and leaves out those with no length.
pub fn segments_of(strokes: [Stroke]) -> List<Segment> {
  List
    .filled_by(strokes.size, at => segment("{at}", strokes[at].from, strokes[at].to))
    .filter(each => each.from != each.to)
}
