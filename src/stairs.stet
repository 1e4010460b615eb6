// Picks out spans that run right across an upright slab without crossing each other in it. These
// are in order from south to north, like stairs, so a binary search finds any place among them
// (Balaban). Unlike a grid, that works however long, slanted and close together they are.

import ./geometry { turn }
import ./rounding { Span }

// An upright line that's a hair west of x, or else a hair past it. No two spans meet on a boundary
// unless they run together.
pub data Boundary { x: Int, is_past: Bool }

Boundary is Ordered

// A span is taken to stop a hair short of each end, so that spans which only share an end never
// seem to cross. An upright one is taken to lean from one side of its x to the other.
pub fn first_boundary(span: Span) -> Boundary {
  Boundary { x: span.from.x, is_past: span.from.x < span.to.x }
}

pub fn last_boundary(span: Span) -> Boundary {
  Boundary { x: span.to.x, is_past: span.from.x == span.to.x }
}

// Each span in `rest` either ends between the two boundaries, or crosses a stair there.
pub data Split { stairs: List<Span>, rest: List<Span> }

pub fn split(spans: [Span], west: Boundary, east: Boundary) -> Split {
  var across = List<Span>(), stairs = List<Span>(), rest = List<Span>()
  for span in spans {
    if first_boundary(span) <= west and east <= last_boundary(span) {
      across.push(span)
    } else {
      rest.push(span)
    }
  }

  across.sort_with((a, b) => is_under(a, b, west))
  for span in across {
    if stairs.last() is some(top) and is_under(span, top, east) {
      rest.push(span)
    } else {
      stairs.push(span)
    }
  }

  Split { stairs, rest }
}

// Whether a is south of b at a boundary that they both get to.
pub fn is_under(a: Span, b: Span, boundary: Boundary) -> Bool {
  // This saves most of the dividing.
  if a.north() < b.south() { return true }
  if b.north() < a.south() { return false }

  (a_height, b_height) = (height(a, boundary), height(b, boundary))
  if a_height.nearest != b_height.nearest { return a_height.nearest < b_height.nearest }
  (a_excess, b_excess) = (a_height.excess * b_height.run, b_height.excess * a_height.run)
  if a_excess != b_excess { return a_excess < b_excess }

  // An upright span stops a hair short too, so it doesn't seem to cross what it only ends on.
  if a.is_upright() != b.is_upright() { return a.is_upright() == boundary.is_past }
  if boundary.is_past { is_steeper(b, a) } else { is_steeper(a, b) }
}

// Whether a rises faster than b, given that they meet.
fn is_steeper(a: Span, b: Span) -> Bool {
  turn(b.from, b.to, a.to) == :left or turn(b.from, b.to, a.from) == :right
}

// The number nearest + excess / run. The excess is at most half a run either way, so that its
// product with another run fits in an i128.
data Height { nearest: i128, excess: i128, run: i128 }

fn height(span: Span, boundary: Boundary) -> Height {
  run = i128(span.to.x) - span.from.x
  if run == 0 {
    return Height {
      nearest: if boundary.is_past { span.to.y } else { span.from.y },
      excess: 0,
      run: 1,
    }
  }

  total =
    (i128(span.to.x) - boundary.x) * span.from.y + (i128(boundary.x) - span.from.x) * span.to.y
  nearest = (total + run / 2).floor_div(run)
  Height { nearest, excess: total - nearest * run, run }
}
