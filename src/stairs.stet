// Picks out spans that run right across an upright slab without crossing each other in it. These
// are in order from south to north, like stairs, so a binary search finds any place among them
// (Balaban). Unlike a grid, that works however long, slanted and close together they are.
// Upright spans need a rule of their own, which is in uprights.stet.

import ./geometry { turn }
import ./rounding { Span }
import ./uprights

// An upright line that's a hair west of x, or else a hair past it. No two spans meet on a boundary
// unless they run together.
pub data Boundary { x: Int, is_past: Bool }

Boundary is Ordered

pub fn just_before(x: Int) -> Boundary { Boundary { x, is_past: false } }
pub fn just_past(x: Int) -> Boundary { Boundary { x, is_past: true } }

pub data Slab { west: Boundary, east: Boundary }

// The widest slab that a span runs right across. A span is taken to stop a hair short of each end,
// so that spans which only share an end never seem to cross.
pub fn slab_of(span: Span) -> Slab {
  if span.is_upright() { return uprights.slab_of(span) }
  Slab { west: just_past(span.from.x), east: just_before(span.to.x) }
}

// Each span in `rest` either ends inside the slab, or crosses a stair there.
pub data Split { stairs: List<Span>, rest: List<Span> }

pub fn split(spans: [Span], slab: Slab) -> Split {
  var across = List<Span>(), stairs = List<Span>(), rest = List<Span>()
  for span in spans {
    own = slab_of(span)
    if own.west <= slab.west and slab.east <= own.east {
      across.push(span)
    } else {
      rest.push(span)
    }
  }

  across.sort_with((a, b) => is_under(a, b, slab.west))
  for span in across {
    if stairs.last() is some(top) and is_under(span, top, slab.east) {
      rest.push(span)
    } else {
      stairs.push(span)
    }
  }

  Split { stairs, rest }
}

// Whether a is south of b at a boundary that they both get to.
pub fn is_under(a: Span, b: Span, boundary: Boundary) -> Bool {
  // These two tests are only for speed. They save most of the dividing.
  if a.north() < b.south() { return true }
  if b.north() < a.south() { return false }

  if a.is_upright() or b.is_upright() { return uprights.is_under(a, b, boundary) }

  (a_height, b_height) = (height(a, boundary.x), height(b, boundary.x))
  if a_height.nearest != b_height.nearest { return a_height.nearest < b_height.nearest }
  (a_excess, b_excess) = (a_height.excess * b_height.run, b_height.excess * a_height.run)
  if a_excess != b_excess { return a_excess < b_excess }
  if boundary.is_past { is_steeper(b, a) } else { is_steeper(a, b) }
}

// Whether a rises faster than b, given that they meet.
fn is_steeper(a: Span, b: Span) -> Bool {
  turn(b.from, b.to, a.to) == :left or turn(b.from, b.to, a.from) == :right
}

// The number nearest + excess / run. The excess is at most half a run either way, so that its
// product with another run fits in an i128.
data Height { nearest: i128, excess: i128, run: i128 }

fn height(span: Span, x: Int) -> Height {
  require not span.is_upright()

  run = i128(span.to.x) - span.from.x
  total = (i128(span.to.x) - x) * span.from.y + (i128(x) - span.from.x) * span.to.y
  nearest = (total + run / 2).floor_div(run)
  Height { nearest, excess: total - nearest * run, run }
}
