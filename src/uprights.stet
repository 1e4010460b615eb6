// Fits upright spans into the slabs of stairs.stet, by one rule: an upright span is taken to lean.
// Its foot is on the boundary just before its x, and its head is on the one just past it. So it
// changes places, in the thin slab between those, with every span that it crosses.
//
// That's enough to find each crossing. But leaning can also make a span change places with one that
// it doesn't cross, and each such pair is then tried in vain. The two parts that are marked as only
// for speed avoid that.

import ./geometry { Point, turn }
import ./rounding { Span }
import ./stairs { Boundary, Slab, just_before, just_past }

pub fn slab_of(upright: Span) -> Slab {
  Slab { west: just_before(upright.from.x), east: just_past(upright.from.x) }
}

fn end_on(upright: Span, boundary: Boundary) -> Point {
  if boundary.is_past { upright.to } else { upright.from }
}

// Whether a is south of b at a boundary that they both get to, where one or both are upright.
pub fn is_under(a: Span, b: Span, boundary: Boundary) -> Bool {
  if not b.is_upright() { return ends_under(a, b, boundary) }
  if not a.is_upright() { return not ends_under(b, a, boundary) }
  end_on(a, boundary).y < end_on(b, boundary).y
}

// Whether an upright span's end on the boundary is south of a span that isn't upright.
fn ends_under(upright: Span, other: Span, boundary: Boundary) -> Bool {
  match turn(other.from, other.to, end_on(upright, boundary)) {
    :left => false
    :right => true
    // This choice is only for speed. Like any span, an upright one stops a hair short, so its head
    // is under what it ends on, and its foot is over it.
    :straight => boundary.is_past
  }
}

// This is only for speed. It makes one span of upright ones that overlap, which between them have
// the same crossings. Otherwise each would change places with every other that lies inside it.
pub fn join_overlapping(spans: [Span]) -> List<Span> {
  var runs = List<Span>()
  for span in spans.filter(Span.is_upright).sorted_by(each => each.from) {
    if edit runs.last() is some(run) and span.from < run.to {
      run.to = max(run.to, span.to)
    } else {
      runs.push(span)
    }
  }

  spans.filter(span => not span.is_upright()) + runs
}
