// Finds the pins, which are the ends of the spans and the rounded points where they cross.

import ./geometry { Point }
import ./rounding { Span, crossing }
import ./stairs { Boundary, first_boundary, is_under, last_boundary }

// Returns each pin once, in order. The time grows with the spans and with the pairs that cross.
pub fn pins_of(spans: [Span]) -> List<Point> {
  claim result.is_sorted()

  var pins = Set<Point>(), boundaries = List<Boundary>()
  for span in spans {
    pins.extend([span.from, span.to])
    boundaries.extend([first_boundary(span), last_boundary(span)])
  }

  boundaries.sort()
  boundaries.dedup()
  add_crossings(edit pins, join_uprights(spans), boundaries)
  pins.keys().sorted()
}

// Makes one span of upright ones that overlap, which between them have the same crossings. Each is
// taken to lean, so otherwise it would seem to cross every other that lies inside it.
fn join_uprights(spans: [Span]) -> List<Span> {
  var runs = List<Span>()
  for span in spans.filter(Span.is_upright).sorted_by(each => each.from) {
    if edit runs.last() is some(run) and span.from < run.to {
      run.to = max(run.to, span.to)
    } else {
      runs.push(span)
    }
  }

  spans.filter(span => not span.is_upright()) + runs
}

// Adds the crossings between the first boundary and the last. Each span is in that slab for some
// way, and can only begin or end at one of the boundaries.
fn add_crossings(edit pins: Set<Point>, spans: [Span], boundaries: [Boundary]) {
  decreases boundaries.size
  claim terminates

  if spans.size < 2 { return }
  (west, east) = (boundaries[0], boundaries[boundaries.size - 1])
  if boundaries.size <= 2 {
    add_swaps(edit pins, spans, west, east)
    return
  }

  split = stairs.split(spans, west, east)
  for span in split.rest {
    (start, end) = (max(west, first_boundary(span)), min(east, last_boundary(span)))
    first = split.stairs.partition_point(stair => is_under(stair, span, start))
    last = split.stairs.partition_point(stair => is_under(stair, span, end))
    for stair in split.stairs[min(first, last)..max(first, last)] {
      if crossing(span, stair) is some(pin) { pins.add(pin) }
    }
  }

  half = boundaries.size / 2
  middle = boundaries[half]

  // allow(deep-input): each call has half of the boundaries.
  add_crossings(
    edit pins,
    split.rest.filter(span => first_boundary(span) < middle),
    boundaries[..half + 1],
  )
  add_crossings(
    edit pins,
    split.rest.filter(span => last_boundary(span) > middle),
    boundaries[half..],
  )
}

// Of spans that run right across a slab, two cross just if they change places. An insertion sort
// swaps each such pair once.
fn add_swaps(edit pins: Set<Point>, take spans: List<Span>, west: Boundary, east: Boundary) {
  spans.sort_with((a, b) => is_under(a, b, west))
  for next in 1..spans.size {
    var at = next
    while at > 0 and is_under(spans[at], spans[at - 1], east) {
      if crossing(spans[at], spans[at - 1]) is some(pin) { pins.add(pin) }
      spans.swap(at, at - 1)
      at -= 1
    }
  }
}
