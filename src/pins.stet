// Finds the pins, which are the ends of the spans and the rounded points where they cross.

import ./geometry { Point }
import ./rounding { Span, crossing }
import ./stairs { Boundary, Slab, Split, is_under, slab_of, split }
import ./uprights

// Returns each pin once, in order. The time grows with the spans and with the pairs that cross.
pub fn pins_of(spans: [Span]) -> List<Point> {
  claim result.is_sorted()

  var pins = Set<Point>(), boundaries = List<Boundary>()
  for span in spans {
    pins.extend([span.from, span.to])
    slab = slab_of(span)
    boundaries.extend([slab.west, slab.east])
  }

  boundaries.sort()
  boundaries.dedup()
  add_crossings(edit pins, uprights.join_overlapping(spans), boundaries)
  pins.keys().sorted()
}

// Adds the crossings between the first boundary and the last. Each span is in that slab for some
// way, and can only begin or end at one of the boundaries.
fn add_crossings(edit pins: Set<Point>, spans: [Span], boundaries: [Boundary]) {
  decreases boundaries.size
  claim terminates

  if spans.size < 2 { return }
  slab = Slab { west: boundaries[0], east: boundaries[boundaries.size - 1] }
  if boundaries.size <= 2 {
    add_swaps(edit pins, spans, slab)
    return
  }

  Split { stairs, rest } = split(spans, slab)
  for span in rest {
    (start, end) = (max(slab.west, slab_of(span).west), min(slab.east, slab_of(span).east))
    first = stairs.partition_point(stair => is_under(stair, span, start))
    last = stairs.partition_point(stair => is_under(stair, span, end))
    for stair in stairs[min(first, last)..max(first, last)] {
      if crossing(span, stair) is some(pin) { pins.add(pin) }
    }
  }

  half = boundaries.size / 2
  middle = boundaries[half]

  // allow(deep-input): each call has half of the boundaries.
  add_crossings(edit pins, rest.filter(span => slab_of(span).west < middle), boundaries[..half + 1])
  add_crossings(edit pins, rest.filter(span => slab_of(span).east > middle), boundaries[half..])
}

// Of spans that run right across a slab, two cross just if they change places. An insertion sort
// swaps each such pair once.
fn add_swaps(edit pins: Set<Point>, take spans: List<Span>, slab: Slab) {
  spans.sort_with((a, b) => is_under(a, b, slab.west))
  for next in 1..spans.size {
    var at = next
    while at > 0 and is_under(spans[at], spans[at - 1], slab.east) {
      if crossing(spans[at], spans[at - 1]) is some(pin) { pins.add(pin) }
      spans.swap(at, at - 1)
      at -= 1
    }
  }
}
