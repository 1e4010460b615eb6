// Builds the segments that the scripts beside this file share. It has no main, so it isn't run.

import faces { Point, Segment }
import random

// A segment's label is its position in the list.
pub fn add(edit segments: List<Segment>, from: (Int, Int), to: (Int, Int)) {
  segments.push(Segment {
    label: "{segments.size}",
    from: Point { x: from.0, y: from.1 },
    to: Point { x: to.0, y: to.1 },
  })
}

pub fn add_ring(edit segments: List<Segment>, corners: [(Int, Int)]) {
  for at, corner in corners { add(edit segments, corner, corners[(at + 1) % corners.size]) }
}

// Adds the south, east, north and west walls, in that order and counterclockwise.
pub fn add_box(edit segments: List<Segment>, west: Int, south: Int, east: Int, north: Int) {
  add_ring(edit segments, [(west, south), (east, south), (east, north), (west, north)])
}

// A square of cells, each of area 1.
pub fn grid(cells: Int) -> List<Segment> {
  var segments = List<Segment>()
  for i in 0..=cells {
    for j in 0..cells {
      add(edit segments, (i, j), (i, j + 1))
      add(edit segments, (j, i), (j + 1, i))
    }
  }

  segments
}

// The order is the same on every run.
pub fn shuffled(take segments: List<Segment>) -> List<Segment> {
  var rng = random.new(1)
  rng.shuffle(edit segments)
  segments
}
