// Builds the segments that the tests hand to the package, as lines or as strokes.

import random
import ./model
import /src/geometry { Point, Segment }
import /src/rounding { Span }

pub fn segment(label: Str, from: (Int, Int), to: (Int, Int)) -> Segment {
  Segment { label, from: Point { x: from.0, y: from.1 }, to: Point { x: to.0, y: to.1 } }
}

pub fn span(from: (Int, Int), to: (Int, Int)) -> Span {
  Span { from: Point { x: from.0, y: from.1 }, to: Point { x: to.0, y: to.1 } }
}

// Leaves out the strokes with no length.
pub fn spans_of(strokes: [Segment]) -> List<Span> {
  strokes.filter_map(stroke => Span.between(stroke.from, stroke.to))
}

pub fn reversed(line: Segment) -> Segment { Segment { ..line, from: line.to, to: line.from } }

// The same segments in a random order, with about half of them reversed.
pub fn jumbled(segments: [Segment], edit rng: random.Rng) -> List<Segment> {
  var mixed = segments.map(line => if rng.below(2) == 0 { line } else { reversed(line) })
  rng.shuffle(edit mixed)
  mixed
}

// The grid is small, so that segments often share ends, line up and stand upright.
pub type Tick = Int where 0 <= it <= 4

pub data GridSegment { from: (Tick, Tick), to: (Tick, Tick) }

// Labels each segment by its position, and leaves out those with no length.
pub fn segments_of(crowd: [GridSegment]) -> List<Segment> {
  List
    .filled_by(crowd.size, at => segment("{at}", crowd[at].from, crowd[at].to))
    .filter(each => each.from != each.to)
}

// A closed ring, whose lines are labeled with the name and their positions.
pub fn polygon(name: Str, corners: [(Int, Int)]) -> List<Segment> {
  List.filled_by(corners.size, at => {
    segment("{name}{at}", corners[at], corners[(at + 1) % corners.size])
  })
}

// Runs counterclockwise, so its lines are the south (0), east (1), north (2) and west (3) walls.
pub fn box(name: Str, west: Int, south: Int, east: Int, north: Int) -> List<Segment> {
  polygon(name, [(west, south), (east, south), (east, north), (west, north)])
}

// A drawing with no clashes. Random lines seldom make islands, so this has nested boxes too, with
// triangles and single lines that often start at their corners.
pub fn floor_plan(seed: u64) -> List<Segment> {
  var rng = random.new(seed), segments = List<Segment>()
  for room in 0..1 + rng.below(3) {
    (x, y, size) = (rng.below(12) - 6, rng.below(12) - 6, 1 + rng.below(3))
    for depth in 0..1 + rng.below(3) {
      reach = size + 2 * depth
      segments += box("box {room}.{depth}.", x - reach, y - reach, x + reach, y + reach)
    }
  }

  for shape in 0..rng.below(30) {
    corners = List.filled_by(2 + rng.below(2), _ => {
      corner = segments[rng.below(segments.size)].from
      if rng.below(2) == 0 { return (corner.x, corner.y) }
      (corner.x + rng.below(5) - 2, corner.y + rng.below(5) - 2)
    })

    segments += polygon("shape {shape}.", corners)
  }

  model.without_clashes(segments.filter(each => each.from != each.to))
}

// A floor plan never strays further than this from the origin.
const plot_reach = 80

// Some two thousand lines with no clashes, in a random order. Each street is a row of floor plans,
// in frames of its own. With the walls round the town, the sweep has several blocks of lines at
// once.
pub fn town(seed: u64) -> List<Segment> {
  var rng = random.new(seed), segments = List<Segment>()
  (streets, plots, pitch) = (3, 10, 2 * plot_reach + 10)
  (east, north) = (plots * pitch, streets * pitch)
  for depth in 1..=130 {
    segments += box("wall {depth}.", -depth, -depth, east + depth, north + depth)
  }

  for street in 0..streets {
    south = street * pitch
    for inset in 1..=rng.below(4) {
      segments += box(
        "frame {street}.{inset}.",
        inset,
        south + inset,
        east - inset,
        south + pitch - inset,
      )
    }

    for plot in 0..plots {
      center = Point { x: plot * pitch + pitch / 2, y: south + pitch / 2 }
      segments += floor_plan(u64(rng.below(1 << 32))).map(line => {
        Segment {
          label: "plot {street}.{plot} {line.label}",
          from: moved(line.from, center),
          to: moved(line.to, center),
        }
      })
    }
  }

  rng.shuffle(edit segments)
  segments
}

fn moved(point: Point, by: Point) -> Point { Point { x: point.x + by.x, y: point.y + by.y } }

// Strokes that cross, overlap and repeat, and some with no length. Their ends are in a few tight
// clusters, so that they pass close to each other's pins however long they are. The clusters may
// run together, or be as far apart as Int allows.
pub fn scribble(seed: u64, count: Int) -> List<Segment> {
  var rng = random.new(seed)
  (spread, reach) = (2 + rng.below(8), 1 << [0, 2, 4, 7, 15, 30, 31, 61, 62][rng.below(9)])
  places = [
    -reach,
    0,
    reach / 3,
    reach,
    if reach > 1 << 61 { Int.min_value() } else { 0 },
    if reach > 1 << 61 { Int.max_value() - spread + 1 } else { rng.below(reach) },
  ]

  clusters = List.filled_by(1 + rng.below(8), _ => (places[rng.below(6)], places[rng.below(6)]))
  ends = List.filled_by(2 * count, _ => {
    (x, y) = clusters[rng.below(clusters.size)]
    (x + rng.below(spread), y + rng.below(spread))
  })

  List.filled_by(count, at => segment("{at}", ends[2 * at], ends[2 * at + 1]))
}

// A box whose strokes are labeled with the name and "s", "e", "n" and "w".
pub fn compass_box(name: Str, west: Int, south: Int, east: Int, north: Int) -> List<Segment> {
  walls = box(name, west, south, east, north)
  List.filled_by(4, at => Segment { ..walls[at], label: name + ["s", "e", "n", "w"][at] })
}

// Four rooms, with each wall drawn as one stroke.
pub fn four_rooms() -> List<Segment> {
  compass_box("", 0, 0, 12, 8) + [
    segment("hall", (0, 4), (12, 4)),
    segment("bed", (5, 4), (5, 8)),
    segment("bath", (8, 0), (8, 4)),
  ]
}

// Two parcels that are each drawn whole, and share part of an edge.
pub fn two_parcels() -> List<Segment> {
  compass_box("a", 0, 0, 5, 5) + compass_box("b", 5, 2, 9, 8)
}

// A stroke that's labeled like another's line, and one with no length.
pub fn odd_labels() -> List<Segment> {
  [segment("a", (0, 0), (4, 0)), segment("a#1", (6, 0), (2, 0)), segment("dot", (1, 0), (1, 0))]
}

// Rows of square parcels, 1000 wide and turned off the axes. Each is drawn whole, and its corners
// are up to a unit out in x and in y.
pub fn parcels(seed: u64, across: Int) -> List<Segment> {
  var rng = random.new(seed), strokes = List<Segment>()
  for at in 0..across * across {
    (i, j) = (at / across, at % across)
    corners = [(i, j), (i + 1, j), (i + 1, j + 1), (i, j + 1)].map(((u, v)) => {
      (800 * u - 600 * v + rng.below(3) - 1, 600 * u + 800 * v + rng.below(3) - 1)
    })

    strokes += polygon("parcel {at}.", corners)
  }

  strokes
}
