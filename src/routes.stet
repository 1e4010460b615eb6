// Finds the pins that each stroke runs through.

import ./geometry { Point, Segment }
import ./pins { pins_of }
import ./rounding { Span, rounds_to }
import ./stairs { Slab, just_before, just_past }

// The pins that each span reaches, other than its own ends, in no order.
type Stops = Map<Span, List<Point>>

spec fn are_reached(stops: Stops) -> Bool {
  every span, pins in stops {
    every pin in pins { rounds_to(span.from, span.to, pin) }
  }
}

// Whether the pins lead from the stroke's start to its end, and some point of it rounds to each.
pub spec fn is_route_of(pins: [Point], stroke: Segment) -> Bool {
  if stroke.from == stroke.to { return pins.size == 0 }
  pins.size >= 2
    and pins[0] == stroke.from
    and pins[pins.size - 1] == stroke.to
    and every pin in pins { rounds_to(stroke.from, stroke.to, pin) }
}

// Returns each stroke's pins, from its start to its end. A stroke with no length has none.
pub fn routes_of(strokes: [Segment]) -> List<List<Point>> {
  claim result.size == strokes.size and every at, pins in result { is_route_of(pins, strokes[at]) }

  // Strokes that repeat are only searched once.
  var spans = strokes.filter_map(stroke => Span.between(stroke.from, stroke.to))
  spans.sort_by(span => (span.from, span.to))
  spans.dedup()

  var stops = Stops()
  add_stops(edit stops, spans, pins_of(spans))
  strokes.map(stroke => route_of(stroke, stops))
}

fn route_of(stroke: Segment, stops: Stops) -> List<Point> {
  proved require are_reached(stops)
  claim is_route_of(result, stroke)

  proof rounding.either_way(stroke.from, stroke.to)
  span = Span.between(stroke.from, stroke.to) else return []
  var route: List<Point> = [stroke.from]
  if stops.get(span) is some(pins) {
    route.append(pins.sorted_by(pin => blocks_between(stroke.from, pin)))
  }

  route.push(stroke.to)
  route
}

// Rounding never turns a stroke back in x or in y, so this grows from each of its pins to the next.
fn blocks_between(a: Point, b: Point) -> i128 { (i128(a.x) - b.x).abs() + (i128(a.y) - b.y).abs() }

// Each span gets as far east as the first pin, and as far west as the last.
fn add_stops(edit stops: Stops, spans: [Span], pins: [Point]) {
  proved require pins.is_sorted()
  decreases pins.size
  claim terminates
  claim if are_reached(old stops) { are_reached(stops) }

  if spans.is_empty() or pins.is_empty() { return }
  (west, east) = (pins[0].x, pins[pins.size - 1].x)
  if west == east {
    for span in spans { add_column(edit stops, span, pins) }
    return
  }

  // The cells stick out past the pins, so the stairs have to go on for a unit more each way. No
  // span can do that at either end of Int, so there the stairs are skipped. They're only for speed,
  // since each span that isn't one is tried again on each half of the pins.
  rest = if west > Int.min_value() and east < Int.max_value() {
    split = stairs.split(spans, Slab { west: just_past(west - 1), east: just_before(east + 1) })
    for pin in pins { add_pin(edit stops, split.stairs, pin) }
    split.rest
  } else {
    copy spans
  }

  middle = min(pins[pins.size / 2].x, east - 1)
  half = pins.partition_point(pin => pin.x <= middle)
  for part in [pins[..half], pins[half..]] {
    near = rest.filter(span => span.from.x <= part[part.size - 1].x and part[0].x <= span.to.x)

    // allow(deep-input): two levels down, a call has at most half of the pins, or just one x.
    add_stops(edit stops, near, part)
  }
}

// The stairs that reach a pin are next to each other.
fn add_pin(edit stops: Stops, stairs: [Span], pin: Point) {
  claim if are_reached(old stops) { are_reached(stops) }

  for span in stairs[stairs.partition_point(stair => stair.passing(pin) == :under)..] {
    if not span.reaches(pin) { break }
    stops.get_or_insert(span, []).push(pin)
  }
}

// So are the pins of one x that a span reaches.
fn add_column(edit stops: Stops, span: Span, pins: [Point]) {
  claim if are_reached(old stops) { are_reached(stops) }

  start = pins.partition_point(pin => pin.y < span.south() or span.passing(pin) == :over)
  for pin in pins[start..] {
    if not span.reaches(pin) { break }
    if pin != span.from and pin != span.to { stops.get_or_insert(span, []).push(pin) }
  }
}
