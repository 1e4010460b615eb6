// Proves that the rounding is exact. This is stated by the points along a stroke, and not by areas,
// so that it doesn't share any mistake of the code's.
part of rounding

// The fraction share / whole of the way along a stroke.
pub spec data Fraction { share: Int, whole: Int }

// Whether some point on the way from a to b rounds to the pin.
pub spec fn rounds_to(a: Point, b: Point, pin: Point) -> Bool {
  opaque

  any at: Fraction { rounds_at(a, b, at.share, at.whole, pin) }
}

pub spec fn rounds_at(a: Point, b: Point, share: Int, whole: Int, pin: Point) -> Bool {
  whole > 0
    and 0 <= share <= whole
    and rounds(a.x * whole + (b.x - a.x) * share, whole, pin.x)
    and rounds(a.y * whole + (b.y - a.y) * share, whole, pin.y)
}

// Whether numerator / whole is at most a half under the whole number, or less than a half over it.
spec fn rounds(numerator: Int, whole: Int, nearest: Int) -> Bool {
  -whole <= 2 * (numerator - nearest * whole) < whole
}

// It doesn't matter which way a stroke was drawn, and its ends round to themselves.
pub proof fn either_way(a: Point, b: Point) {
  claim rounds_to(a, b, a) and rounds_to(a, b, b)
  claim every pin: Point {
    if rounds_to(b, a, pin) { rounds_to(a, b, pin) }
  }

  rounds_there(a, b, Fraction { share: 0, whole: 1 }, a)
  rounds_there(a, b, Fraction { share: 1, whole: 1 }, b)
  prove every pin: Point {
    every at: Fraction {
      if rounds_at(b, a, at.share, at.whole, pin) { rounds_to(a, b, pin) }
    }
  } by {
    if rounds_at(b, a, at.share, at.whole, pin) {
      rounds_there(a, b, Fraction { share: at.whole - at.share, whole: at.whole }, pin)
    }
  }
}

proof fn rounds_there(a: Point, b: Point, at: Fraction, pin: Point) {
  require rounds_at(a, b, at.share, at.whole, pin)
  claim rounds_to(a, b, pin)
}

// Whether the endless line through a and b meets the pin's cell.
pub spec fn meets_cell(a: Point, b: Point, pin: Point) -> Bool {
  (area, length) = (signed_area(a, b, pin), b.x - a.x + max(b.y - a.y, a.y - b.y))
  -length < 2 * area and (2 * area < length or (2 * area == length and b.y < a.y))
}

spec fn is_in_box(a: Point, b: Point, pin: Point) -> Bool {
  a.x <= pin.x <= b.x and min(a.y, b.y) <= pin.y <= max(a.y, b.y)
}

proof fn reach_is_exact(a: Point, b: Point, pin: Point) {
  require a < b
  claim rounds_to(a, b, pin) == (is_in_box(a, b, pin) and meets_cell(a, b, pin))

  if is_in_box(a, b, pin) and meets_cell(a, b, pin) { none_is_made_up(a, b, pin) }
  prove every at: Fraction {
    if rounds_at(a, b, at.share, at.whole, pin) { is_in_box(a, b, pin) and meets_cell(a, b, pin) }
  } by {
    none_is_missed(a, b, at.share, at.whole, pin)
  }
}

// The span crosses one of the cell's diagonals, where it has gone as many blocks as the pin has.
proof fn none_is_made_up(a: Point, b: Point, pin: Point) {
  require a < b, is_in_box(a, b, pin), meets_cell(a, b, pin)
  claim rounds_to(a, b, pin)

  area = signed_area(a, b, pin)
  if b.y < a.y {
    (share, whole) = (pin.x - a.x + a.y - pin.y, b.x - a.x + a.y - b.y)
    prove a.x * whole + (b.x - a.x) * share - pin.x * whole == -area
    prove a.y * whole + (b.y - a.y) * share - pin.y * whole == -area
    rounds_there(a, b, Fraction { share, whole }, pin)
  } else {
    (share, whole) = (pin.x - a.x + pin.y - a.y, b.x - a.x + b.y - a.y)
    prove a.x * whole + (b.x - a.x) * share - pin.x * whole == area
    prove a.y * whole + (b.y - a.y) * share - pin.y * whole == -area
    rounds_there(a, b, Fraction { share, whole }, pin)
  }
}

proof fn none_is_missed(a: Point, b: Point, share: Int, whole: Int, pin: Point) {
  require a < b, rounds_at(a, b, share, whole, pin)
  claim is_in_box(a, b, pin) and meets_cell(a, b, pin)

  east = a.x * whole + (b.x - a.x) * share - pin.x * whole
  north = a.y * whole + (b.y - a.y) * share - pin.y * whole

  // The point is on the span, so the area comes only from how far the pin is from that point.
  prove signed_area(a, b, pin) * whole == (b.y - a.y) * east - (b.x - a.x) * north
  if a.x != b.x and a.y != b.y {
    area_is_small(b.x - a.x, b.y - a.y, east, north, whole, signed_area(a, b, pin))
  }
}

proof fn area_is_small(run: Int, rise: Int, east: Int, north: Int, whole: Int, area: Int) {
  require run > 0, rise != 0, area * whole == rise * east - run * north
  require -whole <= 2 * east < whole, -whole <= 2 * north < whole

  spec length = run + max(rise, -rise)
  claim -length < 2 * area and (2 * area < length or (2 * area == length and rise < 0))
}

// Whether the mean rounds to that number. The weights may both be negative.
spec fn is_mean(a: Int, a_weight: Int, b: Int, b_weight: Int, nearest: Int) -> Bool {
  (total, whole) = (a_weight * a + b_weight * b, a_weight + b_weight)
  if whole > 0 { rounds(total, whole, nearest) } else { rounds(-total, -whole, nearest) }
}

spec fn is_weighted_mean(a: Span, b: Span, pin: Point) -> Bool {
  (before, after) = (signed_area(b.from, b.to, a.from), signed_area(b.to, b.from, a.to))
  is_mean(a.from.x, after, a.to.x, before, pin.x)
    and is_mean(a.from.y, after, a.to.y, before, pin.y)
}

proof fn mean_is_crossing(a: Span, b: Span, pin: Point) {
  require clash(a.from, a.to, b.from, b.to) == :crossing, is_weighted_mean(a, b, pin)

  spec at = geometry.meeting_of(a.from, a.to, b.from, b.to)
  claim meet_at(a.from, a.to, b.from, b.to, at) and rounds_at(a.from, a.to, at.first, at.whole, pin)

  geometry.lines_meet(a.from, a.to, b.from, b.to)
}
