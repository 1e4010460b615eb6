// Rounds the points of a stroke to whole coordinates, with halves going up. The points that round
// to a pin make its cell, which is a unit square without its north and east edges. Everything here
// is exact for any coordinates.
part rounding_laws

import big
import ./geometry { Fractions, Point, clash, cross, meet_at, signed_area, turn }

// Where a stroke lies, whichever way it was drawn.
pub data Span { from: Point, to: Point } where from < to

// Returns none if the two ends are the same.
pub fn Span.between(a: Point, b: Point) -> Span? {
  if a < b { Span { from: a, to: b } } else if b < a { Span { from: b, to: a } } else { none }
}

pub fn Span.south(self) -> Int { min(@from.y, @to.y) }
pub fn Span.north(self) -> Int { max(@from.y, @to.y) }
pub fn Span.is_upright(self) -> Bool { @from.x == @to.x }

// Whether some point of the span rounds to the pin.
pub fn Span.reaches(self, pin: Point) -> Bool {
  claim never panics
  claim result == rounds_to(@from, @to, pin)

  proof reach_is_exact(@from, @to, pin)
  @from.x <= pin.x <= @to.x and @south() <= pin.y <= @north() and @passing(pin) == :through
}

pub type Passing = under | through | over

// How the span would pass a pin's cell if it went on for ever.
pub fn Span.passing(self, pin: Point) -> Passing {
  claim never panics
  claim (result == :through) == meets_cell(@from, @to, pin)

  area = doubled_area(@from, @to, pin) else {
    return if turn(@from, @to, pin) == :left { :under } else { :over }
  }

  // The area is half of this when the span just grazes a corner. Only the southwest corner is in
  // the cell, and only a falling span grazes that.
  length = (i128(@to.x) - @from.x) + (i128(@north()) - @south())
  most = if @to.y < @from.y { length / 2 } else { (length - 1) / 2 }
  if area > most { :under } else if area < -((length - 1) / 2) { :over } else { :through }
}

// Twice the signed area of a triangle, or none if that's too large for an i128.
fn doubled_area(a: Point, b: Point, c: Point) -> i128? {
  claim never panics
  claim if result is some(area) { area == signed_area(a, b, c) }
  claim if result is none { not (-(1 << 127) <= signed_area(a, b, c) < 1 << 127) }

  // Terms of opposite signs go first, so that no partial sum overflows unless the total does.
  (first, second, third) = (cross(a, b), cross(b, c), cross(c, a))
  if (first < 0) != (second < 0) { return (first + second).checked_add(third) }
  (try first.checked_add(third)).checked_add(second)
}

// The rounded point where each of two spans passes through the other, if they do.
pub fn crossing(a: Span, b: Span) -> Point? {
  claim if result is some(pin) {
    any at: Fractions {
      meet_at(a.from, a.to, b.from, b.to, at) and rounds_at(a.from, a.to, at.first, at.whole, pin)
    }
  }

  if clash(a.from, a.to, b.from, b.to) != :crossing { return none }
  pin = small_crossing(a, b) else large_crossing(a, b)
  proof mean_is_crossing(a, b, pin)
  pin
}

// The crossing is a mean of a's ends, each weighted by how far the other is from b. Returns none if
// the weights are too large to do that in an i128.
fn small_crossing(a: Span, b: Span) -> Point? {
  claim if result is some(pin) { is_weighted_mean(a, b, pin) }

  (before, after) = (try doubled_area(b.from, b.to, a.from), try doubled_area(b.to, b.from, a.to))
  limit: i128 = 1 << 61
  if not (-limit < before < limit and -limit < after < limit) { return none }
  Point {
    x: small_mean(a.from.x, after, a.to.x, before),
    y: small_mean(a.from.y, after, a.to.y, before),
  }
}

fn small_mean(a: Int, a_weight: i128, b: Int, b_weight: i128) -> Int {
  claim is_mean(a, a_weight, b, b_weight, result)

  whole = a_weight + b_weight
  Int((2 * (a_weight * a + b_weight * b) + whole).floor_div(2 * whole))
}

fn large_crossing(a: Span, b: Span) -> Point {
  claim is_weighted_mean(a, b, result)

  (before, after) = (large_area(b.from, b.to, a.from), large_area(b.to, b.from, a.to))
  Point {
    x: large_mean(a.from.x, after, a.to.x, before),
    y: large_mean(a.from.y, after, a.to.y, before),
  }
}

fn large_area(a: Point, b: Point, c: Point) -> big.Integer {
  claim result.value() == signed_area(a, b, c)

  big.Integer.from_i128(cross(a, b))
    .add(big.Integer.from_i128(cross(b, c)))
    .add(big.Integer.from_i128(cross(c, a)))
}

fn large_mean(a: Int, a_weight: big.Integer, b: Int, b_weight: big.Integer) -> Int {
  claim is_mean(a, a_weight.value(), b, b_weight.value(), result)

  whole = a_weight.add(b_weight)
  total = a_weight.mul_int(a).add(b_weight.mul_int(b))
  division = total.mul_int(2).add(whole).div_rem_floor(whole.mul_int(2))
    else panic("spans that cross aren't parallel")
  division.quotient.to_int() else panic("a crossing is between a span's ends")
}
