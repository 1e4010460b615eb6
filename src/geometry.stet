// Points and segments, and the tests on them that the rest of the package relies on. Each test is
// exact for any coordinates.
part geometry_laws, turn_laws

// Points are ordered by x, and then by y.
pub data Point { x: Int, y: Int }

Point is Ordered

Point is Shown {
  fn text(self) -> Text { "({@x}, {@y})" }
}

// A straight line between two points. Its left and right are as seen from `from`, looking at `to`,
// with the y axis pointing up.
pub data Segment { label: Text, from: Point, to: Point }

pub type Turn = left | straight | right

// Twice the area of the triangle that a and b make with the origin. It's negative if b is clockwise
// of a.
pub fn cross(a: Point, b: Point) -> i128 {
  claim never panics
  claim result == a.x * b.y - a.y * b.x

  i128(a.x) * b.y - i128(a.y) * b.x
}

// Twice the area of a triangle, which is negative if its corners run clockwise.
pub spec fn signed_area(a: Point, b: Point, c: Point) -> Int {
  (b.x - a.x) * (c.y - a.y) - (b.y - a.y) * (c.x - a.x)
}

// Says where c lies for someone who walks from a to b.
pub fn turn(a: Point, b: Point, c: Point) -> Turn {
  claim never panics
  claim (result == :left) == (signed_area(a, b, c) > 0)
  claim (result == :right) == (signed_area(a, b, c) < 0)

  // The usual product of differences can overflow an i128, so this compares the area that's swept
  // by way of b with the area that's swept directly. A sum that overflows outweighs any one term.
  first = cross(a, b)
  by_way_of_b = first.checked_add(cross(b, c)) else return if first > 0 { :left } else { :right }
  direct = cross(a, c)
  if by_way_of_b > direct { :left } else if by_way_of_b < direct { :right } else { :straight }
}

pub spec fn Segment.squared_length(self) -> Int {
  (@to.x - @from.x) * (@to.x - @from.x) + (@to.y - @from.y) * (@to.y - @from.y)
}

// Orders segments by their lengths. The square of a length can be too large for an i128, so this
// is how many fours are in it, and what's left over.
pub fn length_key(line: Segment) -> (i128, i128) {
  claim never panics
  claim 4 * result.0 + result.1 == line.squared_length() and 0 <= result.1 < 4

  (run, rise) = ((i128(line.to.x) - line.from.x).abs(), (i128(line.to.y) - line.from.y).abs())
  (fours_in_square(run) + fours_in_square(rise), run % 2 + rise % 2)
}

// What's left over is 1 if n is odd, and otherwise 0.
fn fours_in_square(n: i128) -> i128 {
  proved require 0 <= n < 1 << 64
  claim never panics
  claim 4 * result + n % 2 == n * n and 0 <= result < 1 << 126

  prove 0 <= (n / 2) * ((n + 1) / 2) <= (n / 2) * (1 << 63)
  (n / 2) * ((n + 1) / 2)
}

// The ways in which two segments can meet other than end to end.
pub type Clash =
  | crossing     // Each passes through the other.
  | touching     // One ends partway along the other.
  | overlapping  // They run together for some distance.

// Says how the segment from a to b clashes with the one from c to d, if it does. Each is given with
// its lesser end first.
pub fn clash(a: Point, b: Point, c: Point, d: Point) -> Clash? {
  require a < b, c < d

  (c_side, d_side) = (turn(a, b, c), turn(a, b, d))
  if c_side == :straight and d_side == :straight {
    return if a < d and c < b { :overlapping } else { none }
  }

  (a_side, b_side) = (turn(c, d, a), turn(c, d, b))
  if c_side == d_side or a_side == b_side { return none }

  // The segments have exactly one point in common.
  first_ends_there = a_side == :straight or b_side == :straight
  second_ends_there = c_side == :straight or d_side == :straight
  match (first_ends_there, second_ends_there) {
    (true, true) => none
    (false, false) => :crossing
    else => :touching
  }
}
