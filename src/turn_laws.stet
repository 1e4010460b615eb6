// What follows from a few turns about others. The order of spokes and the sweep rest on these.
part of geometry

// How far east a point is, if the plane leans so little that upright lines just tip over.
spec fn easting(point: Point) -> Int { point.x * (1 << 64) + point.y }

proof fn easting_keeps_order(a: Point, b: Point) {
  claim (a < b) == (easting(a) < easting(b))
  claim (a == b) == (easting(a) == easting(b))
}

// Three directions from one point can't turn the same way all round, if they're all forward or all
// backward.
pub proof fn no_full_circle(from: Point, a: Point, b: Point, c: Point) {
  require (from < a and from < b and from < c) or (a < from and b < from and c < from)

  spec turns = [signed_area(from, a, b), signed_area(from, b, c), signed_area(from, c, a)]
  claim (turns[0] > 0 or turns[1] > 0 or turns[2] > 0)
    == (turns[0] < 0 or turns[1] < 0 or turns[2] < 0)

  easting_keeps_order(from, a)
  easting_keeps_order(from, b)
  easting_keeps_order(from, c)
  (x, y, z) = (easting(c) - easting(from), easting(a) - easting(from), easting(b) - easting(from))
  prove turns[0] * x + turns[1] * y + turns[2] * z == 0
}

// The rest is about two segments, from a to b and from c to d, each with its lesser end first.

// Whether the first is under the other, judged where the later one begins.
pub spec fn begins_under(a: Point, b: Point, c: Point, d: Point) -> Bool {
  if a < c {
    signed_area(a, b, c) > 0
  } else if c < a {
    signed_area(c, d, a) < 0
  } else {
    signed_area(a, b, d) > 0
  }
}

// The same, judged where the earlier one ends. They may end together.
pub spec fn ends_under(a: Point, b: Point, c: Point, d: Point) -> Bool {
  if b < d { signed_area(c, d, b) < 0 } else if d < b { signed_area(a, b, d) > 0 } else { true }
}

pub spec fn Segment.lesser_end(self) -> Point {
  if @from < @to { @from } else { @to }
}

pub spec fn Segment.greater_end(self) -> Point {
  if @from < @to { @to } else { @from }
}

// Of two segments that run alongside and are apart.
pub spec fn Segment.is_under(self, other: Segment) -> Bool {
  begins_under(@lesser_end(), @greater_end(), other.lesser_end(), other.greater_end())
}

pub spec fn Segment.passes_under(self, point: Point) -> Bool {
  @lesser_end() < point < @greater_end() and signed_area(@lesser_end(), @greater_end(), point) > 0
}

// Segments that run alongside are apart just if they end in the order that they begin.
pub proof fn order_is_kept(a: Point, b: Point, c: Point, d: Point) {
  require a < b, c < d, a < d, c < b, begins_under(a, b, c, d)
  claim are_apart(a, b, c, d) == ends_under(a, b, c, d)

  clash_is_exact(a, b, c, d)
  turns_balance(a, b, c, d)
}

// Which side of one segment the other's ends are on limits which side of that its own ends are on.
proof fn turns_balance(a: Point, b: Point, c: Point, d: Point) {
  require c < d, a < b

  spec (to_c, to_d) = (signed_area(a, b, c), signed_area(a, b, d))
  claim cancel(weighted(to_c, a, d), weighted(to_d, c, a), signed_area(c, d, a))
  claim cancel(weighted(to_c, b, d), weighted(to_d, c, b), signed_area(c, d, b))

  heights_add_up(a, b, c, d, b)
  keeps_sign(to_c, a, d)
  keeps_sign(to_d, c, a)
  keeps_sign(signed_area(c, d, a), a, b)
  keeps_sign(to_c, b, d)
  keeps_sign(to_d, c, b)
}

// A number with the sign of the area times the distance east from one point to the other.
spec fn weighted(area: Int, from: Point, to: Point) -> Int {
  if from < to { area } else if to < from { -area } else { 0 }
}

spec fn cancel(a: Int, b: Int, c: Int) -> Bool {
  (a > 0 or b > 0 or c > 0) == (a < 0 or b < 0 or c < 0)
}

proof fn keeps_sign(area: Int, from: Point, to: Point) {
  claim (area * (easting(to) - easting(from)) > 0) == (weighted(area, from, to) > 0)
  claim (area * (easting(to) - easting(from)) < 0) == (weighted(area, from, to) < 0)

  easting_keeps_order(from, to)
}

// Segments that follow one another are apart.
pub proof fn one_after_another(a: Point, b: Point, c: Point, d: Point) {
  require a < b, b <= c, c < d
  claim are_apart(a, b, c, d)
}

// A segment that begins partway along another isn't apart from it.
pub proof fn begins_partway(a: Point, b: Point, c: Point, d: Point) {
  require a < b, c < a, a < d, signed_area(c, d, a) == 0
  claim not are_apart(a, b, c, d)

  clash_is_exact(a, b, c, d)
  turns_balance(a, b, c, d)
}

// A point's height over one segment is its height over another, plus that one's height there.
proof fn heights_add_up(a: Point, b: Point, c: Point, d: Point, point: Point) {
  claim signed_area(a, b, point) * (easting(d) - easting(c))
    == signed_area(a, b, c) * (easting(d) - easting(point))
      + signed_area(a, b, d) * (easting(point) - easting(c))
      + signed_area(c, d, point) * (easting(b) - easting(a))
}

// Where both segments pass, a point that isn't under the upper one is over the lower one, unless
// they end there together.
pub proof fn over_both(a: Point, b: Point, c: Point, d: Point, point: Point) {
  require a < point, point <= b, c < point, point <= d
  require begins_under(a, b, c, d), ends_under(a, b, c, d), signed_area(c, d, point) >= 0
  claim signed_area(a, b, point) > 0 or (point == b and point == d)

  // A line from the later beginning to the earlier end runs between the two.
  (west, east) = (if a < c { c } else { a }, if b < d { b } else { d })
  leans(c, d, west, east, point, -1)
  leans(a, b, west, east, point, 1)
}

// If c and d are on one side of the first segment, so is a point that's beyond the line between
// them.
proof fn leans(a: Point, b: Point, c: Point, d: Point, point: Point, way: Int) {
  require a < b, c < point, point <= d, way == 1 or way == -1

  spec (west, east) = (way * signed_area(a, b, c), way * signed_area(a, b, d))
  spec (beyond, height) = (way * signed_area(c, d, point), way * signed_area(a, b, point))
  claim if west >= 0 and east >= 0 and beyond >= 0 {
    height >= 0 and (height > 0 or (beyond == 0 and east == 0 and (west == 0 or point == d)))
  }

  heights_add_up(a, b, c, d, point)  // The height is a weighted sum of the other three.
  easting_keeps_order(a, b)          // The weight of `beyond` is positive.
  easting_keeps_order(c, point)      // So is that of `east`.
  easting_keeps_order(point, d)      // That of `west` is zero only at d.

  // This keeps the search short, which matters to an importer, who has no saved proofs.
  (ahead, behind, width) =
    (easting(d) - easting(point), easting(point) - easting(c), easting(b) - easting(a))
  if west >= 0 and east >= 0 and beyond >= 0 {
    sum_of_products(height, west, ahead, east, behind, beyond, width)
  }
}

proof fn sum_of_products(total: Int, a: Int, x: Int, b: Int, y: Int, c: Int, z: Int) {
  require total * (x + y) == a * x + b * y + c * z
  require a >= 0, x >= 0, b >= 0, y > 0, c >= 0, z > 0
  claim total >= 0 and (total > 0 or (b == 0 and c == 0 and (a == 0 or x == 0)))
}
