// What follows from a few turns about others. The order of spokes and the sweep rest on these.
part of geometry

// How far east a point is, if the plane leans so little that upright lines just tip over.
spec fn easting(point: Point) -> Int { point.x * (1 << 64) + point.y }

proof fn easting_keeps_order(a: Point, b: Point) {
  claim (a < b) == (easting(a) < easting(b))
  claim (a == b) == (easting(a) == easting(b))
}

// Three products that add up to nothing can't all lean the same way.
proof fn must_cancel(a: Int, x: Int, b: Int, y: Int, c: Int, z: Int) {
  require a * x + b * y + c * z == 0, x > 0, y > 0, z > 0
  claim (a > 0 or b > 0 or c > 0) == (a < 0 or b < 0 or c < 0)
}

// Three directions from one point can't turn the same way all round, if they're all forward or all
// backward.
pub proof fn no_full_circle(from: Point, a: Point, b: Point, c: Point) {
  require (from < a and from < b and from < c) or (a < from and b < from and c < from)

  spec turns = [signed_area(from, a, b), signed_area(from, b, c), signed_area(from, c, a)]
  claim (turns[0] > 0 or turns[1] > 0 or turns[2] > 0)
    == (turns[0] < 0 or turns[1] < 0 or turns[2] < 0)

  easting_keeps_order(from, a)
  easting_keeps_order(from, b)
  easting_keeps_order(from, c)
  (x, y, z) = (easting(c) - easting(from), easting(a) - easting(from), easting(b) - easting(from))
  prove turns[0] * x + turns[1] * y + turns[2] * z == 0
  if from < a {
    must_cancel(turns[0], x, turns[1], y, turns[2], z)
  } else {
    must_cancel(turns[0], -x, turns[1], -y, turns[2], -z)
  }
}

pub proof fn turn_back(a: Point, b: Point, c: Point) {
  claim signed_area(a, c, b) == -signed_area(a, b, c)
}
