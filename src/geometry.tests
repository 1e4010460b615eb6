import big

fn point(x: Int, y: Int) -> Point { Point { x, y } }

expect turn(point(0, 0), point(4, 0), point(1, 1)) == :left
expect turn(point(0, 0), point(4, 0), point(1, -1)) == :right
expect turn(point(0, 0), point(4, 2), point(6, 3)) == :straight

test "a turn is exact across the whole range of Int" {
  (low, high) = (Int.min_value(), Int.max_value())
  (start, end) = (point(low, low), point(high, high))
  expect turn(start, end, point(high - 1, high)) == :left
  expect turn(start, end, point(high - 1, high - 1)) == :straight
  expect turn(start, point(high, low), end) == :left
  expect turn(start, point(low, high), end) == :right
}

test "each kind of clash is told apart" {
  (a, b) = (point(0, 0), point(4, 0))
  expect clash(a, b, point(1, -1), point(2, 2)) == :crossing
  expect clash(a, b, point(2, 0), point(2, 2)) == :touching
  expect clash(a, b, point(4, -1), point(4, 1)) == :touching
  expect clash(a, b, point(3, 0), point(9, 0)) == :overlapping
  expect clash(a, b, a, b) == :overlapping
}

test "segments that meet end to end, or not at all, don't clash" {
  (a, b) = (point(0, 0), point(4, 0))
  expect clash(a, b, b, point(9, 0)) is none
  expect clash(a, b, a, point(4, 1)) is none
  expect clash(a, b, point(5, 0), point(9, 0)) is none
  expect clash(a, b, point(5, 0), point(5, 1)) is none
}

fn key_of(from: Point, to: Point) -> (i128, i128) { length_key(Segment { label: "", from, to }) }

test "lengths are told apart by a single unit in their squares" {
  origin = point(0, 0)
  expect key_of(origin, point(5, 0)) == key_of(point(3, 4), origin)
  expect key_of(origin, point(5, 0)) < key_of(origin, point(5, -1))
  expect key_of(origin, point(7, 1)) == key_of(origin, point(5, 5))

  (low, high) = (Int.min_value(), Int.max_value())
  expect key_of(point(low, 0), point(high, 0)) < key_of(point(low, 0), point(high, 1))
  expect key_of(point(low, low), point(high, high - 1)) < key_of(point(high, low), point(low, high))
}

test "a length's key is its square, for any ends" (from: Point, to: Point) {
  run = big.Integer.from_int(to.x).sub_int(from.x)
  rise = big.Integer.from_int(to.y).sub_int(from.y)
  (fours, rest) = key_of(from, to)
  expect 0 <= rest < 4
  expect big.Integer.from_i128(fours).mul_int(4).add_int(Int(rest))
    == run.mul(run).add(rise.mul(rise))
}
