import /tests/inputs { span }

test "spans that meet change places from one side of that x to the other" {
  (rising, falling) = (span((0, 0), (2, 1)), span((0, 1), (2, 0)))
  expect is_under(rising, falling, Boundary { x: 1, is_past: false })
  expect is_under(falling, rising, Boundary { x: 1, is_past: true })
}

test "a span that ends on another stays on its own side of it" {
  (floor, boundary) = (span((0, 0), (4, 0)), Boundary { x: 2, is_past: false })
  expect is_under(span((0, -1), (2, 0)), floor, boundary)
    and is_under(floor, span((0, 1), (2, 0)), boundary)
}

test "so does an upright one, at either end and whatever the other's slope" {
  (rise, boundary) = (each(-9, 0, 9), Boundary { x: 2, is_past: each(false, true) })
  (floor, over, under) = (span((0, -rise), (4, rise)), span((2, 0), (2, 3)), span((2, -3), (2, 0)))
  expect is_under(floor, over, boundary) and not is_under(over, floor, boundary)
  expect is_under(under, floor, boundary) and not is_under(floor, under, boundary)
}

test "an upright span leans, so it changes places with one that it crosses" {
  (post, rail) = (span((2, 0), (2, 9)), span((0, 3), (4, each(-2, 3, 14))))
  Slab { west, east } = slab_of(post)
  expect west == just_before(2) and east == just_past(2)
  expect is_under(post, rail, west) and not is_under(rail, post, west)
  expect is_under(rail, post, east) and not is_under(post, rail, east)
}

test "heights are told apart across the whole range of Int" {
  (low, high) = (Int.min_value(), Int.max_value())
  (longer, shorter) = (span((low, low), (high, low + 1)), span((low, low), (high - 1, low + 1)))
  boundary = Boundary { x: each(low + 1, -1, 0, high - 2), is_past: each(false, true) }
  expect is_under(longer, shorter, boundary) and not is_under(shorter, longer, boundary)
}

test "spans that share an end or run together are all stairs" {
  fan = [span((0, 0), (9, 4)), span((0, 4), (9, 4)), span((0, 4), (9, 4)), span((0, 4), (9, 8))]
  others = [span((1, 0), (9, 0)), span((0, 5), (9, 0))]
  found = split(others + fan.reversed(), slab_of(fan[0]))
  expect found == Split { stairs: fan, rest: others }
}
