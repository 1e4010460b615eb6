test "a fan runs counterclockwise from just past due south, however its lines were drawn" {
  center = Point { x: 0, y: 0 }
  compass = [(1, -9), (1, -1), (5, 0), (2, 2), (0, 1), (-1, 9), (-3, 0), (-1, -1), (0, -1)].map(
    ((x, y)) => Point { x, y }
  )

  is_inward = each(false, true)
  segments = [4, 8, 0, 6, 2, 7, 1, 5, 3].map(at => {
    (from, to) = if is_inward { (compass[at], center) } else { (center, compass[at]) }
    Segment { label: "{at}", from, to }
  })

  fan = sorted_spokes(segments).filter(spoke => spoke.from == center)
  expect fan.map(spoke => spoke.to) == compass
  expect fan.count(spoke => spoke.is_forward()) == 5
}

test "junctions come from west to east, and then from south to north" {
  segments = [
    Segment { label: "a", from: Point { x: 1, y: 5 }, to: Point { x: 1, y: 2 } },
    Segment { label: "b", from: Point { x: 0, y: 9 }, to: Point { x: 2, y: 0 } },
  ]

  sides = sorted_spokes(segments).map(spoke => spoke.side)
  expect sides == [left_side(1), right_side(0), left_side(0), right_side(1)]
}
