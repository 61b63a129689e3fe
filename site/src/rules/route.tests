test "a route goes as far as its limit, and no further" {
  expect Route.along(Land(), 0, [1, 2, 3], 84).cells == [0, 1, 2, 3]
  expect Route.along(Land(), 0, [1, 2, 3], 83).cells == [0, 1, 2]
  expect Route.along(Land(), 0, [1, 2, 3], 0).end() == 0
}

test "a route stops at a gap, and at a river's bank" {
  var land = Land()
  land.cover(3, :river)
  expect Route.along(land, 0, [1, 7, 8], 500).cells == [0, 1]
  expect Route.along(land, 0, [1, 2, 3, 4], 500).cells == [0, 1, 2]
}
