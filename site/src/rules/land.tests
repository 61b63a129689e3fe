fn trodden(times: Size) -> Land {
  var land = Land()
  land.tread(0, 1, :friday, times)
  land
}

test "feet wear a road on their own weekday, and make it quicker both ways" {
  land = trodden(20)
  expect land.wear_on(grid.link(0, 1), :friday) == 20 * footprint
  expect land.wear_on(grid.link(0, 1), :monday) == 0
  expect [land.step_minutes(0, 1), land.step_minutes(1, 0), land.step_minutes(1, 2)] == [20, 20, 28]
}

test "a road that nobody uses lasts some weeks, and then grows over" {
  var land = trodden(20)
  for _ in 0..21 { land.regrow() }
  expect land.step_minutes(0, 1) == 24
  for _ in 0..100 { land.regrow() }
  expect land.traffic(0) == 0
}

test "a river washes out a road, and can be left but not entered" {
  var land = trodden(20)
  land.cover(1, :river)
  expect land.traffic(0) == 0
  expect not land.can_step(0, 1) and land.can_step(1, 0)
  land.cover(1, :ford)
  expect land.can_step(0, 1) and land.step_minutes(0, 1) == 34
}

test "only a busy ford gets a bridge" {
  var land = trodden(90)
  land.cover(1, :ford)
  land.cover(5, :ford)
  expect land.build_bridges() == [1]
  expect land.ground[1] == :bridge and land.ground[5] == :ford
}

test "there is no room to trade on a bank, beside a field or at the edge" {
  var land = Land()
  land.cover(102, :river)
  land.cover(106, :fields)
  expect [4, 103, 104, 105].map(cell => land.has_room_to_trade(cell)) == [false, false, true, false]
}

test "a step is slowed by the ground at each of its ends" {
  (ground, one_end, both_ends) = each(
    (Ground.woods, 38, 48),
    (Ground.river, 48, 68),
    (Ground.bridge, 28, 28),
    (Ground.fields, 28, 28),
  )
  var land = Land()
  land.cover(1, ground)
  land.cover(2, ground)
  expect [land.step_minutes(0, 1), land.step_minutes(1, 0), land.step_minutes(1, 2)]
    == [one_end, one_end, both_ends]
}
