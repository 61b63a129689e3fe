import ./land { Land }
import ./world { World }

test "a village that's gone is kept for a week, and one on its site is another" {
  var world = World(Land(), 1)
  expect world.found_village(110) and world.add_peddler(110)
  world.pass_days(2)
  world.tick()
  world.paint(110, :grass)
  expect world.found_village(110)
  expect world.register.all.map(record => (record.id, record.first_whole_day, record.gone_on))
    == [(0, 0, some(2)), (1, 3, none)]
  expect world.register.all.map(record => record.farmers)
    == [List.filled_by(11, k => k), List.filled_by(11, k => 12 + k)]
  expect not world.register.still_stands(0) and world.register.still_stands(1)
  world.pass_days(7)
  expect world.register.find(0) is not none
  world.pass_days(1)
  expect world.register.find(0) is none and world.register.still_stands(1)
}
