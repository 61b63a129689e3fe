import ../rules/grid
import ../rules/land { Land }
import ../rules/world { World }

test "a peddler's round has an arc for all seven days" {
  var world = World(Land(), 1)
  expect world.add_peddler(grid.nearest(20, 20))
  world.pass_days(14)
  colors = arcs(world.people[0], world.day).map(strand => strand.color)
  expect calendar.Weekday.all.filter(day => not colors.has(palette.day_color(day))) == []
}
