import ../rules/grid
import ../rules/land { Land }
import ../rules/world { World }

test "a peddler's round has an arc for all seven days" {
  var world = World(Land(), 1)
  expect world.add_peddler(grid.nearest(20, 20))
  world.pass_days(14)
  colors = arcs(world.people[0], world.day).map(strand => strand.color)
  expect calendar.Weekday.all.filter(day => not colors.has(palette.day_color(day))) == []
}

test "a round shows each walk of the last seven days, in that day's color" (seed: u8) {
  var world = World(Land(), Int(seed)), walks = List<(Size, Int, Vec2, Vec2)>()
  expect world.found_village(grid.nearest(20, 20)) and world.add_peddler(grid.nearest(24, 20))
  for day in 0..10 {
    mornings = world.people.map(someone => someone.place())
    world.pass_days(1)
    for at, someone in world.people {
      stop = someone.journey.stopping_place()
      if stop != mornings[at] {
        walks.insert(0, (day, at, center(mornings[at]), center(stop)))
      }
    }

    walks.retain(((when, _, _, _)) => when > day - 7)
    for at, someone in world.people {
      theirs = walks.filter(((_, walker, _, _)) => walker == at)
      expect arcs(someone, world.day)
        == theirs.flat_map(((when, _, from, to)) => arc(from, to, calendar.weekday_of(when)))
    }
  }
}
