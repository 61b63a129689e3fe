import ../rules/grid
import ../rules/land { Land }
import ../rules/world { World }

test "a peddler's round has all seven days' colors" {
  var world = World(Land(), 1)
  expect world.add_peddler(grid.nearest(20, 20))
  world.pass_days(14)
  colors = of(world.people[0], world).map(strand => strand.color)
  expect calendar.Weekday.all.filter(day => not colors.has(palette.day_color(day))) == []
}

test "a farmer has an arc for each outing of the last seven days, in that day's color" (seed: u8) {
  var world = World(Land(), Int(seed)), walks = List<(Size, Int, Vec2, Vec2)>()
  expect world.found_village(grid.nearest(20, 20)) and world.add_peddler(grid.nearest(24, 20))
  for day in 0..10 {
    mornings = world.people.map(someone => someone.place())
    world.pass_days(1)
    for at, someone in world.people {
      stop = someone.journey.stopping_place()
      if stop != mornings[at] {
        walks.insert(0, (day, at, center(mornings[at]), center(stop)))
      }
    }

    walks.retain(((when, _, _, _)) => when > day - 7)
    for at, someone in world.people[..11] {
      theirs = walks.filter(((_, walker, _, _)) => walker == at)
      expect of(someone, world)
        == theirs.flat_map(((when, _, from, to)) => arc(from, to, calendar.weekday_of(when)))
    }
  }
}

fn strands_of(all: [Strand], day: Weekday) -> List<Strand> {
  all.filter(strand => strand.color == palette.day_color(day))
}

test "a peddler's round is an unbroken thread through the cells that they walked" (seed: u8) {
  var world = World(Land(), Int(seed))
  expect world.add_peddler(grid.nearest(24, 20))
  world.pass_days(9)
  drawn = of(world.people[0], world)
  for walk in world.walks.select(Selection {}, world.day) {
    strands = strands_of(drawn, walk.day)
    (pieces, arrows) = (strands[..walk.cells.size], strands[walk.cells.size..])
    for at, cell in walk.cells {
      expect (pieces[at].bend - center(cell)).length() < 0.9
      if at > 0 { expect pieces[at - 1].to.at == pieces[at].from.at }
    }

    expect not arrows.is_empty() and arrows.all(strand => strand.to.width == 0)
  }
}

test "days that share a road have lanes side by side, and arrows point the way that they went" (
  eastward: [Bool; 7],
) {
  (west, east) = (grid.nearest(20, 20), grid.nearest(21, 20))
  drawn = threads(Weekday.all.map(day => {
    Walk { peddler: 0, day, cells: if eastward[Int(day)] { [west, east] } else { [east, west] } }
  }))

  lanes = Weekday.all.map(day => strands_of(drawn, day)[0].to)
  for day in Weekday.all {
    [_, _, pointer] = strands_of(drawn, day) else panic("a step has two pieces and an arrow")
    expect (pointer.to.at.x > pointer.from.at.x) == eastward[Int(day)]
    lane = lanes[Int(day)]
    expect lane.width > 0.1
    for other in lanes[..Int(day)] {
      expect (lane.at - other.at).length() > (lane.width + other.width) / 2 - 0.001
    }
  }
}
