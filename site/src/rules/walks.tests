import random
import ../testing/plains { week_13 }
import ./landscapes { Landscape }
import ./names

test "last week's walks are the cells that peddlers were seen in, whatever is painted over them" {
  set_time_limit(120s)
  seed = each(1, 2)
  var world = Landscape.valley.create(seed), rng = random.new(seed)
  var seen = List<List<Walk>>(), cut_short = 0, flooded = 0
  for day in 0..20 {
    var today = world.people
      .filter(p => p.role == :peddler)
      .map(p => Walk { peddler: p.id, day: world.weekday(), cells: [p.place()] })
    while world.day == day {
      world.tick()
      for edit walk in today {
        place = world.find(walk.peddler)?.place() else panic("a peddler has vanished")
        if walk.cells.last() != place { walk.cells.push(place) }
        if rng.chance(0.0005) and world.paint(place, :river) { flooded += 1 }
      }

      if world.day == day and rng.chance(0.002) {
        _ = world.add_peddler(rng.below(grid.cell_count))
      }
    }

    cut_short += world.people.count(p => p.role == :peddler and p.place() != p.journey.route.end())
    seen.insert(0, today.filter(walk => walk.cells.size > 1))
    seen.truncate(7)
    expect world.walks.select(Selection {}, world.day) == seen.flat_map(walks => walks)
  }

  expect cut_short > 0 and flooded > 0
}

test "at week 13, 18 peddlers have seven walks each, and Rose Fox's Monday crosses the bridge" {
  set_time_limit(120s)
  world = week_13()
  for peddler in 308..326 {
    expect world.walks.select(Selection { peddlers: Set.of([peddler]) }, 84).size == 7
  }

  mondays = world.walks.select(Selection { day: :monday }, 84)
  expect mondays.size == 18 and mondays.all(walk => walk.day == :monday)
  rose = mondays.first_where(walk => names.of_person(walk.peddler) == "Rose Fox")?.cells else []
  expect rose.first() == grid.nearest(22, 12) and rose.last() == grid.nearest(24, 20)
  expect rose.has(grid.nearest(21, 18)) and world.land.ground[grid.nearest(21, 18)] == :bridge
}
