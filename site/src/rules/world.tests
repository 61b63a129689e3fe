import ./landscapes { Landscape }
import ./onlooker { Onlooker }

test "an onlooker sees every rule kept for ten days" {
  set_time_limit(120s)
  var world = Landscape.valley.create(3), watcher = Onlooker()
  watcher.watch_days(edit world, 10)
  expect watcher.tally.sales > 0 and watcher.tally.wades == 0
}

test "skipping days comes to the same as watching every tick" {
  var watched = Landscape.valley.create(3), watcher = Onlooker()
  for _ in 0..50 { watcher.watch_tick(edit watched) }
  var skipped = copy watched
  skipped.pass_days(5)
  watcher.watch_days(edit watched, 5)
  expect skipped.day == 5 and skipped.people == watched.people and skipped.land == watched.land
}

test "a village needs dry land and some room" {
  var land = Land()
  land.cover(0, :river)
  var world = World(land, 1)
  expect [0, 10, 14, 15].map(place => world.found_village(place)) == [false, true, false, true]
  expect world.people.size == 22 and world.land.ground[11] == :fields
}

test "a river beside a village outlasts it, and no peddler is set down in it" {
  var world = World(Land(), 1)
  world.paint(111, :river)
  expect world.found_village(110) and not world.add_peddler(111)
  expect world.land.ground[111] == :river
  world.paint(109, :river)
  world.paint(110, :grass)
  expect world.land.ground[109..112] == [:river, :grass, :river] and world.people.is_empty()
}

test "a peddler leaves three footprints on each step, on that weekday's road alone" {
  var world = World(Land(), 1)
  world.pass_days(2)
  expect world.add_peddler(grid.nearest(20, 20))
  while world.minute < calendar.closing_time { world.tick() }
  cells = world.people[0].journey.route.cells
  expect cells.size > 1
  for at in 1..cells.size {
    link = grid.link(cells[at - 1], cells[at])
    expect Weekday.all.map(day => world.land.wear_on(link, day)) == [0, 0, 300, 0, 0, 0, 0]
  }
}

test "a farmer who comes home across a new river leaves no road on it" {
  var world = World(Land(), 1)
  expect world.found_village(grid.nearest(20, 20))
  while world.people[0].journey.stage != :stopped { world.tick() }
  cut = world.people[0].journey.route.cells[2]
  world.paint(cut, :river)
  world.pass_days(1)
  expect world.land.traffic(cut) == 0
}

test "overnight, grass grows back and a busy ford is bridged" {
  var land = Land()
  land.cover(1, :ford)
  land.tread(0, 1, :friday, 100)
  var world = World(land, 1)
  world.pass_days(1)
  expect world.land.traffic(1) == 10_000 - 250 - 5 and world.land.ground[1] == :bridge
  expect world.chronicle == [Entry { day: 0, event: :bridged(1) }]
}

test "the chronicle keeps its latest forty entries" {
  var land = Land()
  for cell in 0..45 {
    land.cover(cell, :ford)
    land.tread(cell, cell + 1, :friday, 100)
  }

  var world = World(land, 1)
  world.pass_days(1)
  expect world.chronicle.map(entry => entry.event)
    == List.filled_by(40, at => Event.bridged(at + 5))
}

// Where each peddler spends each of the next seven nights.
fn next_weeks_camps(edit world: World, edit watcher: Onlooker) -> List<Cell> {
  var camps = List<Cell>()
  for _ in 0..7 {
    watcher.watch_days(edit world, 1)
    camps.append(world.people.filter(p => p.role == :peddler).map(p => p.place()))
  }

  camps
}

test "fairs, towns and weekly rounds appear by themselves, with every rule kept" {
  set_time_limit(300s)
  var world = each(Landscape.valley, Landscape.banks, Landscape.forest).create(1)
  expect world.markets.all.is_empty()
  var watcher = Onlooker()
  watcher.watch_days(edit world, 17 * 7)
  first = next_weeks_camps(edit world, edit watcher)
  second = next_weeks_camps(edit world, edit watcher)
  expect List.filled_by(first.size, i => first[i] == second[i]).count(is_same => is_same)
    > first.size / 2
  expect world.markets.all.count(market => market.rank() is :town | :borough) >= 5
  expect Weekday.all.all(day => world.markets.all.any(market => market.fair_days().has(day)))
  expect watcher.tally.return_visits > 1000 and watcher.tally.outings_on_news > 100
}

test "a ford needs a river, and a village that is painted over leaves with its farmers" {
  var world = World(Land(), 1)
  expect world.found_village(110) and world.add_peddler(110)
  world.paint(500, :ford)
  world.paint(110, :woods)
  expect world.land.ground[500] == :grass and world.villages.size == 1
  world.paint(110, :river)
  world.paint(110, :ford)
  expect world.land.ground[110] == :ford and world.land.ground[111] == :grass
  expect world.villages.is_empty() and world.people.map(p => p.role) == [:peddler]
}

test "every rule is kept whatever is painted, at any hour" {
  set_time_limit(120s)
  seed = each(1, 2, 3)
  var world = Landscape.valley.create(seed), rng = random.new(seed), watcher = Onlooker()
  while world.day < 10 {
    watcher.watch_tick(edit world)
    world.paint(rng.below(grid.cell_count), Ground.all[rng.below(Ground.all.size)])
    if rng.chance(0.02) { _ = world.found_village(rng.below(grid.cell_count)) }
    if rng.chance(0.005) { _ = world.add_peddler(rng.below(grid.cell_count)) }
  }

  farmers = world.people.filter(p => p.role == :farmer)
  expect farmers.size == world.villages.size * farmers_per_village
  expect farmers.all(p => world.villages.any(village => village.place == p.place()))
}

// Paint that's scattered at random seldom lands on anyone, so these strokes are aimed at people.
type Aim = feet | halfway | destination | lodging
type Paint = cell(Ground) | ring(Ground) | village | peddler
data Stroke { after_ticks: u8, target: u8, aim: Aim, paint: Paint }

// Three villages, where trade has been going on for four weeks.
fn busy_corner(edit watcher: Onlooker) -> World {
  var world = World(Land(), 1)
  for place in [grid.nearest(3, 3), grid.nearest(9, 3), grid.nearest(6, 9)] {
    expect world.found_village(place)
    for _ in 0..4 { expect world.add_peddler(place) }
  }

  watcher.watch_days(edit world, 28)
  expect watcher.tally.outings_on_news > 0
  world
}

fn apply(edit world: World, stroke: Stroke) {
  someone = world.people[Int(stroke.target) % world.people.size]
  cells = someone.journey.route.cells
  place = match stroke.aim {
    :feet => someone.place()
    :halfway => cells[cells.size / 2]
    :destination => someone.journey.route.end()
    :lodging => someone.lodging()
  }

  match stroke.paint {
    :cell(ground) => world.paint(place, ground)
    :ring(ground) => for cell in grid.neighbors(place) { world.paint(cell, ground) }
    :village => _ = world.found_village(place)
    :peddler => _ = world.add_peddler(place)
  }
}

test "every rule is kept when paint lands on people, their ways and their homes" (
  strokes: List<Stroke>,
) {
  set_time_limit(120s)
  var watcher = Onlooker()
  var world = busy_corner(edit watcher)
  for stroke in strokes {
    for _ in 0..stroke.after_ticks { watcher.watch_tick(edit world) }
    apply(edit world, stroke)
  }

  watcher.watch_days(edit world, 8)
}

test "every rule is kept when a grown valley is flooded at noon, and trade returns as it dries" {
  set_time_limit(120s)
  var world = Landscape.valley.create(2), watcher = Onlooker()
  watcher.watch_days(edit world, 42)
  expect world.markets.all.any(market => not market.fair_days().is_empty())
  while world.minute < 12 * calendar.hour { watcher.watch_tick(edit world) }
  for ground in [Ground.river, Ground.grass] {
    for cell in 0..grid.cell_count {
      if world.villages.all(village => village.place != cell) { world.paint(cell, ground) }
    }

    watcher.watch_days(edit world, 1)
    before = watcher.tally
    watcher.watch_days(edit world, 7)
    expect (watcher.tally.wades > before.wades) == (ground == :river)
    if ground == :grass { expect watcher.tally.sales > before.sales }
  }
}

type Waits = List<u8> where it.size <= 20

test "people have an errand for today just if they were there when its plans were made" (
  ticks_between_arrivals: Waits,
) {
  var world = World(Land(), 1), planned = Map<PersonId, Errand>()
  expect world.found_village(grid.nearest(20, 20))
  for ticks in ticks_between_arrivals {
    for _ in 0..ticks {
      is_planning = world.minute == 5 * 60
      world.tick()
      if is_planning { planned = Map.of(world.people, p => (p.id, p.errand)) }
      if world.minute == 5 * 60 { planned.clear() }
    }

    expect world.add_peddler(grid.nearest(20, 20))
    for someone in world.people {
      expect world.todays_errand(someone) == planned.get(someone.id)
    }
  }
}
