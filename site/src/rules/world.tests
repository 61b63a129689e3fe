import ./landscapes { Landscape }

// An onlooker's own record of one person, which doesn't rely on that person's notes or plans.
data Record { seen: Set<Cell> = Set(), minutes_walked: Int = 0 }

fn check_sales(before: World, after: World) {
  var eggs = before.people.map(p => Int(p.goods.eggs))
  var cloth = before.people.map(p => Int(p.goods.cloth))
  for (_, sale) in after.sales[before.sales.size..] {
    (buyer, seller) = (after.people[sale.buyer], after.people[sale.seller])
    expect buyer.place() == sale.place and seller.place() == sale.place
    expect buyer.role == :farmer and seller.role == :peddler
    eggs[buyer.id] -= sale.price
    eggs[seller.id] += sale.price
    cloth[buyer.id] += 1
    cloth[seller.id] -= 1
  }

  expect after.people.all(p => p.goods.eggs == eggs[p.id] and p.goods.cloth == cloth[p.id])
}

fn check_walker(someone: Person, world: World, edit records: [Record]) {
  records[someone.id].seen.add(someone.place())
  if someone.journey.step() is some(step) and world.minute - tick_minutes < step.began {
    records[someone.id].minutes_walked += step.ends - step.began
  }

  expect records[someone.id].minutes_walked <= 360
  expect world.land.ground[someone.place()] != :river
  if someone.errand is :follow(note) {
    witness = if note.source is :news(teller) { teller } else { someone.id }
    expect records[witness].seen.has(note.place)
  }
}

test "an onlooker sees every rule kept for ten days" {
  set_time_limit(120s)
  var world = Landscape.valley.create(3)
  var records = List.filled(world.people.size, Record {})
  homes = world.people.map(someone => someone.place())
  while world.day < 10 {
    before = copy world
    world.tick()
    for someone in world.people { check_walker(someone, world, edit records) }
    if world.day == before.day {
      check_sales(before, world)
    } else {
      for edit record in records { record.minutes_walked = 0 }
      expect world.people.all(p => p.role == :peddler or p.place() == homes[p.id])
    }
  }
}

test "a village needs dry land and some room" {
  var land = Land()
  land.cover(0, :river)
  var world = World(land, 1)
  expect [0, 10, 14, 15].map(place => world.found_village(place)) == [false, true, false, true]
  expect world.people.size == 22 and world.land.ground[11] == :fields
}

// Where each peddler spends each of the next seven nights.
fn next_weeks_camps(edit world: World) -> List<Cell> {
  var camps = List<Cell>()
  for _ in 0..7 {
    world.pass_days(1)
    camps.append(world.people.filter(p => p.role == :peddler).map(p => p.place()))
  }

  camps
}

test "fairs, towns and weekly rounds appear by themselves" {
  set_time_limit(120s)
  var world = each(Landscape.valley, Landscape.banks, Landscape.forest).create(1)
  expect world.markets.all.is_empty()
  world.pass_days(17 * 7)
  (first, second) = (next_weeks_camps(edit world), next_weeks_camps(edit world))
  expect List.filled_by(first.size, i => first[i] == second[i]).count(is_same => is_same)
    > first.size / 2
  expect world.markets.all.count(market => market.rank() is :town | :borough) >= 5
  expect Weekday.all.all(day => world.markets.all.any(market => market.fair_days().has(day)))
}

test "a ford needs a river, and a village that is painted over leaves with its farmers" {
  var world = World(Land(), 1)
  expect world.found_village(110) and world.add_peddler(110)
  world.paint(500, :ford)
  world.paint(110, :woods)
  expect world.land.ground[500] == :grass and world.villages.size == 1
  world.paint(110, :river)
  world.paint(110, :ford)
  expect world.land.ground[110] == :ford and world.land.ground[111] == :grass
  expect world.villages.is_empty() and world.people.map(p => p.role) == [:peddler]
}

test "the world carries on whatever is painted, at any hour" {
  set_time_limit(120s)
  seed = each(1, 2, 3)
  var world = Landscape.valley.create(seed), rng = random.new(seed)
  while world.day < 10 {
    world.tick()
    world.paint(rng.below(grid.cell_count), Ground.all[rng.below(Ground.all.size)])
    if rng.chance(0.02) { _ = world.found_village(rng.below(grid.cell_count)) }
    if rng.chance(0.005) { _ = world.add_peddler(rng.below(grid.cell_count)) }
  }

  farmers = world.people.filter(p => p.role == :farmer)
  expect farmers.size == world.villages.size * farmers_per_village
  expect farmers.all(p => world.villages.any(village => village.place == p.place()))
}
