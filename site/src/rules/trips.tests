import random
import ../testing/plains { market_named, person_named, play_until, week_13, whereabouts }
import ./land { Ground }
import ./landscapes { Landscape }
import ./onlooker { Onlooker }
import ./world { World }

fn send(edit world: World, name: Str, market: Str) {
  expect world.send(person_named(world, name).id, market)
}

fn have_the_same_history(a: World, b: World) -> Bool {
  a.people == b.people
    and a.land == b.land
    and a.markets == b.markets
    and a.chronicle == b.chronicle
}

test "one peddler stays where he is, another walks to her market, and then they choose again" {
  set_time_limit(120s)
  var world = week_13()
  var unsent = copy world
  send(edit world, "Odo Dunn", "Penham")
  send(edit world, "Agnes Cooper", "Dunwick")
  expect world.people == unsent.people
  while world.day == 84 {
    expect world.tick().is_empty()
      and person_named(world, "Odo Dunn").place() == grid.nearest(48, 26)
  }

  unsent.pass_days(1)
  both = ["Odo Dunn", "Agnes Cooper"]
  expect both.map(name => whereabouts(unsent, name)) == ["Millstow", "Brambury"]
  expect both.map(name => whereabouts(world, name)) == ["Penham", "Dunwick"]
  world.tick()
  expect world.trips.is_empty() and world.people.all(p => not p.errand.is_trip())
}

test "a peddler who is on the road finishes the day first" {
  set_time_limit(120s)
  var world = week_13()
  play_until(edit world, 84, 8)
  var unsent = copy world
  expect person_named(world, "Hob Dyer").journey.stage == :outbound
  send(edit world, "Hob Dyer", "Wilham")
  expect world.pass_days(1).is_empty() and whereabouts(world, "Hob Dyer") == "Longton"
  unsent.pass_days(1)
  expect have_the_same_history(world, unsent)
  unsent.tick()
  expect person_named(unsent, "Hob Dyer").errand == :ramble
  expect world.pass_days(1).is_empty() and whereabouts(world, "Hob Dyer") == "Wilham"
}

test "a trip to a market that leaves the list is refused at dawn, and changes nothing" {
  set_time_limit(120s)
  var world = week_13()
  play_until(edit world, 96, 12)
  var unsent = copy world
  send(edit world, "Ralf Hare", "Elmhurst")
  expect world.foresee(person_named(world, "Ralf Hare"), "Elmhurst") is :go(_)
  expect world.pass_days(1).is_empty()
    and world.foresee(person_named(world, "Ralf Hare"), "Elmhurst") == :refuse(:unlisted)
  expect world.tick() == [Refusal { peddler: 315, market: "Elmhurst", obstacle: :unlisted }]
  expect person_named(world, "Ralf Hare").errand == :ramble
  expect world.pass_days(7).is_empty()
  unsent.pass_days(8)
  expect have_the_same_history(world, unsent)
}

test "a walk of just six hours will do, and so will the one known spot that's in range" {
  set_time_limit(120s)
  var world = week_13()
  send(edit world, "Hob Dyer", "Oakby")
  send(edit world, "Ralf Hare", "Brambury")
  expect world.pass_days(1).is_empty() and whereabouts(world, "Hob Dyer") == "Oakby"
  expect person_named(world, "Hob Dyer").journey.planned_minutes() == 360
  expect person_named(world, "Ralf Hare").place() == grid.nearest(34, 37)
}

test "nobody goes to a market that they don't know, or can't get to in a day" {
  set_time_limit(120s)
  var world = week_13()
  for cell in grid.neighbors(market_named(world, "Coldham").place) { world.paint(cell, :river) }
  world.paint(market_named(world, "Oakby").place, :woods)
  var unsent = copy world

  // The stranger is five cells from Millstow, and the woods add ten minutes to Hob Dyer's six
  // hours.
  expect world.add_peddler(grid.nearest(48, 26)) and unsent.add_peddler(grid.nearest(48, 26))
  expect world.send(326, "Millstow")
  send(edit world, "Hob Dyer", "Oakby")
  send(edit world, "Maud Fuller", "Coldham")
  expect world.trips.map((id, market) => world.foresee(world.people[id], market))
    == [:refuse(:unknown), :refuse(:too_far), :refuse(:too_far)]
  expect world.pass_days(7).map(refusal => (refusal.peddler, refusal.obstacle))
    == [(324, :too_far), (325, :too_far), (326, :unknown)]
  unsent.pass_days(7)
  expect have_the_same_history(world, unsent)
}

test "a stranger who is set down at a market's edge can spend the day there, and trades" {
  set_time_limit(120s)
  var world = week_13()
  square = market_named(world, "Millstow").place
  for place in [square, square - 2, square - 3] {
    expect world.add_peddler(place) and world.send(world.people.size - 1, "Millstow")
  }

  expect play_until(edit world, 84, 20).map(refusal => refusal.peddler) == [328]
  expect world.people[326..328].map(p => p.place()) == [square, square - 2]
  expect world.people[326].deals > 0
}

test "only a peddler can be sent, only to a listed market, and a second choice replaces the first" {
  set_time_limit(120s)
  var world = week_13()
  expect not world.send(0, "Harbury") and not world.send(326, "Harbury")
  expect not world.send(325, "Wilhurst") and not world.send(325, "") and not world.call_off(325)
  expect world.send(325, "Ashbury") and not world.send(325, "Ashbury")
  expect world.send(324, "Wilham") and world.send(325, "Coldham") and world.call_off(324)
  expect world.trips.keys() == [325] and world.trips.get(325) == "Coldham"
}

test "every rule is kept when peddlers are sent anywhere at any hour, whatever is painted" {
  set_time_limit(240s)
  seed = each(1, 2, 3)
  var world = Landscape.valley.create(seed), rng = random.new(seed), watcher = Onlooker()
  watcher.watch_days(edit world, 42)
  while world.day < 63 {
    watcher.watch_tick(edit world)
    someone = rng.choice(world.people.filter(p => p.role == :peddler)) else panic("there are some")
    near = world.markets.listed().filter(it => grid.distance(it.place, someone.place()) < 16)
    if rng.choice(near) is some(market) { _ = world.send(someone.id, market.name) }
    if rng.chance(0.1) { _ = world.call_off(someone.id) }
    if rng.chance(0.1) {
      world.paint(rng.below(grid.cell_count), Ground.all[rng.below(Ground.all.size)])
    }
  }

  expect watcher.tally.trips_made > 50 and watcher.tally.trips_refused > 50
}

// Returns the refusals that are foreseen for the rest.
fn call_off_those_who_would_go(edit world: World) -> List<Refusal> {
  var foreseen = List<Refusal>()
  for peddler in world.trips.keys().sorted() {
    market = copy world.trips[peddler]
    match world.foresee(world.people[peddler], market) {
      :go(_) => expect world.call_off(peddler)
      :refuse(obstacle) => foreseen.push(Refusal { peddler, market, obstacle })
    }
  }

  foreseen
}

test "trips that are called off or refused leave a seed's history as it was, and are foreseen" {
  set_time_limit(240s)
  landscape = each(Landscape.valley, Landscape.banks, Landscape.forest)
  var world = landscape.create(5), unsent = landscape.create(5), rng = random.new(5), refused = 0
  while world.day < 56 {
    someone = rng.choice(world.people.filter(p => p.role == :peddler)) else panic("there are some")
    if rng.choice(world.markets.listed()) is some(market) {
      _ = world.send(someone.id, market.name)
    }

    var foreseen = List<Refusal>()
    if world.minute == 5 * 60 { foreseen = call_off_those_who_would_go(edit world) }
    expect world.tick() == foreseen
    unsent.tick()
    refused += foreseen.size
  }

  expect refused > 100 and have_the_same_history(world, unsent)
}
