import random
import ./rules/accounts
import ./rules/calendar
import ./rules/grid
import ./rules/land { Ground, Land }
import ./rules/landscapes { Landscape }
import ./rules/onlooker { Onlooker }
import ./rules/person { Errand }
import ./scene/round
import ./scene/scene { Scene, Viewing }
import ./scene/ties
import ./subject { Subject }
import ./testing/plains { are_alike, digest_of, week_13 }
import ./testing/saves {
  as_saved_before_sending, as_saved_before_the_books, edited, plain_in, text_of, with_a_leap,
}

fn brought_back(world: World) -> World { plain_in(text_of(world)) }

test "a plain that's saved at any hour, whatever is painted, goes on as its unsaved twin does" {
  set_time_limit(120s)
  seed = each(1, 2)
  var world = Landscape.valley.create(seed), rng = random.new(seed), watcher = Onlooker()
  watcher.watch_days(edit world, 21)
  var twin = copy world
  while world.day < 29 {
    watcher.watch_tick(edit world)
    twin.tick()
    (place, ground) = (rng.below(grid.cell_count), Ground.all[rng.below(Ground.all.size)])
    world.paint(place, ground)
    twin.paint(place, ground)
    if rng.chance(0.02) {
      expect world.found_village(place) == twin.found_village(place)
    }

    if rng.chance(0.01) { expect world.add_peddler(place) == twin.add_peddler(place) }
    expect world.could_have_arisen()
    if world.minute == calendar.dawn or rng.chance(0.02) {
      world = brought_back(world)
      expect are_alike(world, twin)
    }
  }
}

test "a plain that's saved with trips waiting or under way goes on as its unsaved twin does" {
  set_time_limit(120s)
  var world = week_13(), rng = random.new(1), errands = List<Errand>()
  var twin = copy world
  while world.day < 88 {
    someone = rng.choice(world.people.filter(p => p.role == :peddler)) else panic("there are some")
    near = world.markets.listed().filter(it => grid.distance(it.place, someone.place()) < 8)
    if rng.choice(near) is some(market) {
      expect world.send(someone.id, market.name) == twin.send(someone.id, market.name)
    }

    if world.minute is 300 | 420 | 900 {
      world = brought_back(world)
      expect are_alike(world, twin)
      errands.append(world.people.map(p => p.errand))
    }

    expect world.tick() == twin.tick()
  }

  expect errands.has(:stay) and errands.any(errand => errand is :sent(_))
}

test "a blank plain comes back, at any pace" (pace: Pace) {
  save = Save { world: Landscape.blank.create(7), pace }
  expect Save.from_text(save.to_text()) is some(back)
    and back.pace == pace
    and are_alike(back.world, save.world)
}

// Noon on a day of trade, in the fifth week of two villages.
fn small_plain() -> World {
  var world = World(Land(), 1)
  for place in [grid.nearest(3, 3), grid.nearest(8, 3)] {
    expect world.found_village(place)
    for _ in 0..4 { expect world.add_peddler(place) }
  }

  world.pass_days(28)
  while world.minute != 12 * calendar.hour or world.sales.is_empty() { world.tick() }
  world
}

test "a save that's cut off, or has a route that leaps two cells, is refused" {
  world = small_plain()
  text = text_of(world)
  expect Save.from_text(text) is not none
  expect Save.from_text(text.first_bytes(text.size / 2)) is none and Save.from_text("") is none
  expect Save.from_text(with_a_leap(text, world)) is none
}

test "a save that breaks a rule is refused" {
  text = text_of(small_plain())
  for (before, value) in [
    (`"eggs":`, "-1"),
    (`"eggs":`, "1.5"),
    (`"eggs":`, "13"),
    (`"price":`, "0"),
    (`"news":`, "30"),
    (`"follow":{"place":`, "1999"),
    (`"minute":`, "1260"),
    (`"minute":`, "1000"),
    (`"id":`, "1"),
    (`"villages":[{"place":`, "1999"),
    (`"houses":`, "-1"),
    (`"farmers":[`, "11"),
    (`"deals":[{"village":`, "2"),
    (`"deals":[{"village":`, `0,"peddler":11},{"village":0`),
    (`"past_weeks":[`, "-1"),
    (`"peddlers":[`, "11,11"),
    (`"days":[[[`, "11,0,[4]],[11"),
  ] {
    expect (before, Save.from_text(edited(text, before, value)) is none) == (before, true)
  }
}

test "a save is refused if it sends a farmer, or someone who isn't there" {
  text = text_of(small_plain())
  for (id, is_peddler) in [(11, true), (0, false), (30, false)] {
    changed = text.replace(`"orders":[]`, "\"orders\":[[{id},\"Ashton\"]]")
    expect (Save.from_text(changed) is not none) == is_peddler
  }

  expect Save.from_text(text.replace(`"errand":"rest"`, `"errand":"stay"`)) is none
}

test "whatever number is changed in a save, it's refused, or it can be played and drawn" {
  set_time_limit(240s)
  text = text_of(small_plain())
  value = each("-1", "0", "1", "59", "1999", "72057594037927936", "9223372036854775807")
  names = "id eggs cloth place worth news turns_back at last due deals from company buyer price"
  in_books = "village peddler first_whole_day recorded_from"
  fields = "{names} sales standing houses day minute next_id planners {in_books}".words().list()
  for field in fields {
    for changed in with_number_changed(text, field, value) {
      save = Save.from_text(changed) else continue
      play_and_draw(save.world)
    }
  }
}

// The first and the last of the numbers that have this name are changed, one at a time.
fn with_number_changed(text: Str, field: Str, value: Str) -> List<Text> {
  label = "\"{field}\":"
  parts = text.split_text(label).list()
  numbered = List.filled_by(parts.size, at => at).filter(at => at > 0 and parts[at][0].is_digit())
  [numbered[0], numbered[numbered.size - 1]].map(at => {
    parts[..at].join(label) + edited(label + parts[at..].join(label), label, value)
  })
}

fn play_and_draw(take world: World) {
  var scene = Scene()
  for _ in 0..3 {
    minute = F32(world.minute)
    viewing = Viewing {
      minute,
      dusk: 0,
      only_day: none,
      chosen: none,
      shows_rounds: true,
      revision: 0,
    }

    scene.update(world, viewing, 1)
    read_the_books(world)
    expect scene.crowd.sprites(world).size > 0
    for someone in world.people { _ = round.of(someone, world) }
    _ = world.add_peddler(0)
    world.pass_days(1)
  }
}

fn read_the_books(world: World) {
  _ = accounts.unserved(world)
  for market in world.markets.all {
    _ = ties.of(Subject.of(market), world)
    expect accounts.finished_weeks(market, world).all(week => week.number >= 1)
  }

  for village in world.register.all {
    _ = ties.of(:village(village.id), world)
    expect accounts.unrecorded_days(village, world.day).size <= 7
  }
}

test "week 13, as it was saved before a peddler could be sent, opens with no trip waiting" {
  set_time_limit(120s)
  world = week_13()
  text = as_saved_before_sending(world)

  // These were taken from that program's own save.
  expect (text.size, digest_of(text)) == (455_965, 304_143_417)
  expect Save.from_text(text) is some(opened) and are_alike(opened.world, world)
}

test "week 13, as it was saved before the books, opens with a name for each village" {
  set_time_limit(120s)
  world = week_13()
  text = as_saved_before_the_books(world)

  // These were taken from that program's own save.
  expect (text.size, digest_of(text)) == (415_442, 539_643_218)
  opened = plain_in(text)
  expect opened.people == world.people and opened.land == world.land
  expect opened.register.all.map(record => (record.id, record.place, record.farmers))
    == world.register.all.map(record => (record.id, record.place, record.farmers))
  expect brought_back(opened).register == opened.register
}

fn without_its_books(world: World) -> World { plain_in(as_saved_before_the_books(world)) }

test "nobody reads the books, so a plain goes on the same however often they're lost" {
  set_time_limit(120s)
  var world = Landscape.valley.create(4), forgetful = Landscape.valley.create(4)
  while world.day < 35 {
    for _ in 0..331 {
      world.tick()
      forgetful.tick()
    }

    forgetful = without_its_books(forgetful)
    expect forgetful.people == world.people and forgetful.land == world.land
    expect forgetful.sales == world.sales and forgetful.chronicle == world.chronicle
  }
}

test "an older save's sales to a village that had already gone are given to no other" {
  var world = small_plain()
  while world.minute < 18 * calendar.hour { world.tick() }
  sold = world.sales.size
  for site in world.villages.map(village => village.place) {
    expect world.paint(site, :grass) and world.found_village(site)
  }

  world = without_its_books(world)
  world.pass_days(1)
  today = Int(calendar.weekday_of(world.day - 1))
  deals = world.markets.all.flat_map(it => it.week[today].deals) + world.markets.wayside[today]
  expect sold > 0 and deals.map(deal => deal.village) == List.filled(sold, none)
  expect are_alike(brought_back(world), world)
}
