import ../testing/plains { digest_of }
import ./calendar
import ./wayfinding

test "the valley's fords join all of its banks, and the other river has no way across" {
  seed = each(0..20)
  for (landscape, is_joined) in [(Landscape.valley, true), (Landscape.banks, false)] {
    world = landscape.create(seed)
    reach = wayfinding.Reach(world.land, world.villages[0].place, 100_000)
    expect world.villages.all(village => reach.minutes_to(village.place) is not none) == is_joined
  }
}

// It takes in every sale, and where everyone sleeps, what they carry and how much they remember.
fn fingerprint(take world: World, days: Size) -> Int {
  var facts = List<Int>()
  while world.day < days {
    world.tick()
    if world.minute != calendar.bedtime - calendar.tick_minutes { continue }
    for (minute, sale) in world.sales {
      facts.extend([minute, sale.buyer, sale.seller, sale.place, sale.price])
    }

    for p in world.people {
      facts.extend([p.place(), p.goods.eggs, p.goods.cloth, p.memory.notes.sum(note => note.worth)])
    }
  }

  var digest = 0
  for fact in facts { digest = (digest * 31 + fact) % 1_000_000_007 }
  digest
}

test "an unpainted seed has the history that it has always had" {
  set_time_limit(120s)
  settled = [Landscape.valley, Landscape.banks, Landscape.forest]
  expect settled.map(landscape => fingerprint(landscape.create(2), 35))
    == [659121625, 353614261, 919680645]
}

fn story_of_markets(take world: World, days: Size) -> Text {
  var story = ""
  while world.day < days {
    world.pass_days(1)
    for market in world.markets.all {
      story.add("{market.name} {market.place} {market.houses} {market.weekly_sales()},")
    }
  }

  story
}

test "an unpainted seed has the markets that it has always had, under the same names" {
  set_time_limit(120s)
  settled = [Landscape.valley, Landscape.banks, Landscape.forest]
  expect settled.map(landscape => digest_of(story_of_markets(landscape.create(2), 70)))
    == [486042589, 786387654, 406998303]
}
