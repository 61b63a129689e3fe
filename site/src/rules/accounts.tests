import random
import ../testing/plains { village_at, week_13 }
import ./land { Ground, Land }
import ./landscapes { Landscape }
import ./markets { Receipt }

fn bought(world: World, village: VillageId) -> List<Text> {
  purchases(world.markets, village)
    .map(purchase => "{purchase.venue.name(world.markets)} {purchase.day.short} {purchase.count}")
}

test "at week 13, the 28 villages bought 997 lengths, and two of them bought none" {
  set_time_limit(120s)
  world = week_13()
  expect bought(world, village_at(world, 22, 2))
    == ["Harbury Thu 25", "Harbury Sun 22", "Coldwick Tue 3"]
  expect bought(world, village_at(world, 8, 34)) == ["the wayside Sun 6"]
  expect Set.of(unserved(world)) == Set.of([village_at(world, 21, 37), village_at(world, 23, 29)])

  listed = world.markets.listed().map(market => market.name)
  var totals = Map<Text, Int>()
  for village in world.register.all {
    for purchase in purchases(world.markets, village.id) {
      name = purchase.venue.name(world.markets)
      totals.get_or_insert(if listed.has(name) { "listed" } else { name }, 0) += purchase.count
    }
  }

  expect world.register.all.size == 28 and totals.size == 3
  expect (totals["listed"], totals["the wayside"], totals["Wilhurst"]) == (983, 6, 8)
}

test "those with as many sales go by name" {
  var markets = Markets()
  ids: List<Size> = [1, 2, 3, 4, 4, 5, 5, 5]
  sales = ids.map(id => Receipt { place: 0, deal: Deal { village: id, peddler: id } })
  _ = markets.close_day(0, sales, Land())
  expect by_party(markets.all[0], :peddler).map(share => share.party.name())
    == ["Piers Moss", "Joan Finch", "Hob Lark", "Maud Reed", "Wat Frost"]
}

test "a village has only bought nothing once it has stood for seven whole days" {
  var world = World(Land(), 1)
  expect world.found_village(110)
  world.tick()
  expect world.found_village(120)
  world.pass_days(6)
  expect unserved(world) == []
  world.pass_days(1)
  expect unserved(world) == [0]
  world.pass_days(1)
  world.paint(110, :grass)
  expect world.found_village(110) and unserved(world) == [0, 1]
  world.pass_days(1)
  expect unserved(world) == [1]
}

// A clerk writes down each sale as it's made, and knows a village by the order of its founding.
data Line { day: Size, village: Size, peddler: PersonId, place: Cell }
data Clerk { lines: List<Line> = [], sites: Map<Cell, Size> = Map(), founded: Size = 0 }

fn Clerk.note_founding(edit self, place: Cell) {
  @sites[place] = @founded
  @founded += 1
}

fn Clerk.watch_tick(edit self, edit world: World) {
  (day, earlier) = (world.day, world.sales.size)
  world.tick()
  if world.day == day {
    for (_, sale) in world.sales[earlier..] {
      home = world.find(sale.buyer)?.lodging() else panic("the buyer isn't on the plain")
      @lines.push(Line { day, village: @sites[home], peddler: sale.seller, place: sale.place })
    }
  } else {
    @lines.retain(line => line.day + 7 > day)
    @audit(world)
  }
}

fn Clerk.audit(self, world: World) {
  markets = world.markets
  var deals = List<(Size, Int, PersonId)>()
  for venue in venues(markets) {
    for day in Weekday.all {
      for deal in venue.deals(markets, day) {
        deals.push((deal.village else panic("it's not recorded"), Int(day), deal.peddler))
      }
    }
  }

  expect deals.sorted() == @lines.map(line => (line.village, line.day % 7, line.peddler)).sorted()
  cards = List.filled_by(@founded, village => purchases(markets, village))
  for village, card in cards {
    expect card.sum(purchase => purchase.count) == @lines.count(line => line.village == village)
    expect card.is_empty() or world.register.find(village) is not none
  }

  for at, market in markets.all {
    expect by_weekday(market).sum(((_, sales)) => sales) == market.weekly_sales()
    for side in Role.all {
      expect by_party(market, side).sum(share => share.sales) == market.weekly_sales()
    }

    for share in by_party(market, :farmer) {
      :village(id) = share.party else panic("it's not recorded")
      expect share.sales == cards[id].filter(it => it.venue == :market(at)).sum(it => it.count)
    }
  }

  // Yesterday's sales went to the wayside just if no market was within two cells.
  yesterday = world.day - 1
  far = @lines.count(line => {
    line.day == yesterday and markets.all.all(near => grid.distance(near.place, line.place) > 2)
  })

  at_deserted = markets.deserted.sum(market => market.week[yesterday % 7].sales)
  expect 0 <= far - markets.wayside[yesterday % 7].size <= at_deserted
}

test "the books agree with a clerk's every night, as villages come and go at any hour" {
  set_time_limit(240s)
  seed = each(1, 2, 3)
  var world = Landscape.valley.create(seed), rng = random.new(seed), clerk = Clerk {}
  for village in world.villages { clerk.note_founding(village.place) }
  var has_seen_a_deserted_market = false, has_seen_a_buyer_go = false
  while world.day < 42 {
    clerk.watch_tick(edit world)
    if not world.markets.deserted.is_empty() { has_seen_a_deserted_market = true }
    if rng.chance(0.02) {
      world.paint(rng.below(grid.cell_count), Ground.all[rng.below(Ground.all.size)])
    }

    // A village that has bought something today is cleared, and another takes its site.
    if rng.chance(0.002) and world.sales.last() is some((_, sale)) {
      site = world.find(sale.buyer)?.lodging() else continue
      world.paint(site, :grass)
      if world.found_village(site) { clerk.note_founding(site) }
      has_seen_a_buyer_go = true
    }
  }

  expect has_seen_a_deserted_market and has_seen_a_buyer_go
}
