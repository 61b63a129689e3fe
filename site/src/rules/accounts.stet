// Last week's sales, added up for a market or for a village.
import ./calendar { Weekday }
import ./grid { Cell }
import ./markets { Deal, Gathering, Market, Markets }
import ./memory { PersonId }
import ./names
import ./person { Role }
import ./register { VillageRecord, VillageId }
import ./world { World }

// ## A market's sales

pub type Party = village(VillageId) | peddler(PersonId) | unrecorded
pub data Share { party: Party, sales: Int }

pub table Party.name(self) -> Text {
  :village(id) => names.of_village(id)
  :peddler(id) => names.of_person(id)
  :unrecorded  => "not recorded"
}

pub fn buyer(village: VillageId?) -> Party {
  if village is some(id) { :village(id) } else { :unrecorded }
}

fn party_to(deal: Deal, side: Role) -> Party {
  if side == :peddler { :peddler(deal.peddler) } else { buyer(deal.village) }
}

// The days that had no sale are left out.
pub fn by_weekday(market: Market) -> List<(Weekday, Int)> {
  claim result.sum(((_, sales)) => sales) == market.weekly_sales()
  claim every (day, sales) in result { sales == market.week[Int(day)].sales }

  Weekday.all.map(day => (day, market.week[Int(day)].sales)).filter(((_, sales)) => sales != 0)
}

// The sales by the farmers' villages or by peddler, most first and then by name. Any that weren't
// recorded come last.
pub fn by_party(market: Market, side: Role) -> List<Share> {
  claim result.sum(share => share.sales) == market.weekly_sales()
  claim every share in result { share.sales == sales_with(market, side, share.party) }
  claim every party: Party {
    sales_with(market, side, party) == 0 or any share in result { share.party == party }
  }

  claim every later in 0..result.size {
    every earlier in 0..later { result[earlier].party != result[later].party }
  }

  claim every at in 1..result.size { may_come_before(result[at - 1], result[at]) }

  var tally = Map<Party, Int>()
  for at, gathering in market.week {
    invariant tally.values().sum() == market.week[..at].sum(it => it.sales)
    invariant every party: Party {
      (tally.get(party) else 0) == market.week[..at].sum(it => sales_at(it, side, party))
    }

    add_to(edit tally, gathering, side)
  }

  tally
    .map((party, sales) => Share { party, sales })
    .sorted_by(share => (share.party == :unrecorded, -share.sales, share.party.name()))
}

fn add_to(edit tally: Map<Party, Int>, gathering: Gathering, side: Role) {
  claim tally.values().sum() == (old tally).values().sum() + gathering.sales
  claim every party: Party {
    (tally.get(party) else 0) == ((old tally).get(party) else 0) + sales_at(gathering, side, party)
  }

  for at, deal in gathering.deals {
    invariant tally.values().sum() == (old tally).values().sum() + at
    invariant every party: Party {
      (tally.get(party) else 0)
        == ((old tally).get(party) else 0)
          + gathering.deals[..at].count(it => party_to(it, side) == party)
    }

    tally.get_or_insert(party_to(deal, side), 0) += 1
  }

  if gathering.deals.is_empty() and gathering.sales != 0 {
    tally.get_or_insert(:unrecorded, 0) += gathering.sales
  }
}

pub data Week { number: Int, sales: Int, is_painted: Bool }

pub fn finished_weeks(market: Market, world: World) -> List<Week> {
  first = calendar.week_of(world.day) - market.past_weeks.size
  List.filled_by(market.past_weeks.size, k => {
    number = first + k
    Week { number, sales: market.past_weeks[k], is_painted: world.painted_weeks.has(number) }
  })
}

// ## A village's purchases

// A market is known by its position in `Markets.all` or in `Markets.deserted`.
pub type Venue = market(Size) | deserted(Size) | wayside
pub data Purchase { venue: Venue, day: Weekday, count: Int }

pub fn Venue.name(self, markets: Markets) -> Text {
  match self {
    :market(at) => markets.all[at].name
    :deserted(at) => markets.deserted[at].name
    :wayside => "the wayside"
  }
}

pub fn Venue.place(self, markets: Markets) -> Cell? {
  match self {
    :market(at) => markets.all[at].place
    :deserted(at) => markets.deserted[at].place
    :wayside => none
  }
}

fn Venue.deals(self, markets: Markets, day: Weekday) -> [Deal] {
  match self {
    :market(at) => markets.all[at].week[Int(day)].deals
    :deserted(at) => markets.deserted[at].week[Int(day)].deals
    :wayside => markets.wayside[Int(day)]
  }
}

fn venues(markets: Markets) -> List<Venue> {
  claim result.size > markets.all.size and every at, venue in result {
    if at < markets.all.size { venue == :market(at) } else { venue is not :market(_) }
  }

  List.filled_by(markets.all.size, at => Venue.market(at))
    + List.filled_by(markets.deserted.size, at => Venue.deserted(at))
    + [Venue.wayside]
}

// By market and weekday, most first.
pub fn purchases(markets: Markets, village: VillageId) -> List<Purchase> {
  // The village's card agrees with each market's.
  claim every at, market in markets.all {
    total_at(result, :market(at)) == sales_with(market, :farmer, :village(village))
  }

  claim every at in 1..result.size { result[at - 1].count >= result[at].count }

  var found = List<Purchase>()
  for done, venue in venues(markets) {
    invariant every at, market in markets.all {
      total_at(found, :market(at))
        == if at < done { sales_with(market, :farmer, :village(village)) } else { 0 }
    }

    found.append(purchases_at(venue, markets, village))
  }

  found.sorted_by(purchase => (-purchase.count, purchase.venue.name(markets)))
}

fn purchases_at(venue: Venue, markets: Markets, village: VillageId) -> List<Purchase> {
  claim every at, market in markets.all {
    total_at(result, :market(at))
      == if venue == :market(at) { sales_with(market, :farmer, :village(village)) } else { 0 }
  }

  var found = List<Purchase>()
  for done, day in Weekday.all {
    invariant every at, market in markets.all {
      total_at(found, :market(at))
        == if venue == :market(at) {
          market.week[..done].sum(gathering => sales_at(gathering, :farmer, :village(village)))
        } else {
          0
        }
    }

    count = venue.deals(markets, day).count(deal => deal.village == village)
    if count > 0 { found.push(Purchase { venue, day, count }) }
  }

  found
}

// The days of last week that came before the village's purchases were recorded.
pub fn unrecorded_days(village: VillageRecord, today: Size) -> List<Weekday> {
  first = max(today - 7, 0)
  List.filled_by(max(village.recorded_from - first, 0), k => calendar.weekday_of(first + k))
}

// The villages that stood all last week and bought nothing, by name.
pub fn unserved(world: World) -> List<VillageId> {
  var buyers = Set<VillageId?>()
  for venue in venues(world.markets) {
    for day in Weekday.all {
      for deal in venue.deals(world.markets, day) { buyers.add(deal.village) }
    }
  }

  world.register.all
    .filter(village => village.stood_all_last_week(world.day) and not buyers.has(village.id))
    .map(village => village.id)
    .sorted_by(id => names.of_village(id))
}

// ## What the claims mean

spec fn sales_with(market: Market, side: Role, party: Party) -> Int {
  market.week.sum(gathering => sales_at(gathering, side, party))
}

spec fn sales_at(gathering: Gathering, side: Role, party: Party) -> Int {
  unrecorded = if party == :unrecorded { gathering.sales - gathering.deals.size } else { 0 }
  gathering.deals.count(deal => party_to(deal, side) == party) + unrecorded
}

spec fn may_come_before(a: Share, b: Share) -> Bool {
  if a.party == :unrecorded or b.party == :unrecorded { return b.party == :unrecorded }
  a.sales > b.sales or (a.sales == b.sales and a.party.name() <= b.party.name())
}

spec fn total_at(all: [Purchase], venue: Venue) -> Int {
  all.sum(purchase => if purchase.venue == venue { purchase.count } else { 0 })
}
