// A historian's record of where trade keeps happening. Nobody on the plain can read it, so a market
// is only ever the result of where people go, and never the cause.
import json { Json }
import ./calendar { Weekday }
import ./counts
import ./grid { Cell }
import ./land { Land }
import ./memory { PersonId }
import ./names
import ./register { VillageId }

// Sales this many cells from a market are counted as part of it.
pub const outskirts = 2

// A gathering takes this many sales, and becomes a fair when it has been held this many times.
const gathering_sales = 8
const weeks_to_be_regular = 3

// A market can support one house for this many sales a week.
const sales_per_house = 6

// A market remembers the sales of this many weeks.
pub const weeks_kept = 52

pub table Rank  | title: Str {
  meeting_place | "meeting place"
  fair          | "fair"
  town          | "market town"
  borough       | "borough"
}

// Who a sale was between. A save from before the books can hold a sale to a village that had
// already gone, and so has no name.
pub data Deal { village: VillageId?, peddler: PersonId }
pub data Receipt { place: Cell, deal: Deal }

// One weekday at one market. `standing` goes up for each week that it's held, and down for each
// that it isn't, so a fair can survive a bad week. It has a deal for each sale, or else none at all
// if it was held before the books were kept.
pub data Gathering {
  sales: Int = 0,
  standing: Int = 0,
  is_regular: Bool = false,
  deals: List<Deal> = [],
} where deals.is_empty() or deals.size == sales

// A market's first gathering, and who traded at it.
pub data Beginning {
  day: Size,
  place: Cell,
  peddlers: List<PersonId> = [],
  villages: List<VillageId?> = [],
}

// `past_weeks` has the sales of each week, up to the last that's finished. A market that's older
// than the books has no `beginning`, and lacks its early weeks.
pub data Market {
  name: Text,
  place: Cell,
  week: List<Gathering> = List.filled(7, Gathering {}),
  houses: Int = 0,
  highest_rank: Rank = :meeting_place,
  beginning: Beginning? = none,
  past_weeks: List<Int> = [],
} where week.size == 7

pub type Event =
  | fair_began(name: Text, day: Weekday)
  | fair_lapsed(name: Text, day: Weekday)
  | grew(name: Text, rank: Rank)
  | deserted(name: Text)
  | bridged(place: Cell)

// Each of last week's sales is kept in just one place: at a market, at one that has been `deserted`
// since, or in its weekday's list by the `wayside`.
pub type Markets {
  pub readonly all: List<Market>,
  pub readonly deserted: List<Market> = [],
  pub readonly wayside: List<List<Deal>> = List.filled(7, List<Deal>()),
} where wayside.size == 7

pub Markets is Json

pub fn Markets.new() -> Markets { Markets { all: [] } }

// The plain is this many days old, and has had this many villages and people.
pub fn Markets.could_have_arisen(self, days: Size, villages: Size, arrivals: Size) -> Bool {
  Set.of(@all.map(market => market.name)).size == @all.size
    and @all.all(market => market.could_have_arisen(days, villages, arrivals))
    and @deserted.all(market => market.could_have_arisen(days, villages, arrivals))
    and @wayside.all(deals => deals.all(deal => deal.could_have_arisen(villages, arrivals)))
}

fn Market.could_have_arisen(self, days: Size, villages: Size, arrivals: Size) -> Bool {
  has_begun = if @beginning is some(first) {
    first.day < days
      and Set.of(first.peddlers).size == first.peddlers.size
      and Set.of(first.villages).size == first.villages.size
      and first.peddlers.all(peddler => peddler < arrivals)
      and first.villages.all(village => village is none or (village else 0) < villages)
  } else {
    true
  }

  has_begun
    and counts.could_have_arisen([@houses] + @past_weeks)
    and @past_weeks.size <= min(days / 7, weeks_kept)
    and @week.all(day => {
      counts.could_have_arisen([day.sales, day.standing])
        and day.deals.all(deal => deal.could_have_arisen(villages, arrivals))
    })
}

fn Deal.could_have_arisen(self, villages: Size, arrivals: Size) -> Bool {
  @peddler < arrivals and (@village is none or (@village else 0) < villages)
}

pub fn Market.fair_days(self) -> List<Weekday> {
  Weekday.all.filter(day => @week[Int(day)].is_regular)
}

pub fn Market.weekly_sales(self) -> Int { @week.sum(gathering => gathering.sales) }

pub fn Market.rank(self) -> Rank {
  if @houses >= 16 { return :borough }
  if @houses >= 7 { return :town }
  if @fair_days().is_empty() { :meeting_place } else { :fair }
}

// Only a listed market has a row, a label, a square and a card, and can have a peddler sent to it.
pub fn Market.is_listed(self) -> Bool { @rank() != :meeting_place }

// With the largest first.
pub fn Markets.listed(self) -> List<Market> {
  claim is_permutation(result, @all.filter(market => market.rank() != :meeting_place))
  claim every at in 1..result.size { may_come_before(result[at - 1], result[at]) }

  @all
    .filter(market => market.is_listed())
    .sorted_by(market => (-market.houses, -market.weekly_sales(), market.name[..]))
}

pub fn Markets.is_listed(self, name: Str) -> Bool {
  @all.any(market => market.name == name and market.is_listed())
}

spec fn may_come_before(a: Market, b: Market) -> Bool {
  if a.houses != b.houses { return a.houses > b.houses }
  if a.weekly_sales() != b.weekly_sales() { return a.weekly_sales() > b.weekly_sales() }
  a.name <= b.name
}

// The position in `all` of the nearest market, if it's within `radius` of the place.
pub fn Markets.find_near(self, place: Cell, radius: Int) -> Int? {
  nearest = try @all.map(market => grid.distance(market.place, place)).min()
  if nearest > radius { return none }
  @all.find_where(market => grid.distance(market.place, place) == nearest)
}

// Whether a sale at this place would go to the market of this name.
pub fn Markets.counts_sales_at(self, name: Str, place: Cell) -> Bool {
  @find_near(place, outskirts) is some(at) and @all[at].name == name
}

// Today's sales take the place of those of a week ago.
pub fn Markets.close_day(edit self, day: Size, sales: [Receipt], land: Land) -> List<Event> {
  // Each of today's sales is counted once, and none of another day's is lost or counted again.
  claim every weekday: Weekday {
    every deal: Deal {
      @times_counted(weekday, deal)
        == if weekday == calendar.weekday_of(day) {
          sales.count(sale => sale.deal == deal)
        } else {
          (old self).times_counted(weekday, deal)
        }
    }
  }

  @note_gatherings(day, sales, land)
  (takings, strays) = @share_out(sales)
  events = record_takings(edit @all, day, takings)
  @wayside[Int(calendar.weekday_of(day))] = strays
  forget_takings(edit @deserted, calendar.weekday_of(day))
  @set_aside_deserted()
  events
}

fn Markets.note_gatherings(edit self, day: Size, sales: [Receipt], land: Land) {
  claim @counts_the_same_as(old self)

  var pitches = Map<Cell, Int>()
  for sale in sales { pitches.get_or_insert(sale.place, 0) += 1 }
  for place in pitches.keys().sorted_by(place => (-pitches[place], place)) {
    if pitches[place] >= gathering_sales { @note_gathering(day, place, pitches, land) }
  }
}

fn record_takings(edit markets: [Market], day: Size, takings: [List<Deal>]) -> List<Event> {
  proved require takings.size == markets.size
  claim every weekday: Weekday {
    every deal: Deal {
      times_counted_at(markets, weekday, deal)
        == if weekday == calendar.weekday_of(day) {
          takings.sum(deals => deals.count(it => it == deal))
        } else {
          times_counted_at(old markets, weekday, deal)
        }
    }
  }

  var events = List<Event>()
  for at, deals in takings {
    invariant markets.size == takings.size and every weekday: Weekday {
      every deal: Deal {
        if weekday == calendar.weekday_of(day) {
          times_counted_at(markets[..at], weekday, deal)
            == takings[..at].sum(earlier => earlier.count(it => it == deal))
        } else {
          times_counted_at(markets, weekday, deal) == times_counted_at(old markets, weekday, deal)
        }
      }
    }

    events.append(markets[at].record(day, deals))
  }

  events
}

fn forget_takings(edit markets: [Market], today: Weekday) {
  claim every weekday: Weekday {
    every deal: Deal {
      times_counted_at(markets, weekday, deal)
        == if weekday == today { 0 } else { times_counted_at(old markets, weekday, deal) }
    }
  }

  for edit market in markets { market.week[Int(today)] = Gathering {} }
}

// A deserted market is kept until the last of its sales is over a week old.
fn Markets.set_aside_deserted(edit self) {
  claim @counts_the_same_as(old self)

  @deserted.append(@all.filter(market => market.is_deserted()))
  @all.retain(market => not market.is_deserted())
  prove every day: Weekday {
    every deal: Deal {
      @times_counted(day, deal) == (old self).times_counted(day, deal)
    }
  } by {
    splitting_loses_none(old @all, day, deal)
  }

  @deserted.retain(market => market.has_deals())
}

fn Market.has_deals(self) -> Bool { @week.any(gathering => not gathering.deals.is_empty()) }

// Returns the deals that each market counts, and those that none does.
fn Markets.share_out(self, sales: [Receipt]) -> (List<List<Deal>>, List<Deal>) {
  claim result.0.size == @all.size
  claim every deal: Deal {
    result.0.sum(deals => deals.count(it => it == deal)) + result.1.count(it => it == deal)
      == sales.count(sale => sale.deal == deal)
  }

  var takings = List.filled(@all.size, List<Deal>()), strays = List<Deal>()
  for sale in sales {
    match @find_near(sale.place, outskirts) {
      some(at) => takings[at].push(sale.deal)
      none => strays.push(sale.deal)
    }
  }

  (takings, strays)
}

// A market begins at a gathering, and moves to a busier pitch that does most of its trade. The
// busiest gatherings are noted first, so no market moves twice in a day.
fn Markets.note_gathering(edit self, day: Size, place: Cell, pitches: Map<Cell, Int>, land: Land) {
  claim @counts_the_same_as(old self)

  if @find_near(place, outskirts) is some(at) {
    is_busier = pitches[place] > (pitches.get(@all[at].place) else 0)
    if is_busier and 3 * pitches[place] > 2 * @all[at].weekly_sales() { @all[at].place = place }
  } else {
    name = names.of_place(land, place, @all.map(market => market.name))
    @all.push(Market { name, place, beginning: Beginning { day, place } })
  }
}

fn Market.record(edit self, day: Size, deals: [Deal]) -> List<Event> {
  claim every at in 0..7 {
    @week[at].deals
      == if at == Int(calendar.weekday_of(day)) { deals } else { (old @week)[at].deals }
  }

  today = calendar.weekday_of(day)
  var events = List<Event>()
  was_regular = @week[Int(today)].is_regular
  @week[Int(today)].record(deals)
  @add_to_past(day, deals)
  is_regular = @week[Int(today)].is_regular
  if is_regular and not was_regular { events.push(:fair_began(@name, today)) }
  if was_regular and not is_regular { events.push(:fair_lapsed(@name, today)) }

  @build_or_decay(today)
  if Int(@rank()) > Int(@highest_rank) {
    @highest_rank = @rank()
    if @highest_rank != :fair { events.push(:grew(@name, @highest_rank)) }
  }

  if @is_deserted() and @highest_rank is :town | :borough { events.push(:deserted(@name)) }
  events
}

fn Gathering.record(edit self, deals: [Deal]) {
  sales = deals.size
  standing =
    (@standing + (if sales >= gathering_sales { 1 } else { -1 })).clamp(0, weeks_to_be_regular)
  is_regular = standing == weeks_to_be_regular or (@is_regular and standing > 0)
  self = Gathering { sales, standing, is_regular, deals }
}

fn Market.add_to_past(edit self, day: Size, deals: [Deal]) {
  if edit @beginning is some(first) and first.day == day {
    for deal in deals {
      if not first.peddlers.has(deal.peddler) { first.peddlers.push(deal.peddler) }
      if not first.villages.has(deal.village) { first.villages.push(deal.village) }
    }
  }

  if calendar.weekday_of(day) == :sunday {
    @past_weeks.push(@weekly_sales())
    if @past_weeks.size > weeks_kept { _ = @past_weeks.remove(0) }
  }
}

// Houses go up on fair days, and those that trade can't support fall down, one each week.
fn Market.build_or_decay(edit self, today: Weekday) {
  supported = if @fair_days().is_empty() { 0 } else { @weekly_sales() / sales_per_house }
  if @houses < supported and @week[Int(today)].is_regular { @houses = min(@houses + 2, supported) }
  if @houses > supported and today == :sunday { @houses -= 1 }
}

fn Market.is_deserted(self) -> Bool {
  @houses == 0 and @week.all(gathering => gathering.standing == 0)
}

// ## What the claims mean

pub spec fn Markets.times_counted(self, day: Weekday, deal: Deal) -> Int {
  times_counted_at(@all, day, deal)
    + times_counted_at(@deserted, day, deal)
    + @wayside[Int(day)].count(it => it == deal)
}

spec fn times_counted_at(markets: [Market], day: Weekday, deal: Deal) -> Int {
  markets.sum(market => market.week[Int(day)].deals.count(it => it == deal))
}

spec fn Markets.counts_the_same_as(self, before: Markets) -> Bool {
  every day: Weekday {
    every deal: Deal { @times_counted(day, deal) == before.times_counted(day, deal) }
  }
}

proof fn splitting_loses_none(markets: [Market], day: Weekday, deal: Deal) {
  claim times_counted_at(markets, day, deal)
    == times_counted_at(markets.filter(market => market.is_deserted()), day, deal)
      + times_counted_at(markets.filter(market => not market.is_deserted()), day, deal)

  if markets.size > 0 { splitting_loses_none(markets[..markets.size - 1], day, deal) }
}
