// A historian's record of where trade keeps happening. Nobody on the plain can read it, so a market
// is only ever the result of where people go, and never the cause.
import json { Json }
import ./calendar { Weekday }
import ./counts
import ./grid { Cell }
import ./land { Land }
import ./names

// Sales this many cells from a market are counted as part of it.
pub const outskirts = 2

// A gathering takes this many sales, and becomes a fair when it has been held this many times.
const gathering_sales = 8
const weeks_to_be_regular = 3

// A market can support one house for this many sales a week.
const sales_per_house = 6

pub table Rank  | title: Str {
  meeting_place | "meeting place"
  fair          | "fair"
  town          | "market town"
  borough       | "borough"
}

// One weekday at one market. `standing` goes up for each week that it's held, and down for each
// that it isn't, so a fair can survive a bad week.
pub data Gathering { sales: Int = 0, standing: Int = 0, is_regular: Bool = false }

pub data Market {
  name: Text,
  place: Cell,
  week: List<Gathering> = List.filled(7, Gathering {}),
  houses: Int = 0,
  highest_rank: Rank = :meeting_place,
} where week.size == 7

pub type Event =
  | fair_began(name: Text, day: Weekday)
  | fair_lapsed(name: Text, day: Weekday)
  | grew(name: Text, rank: Rank)
  | deserted(name: Text)
  | bridged(place: Cell)

pub type Markets { pub readonly all: List<Market> }

pub Markets is Json

pub fn Markets.new() -> Markets { Markets { all: [] } }

pub fn Markets.could_have_arisen(self) -> Bool {
  Set.of(@all.map(market => market.name)).size == @all.size and @all.all(market => {
    counts.could_have_arisen([market.houses])
      and market.week.all(day => counts.could_have_arisen([day.sales, day.standing]))
  })
}

pub fn Market.fair_days(self) -> List<Weekday> {
  Weekday.all.filter(day => @week[Int(day)].is_regular)
}

pub fn Market.weekly_sales(self) -> Int { @week.sum(gathering => gathering.sales) }

pub fn Market.rank(self) -> Rank {
  if @houses >= 16 { return :borough }
  if @houses >= 7 { return :town }
  if @fair_days().is_empty() { :meeting_place } else { :fair }
}

// The markets that are more than meeting places, with the largest first.
pub fn Markets.named(self) -> List<Market> {
  claim is_permutation(result, @all.filter(market => market.rank() != :meeting_place))
  claim every at in 1..result.size { may_come_before(result[at - 1], result[at]) }

  @all
    .filter(market => market.rank() != :meeting_place)
    .sorted_by(market => (-market.houses, -market.weekly_sales(), market.name[..]))
}

spec fn may_come_before(a: Market, b: Market) -> Bool {
  if a.houses != b.houses { return a.houses > b.houses }
  if a.weekly_sales() != b.weekly_sales() { return a.weekly_sales() > b.weekly_sales() }
  a.name <= b.name
}

// The position in `all` of the nearest market, if it's within `radius` of the place.
pub fn Markets.find_near(self, place: Cell, radius: Int) -> Int? {
  nearest = try @all.map(market => grid.distance(market.place, place)).min()
  if nearest > radius { return none }
  @all.find_where(market => grid.distance(market.place, place) == nearest)
}

// `sales` has the place of each of today's sales.
pub fn Markets.close_day(edit self, today: Weekday, sales: [Cell], land: Land) -> List<Event> {
  var pitches = Map<Cell, Int>(), events = List<Event>()
  for place in sales { pitches.get_or_insert(place, 0) += 1 }
  for place in pitches.keys().sorted_by(place => (-pitches[place], place)) {
    if pitches[place] >= gathering_sales { @note_gathering(place, pitches, land) }
  }

  var takings = List.filled(@all.size, 0)
  for place, count in pitches {
    if @find_near(place, outskirts) is some(at) { takings[at] += count }
  }

  for at, count in takings { events.append(@all[at].record(today, count)) }

  @all.retain(market => not market.is_deserted())
  events
}

// A market begins at a gathering, and moves to a busier pitch that does most of its trade. The
// busiest gatherings are noted first, so no market moves twice in a day.
fn Markets.note_gathering(edit self, place: Cell, pitches: Map<Cell, Int>, land: Land) {
  if @find_near(place, outskirts) is some(at) {
    is_busier = pitches[place] > (pitches.get(@all[at].place) else 0)
    if is_busier and 3 * pitches[place] > 2 * @all[at].weekly_sales() { @all[at].place = place }
  } else {
    @all.push(Market { name: names.of_place(land, place, @all.map(market => market.name)), place })
  }
}

fn Market.record(edit self, today: Weekday, sales: Int) -> List<Event> {
  var events = List<Event>()
  was_regular = @week[Int(today)].is_regular
  @week[Int(today)].record(sales)
  is_regular = @week[Int(today)].is_regular
  if is_regular and not was_regular { events.push(:fair_began(@name, today)) }
  if was_regular and not is_regular { events.push(:fair_lapsed(@name, today)) }

  @build_or_decay(today)
  if Int(@rank()) > Int(@highest_rank) {
    @highest_rank = @rank()
    if @highest_rank != :fair { events.push(:grew(@name, @highest_rank)) }
  }

  if @is_deserted() and @highest_rank is :town | :borough { events.push(:deserted(@name)) }
  events
}

fn Gathering.record(edit self, sales: Int) {
  @sales = sales
  @standing =
    (@standing + (if sales >= gathering_sales { 1 } else { -1 })).clamp(0, weeks_to_be_regular)
  @is_regular = @standing == weeks_to_be_regular or (@is_regular and @standing > 0)
}

// Houses go up on fair days, and those that trade can't support fall down, one each week.
fn Market.build_or_decay(edit self, today: Weekday) {
  supported = if @fair_days().is_empty() { 0 } else { @weekly_sales() / sales_per_house }
  if @houses < supported and @week[Int(today)].is_regular { @houses = min(@houses + 2, supported) }
  if @houses > supported and today == :sunday { @houses -= 1 }
}

fn Market.is_deserted(self) -> Bool {
  @houses == 0 and @week.all(gathering => gathering.standing == 0)
}
