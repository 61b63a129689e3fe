// Someone who watches every tick of a world, keeps their own records, and checks the three rules
// against those. The figures here are written out, so that they don't follow the code's.
import shading { Vec2, vec2 }
import ./calendar { Weekday }
import ./grid { Cell }
import ./land { Land }
import ./markets { Market }
import ./meetings { Sale }
import ./memory { Note, PersonId }
import ./trips { Trips, Refusal }
import ./person { Person }
import ./world { World }

// `stops` are where this person has been seen standing, and `news` is what they've been seen to
// hear. `notes` are only kept to notice new ones. `step_ends` is the soonest that they may move on.
// `sent_to` is the market where they have to end today.
data Record {
  home: Cell,
  place: Cell,
  eggs: Int,
  cloth: Int,
  stops: Set<(Cell, Weekday)> = Set(),
  news: Set<(Cell, Weekday)> = Set(),
  notes: List<Note> = [],
  todays_stop: Cell? = none,
  minutes_by_land: Int = 0,
  minutes_by_clock: Int = 0,
  step_ends: Int = 0,
  sent_to: Text? = none,
}

// What has been witnessed, so that a test can tell that the rules were put to some use.
pub data Tally {
  sales: Int = 0,
  return_visits: Int = 0,
  outings_on_news: Int = 0,
  wades: Int = 0,
  trips_made: Int = 0,
  trips_refused: Int = 0,
}

// `records` has one for each id. Today's plans were made on `morning_land`, and among
// `morning_markets`.
pub type Onlooker {
  pub readonly tally: Tally = Tally {},
  records: Map<PersonId, Record> = Map(),
  morning_land: Land = Land(),
  morning_markets: List<Market> = [],
}

// An onlooker has to be there from the world's first tick.
pub fn Onlooker.new() -> Onlooker { Onlooker {} }

pub fn Onlooker.watch_days(edit self, edit world: World, days: Size) {
  last = world.day + days
  while world.day < last { @watch_tick(edit world) }
}

pub fn Onlooker.watch_tick(edit self, edit world: World) {
  @greet_newcomers(world.people)
  (day, earlier_sales, is_dawn) = (world.day, world.sales.size, world.minute == 5 * 60)
  today = Weekday.all[day % 7]
  if is_dawn {
    (@morning_land, @morning_markets) = (world.land, world.markets.all)
  }

  waiting = copy world.trips
  refusals = world.tick()
  if is_dawn {
    @check_trips(waiting, refusals, world)
  } else {
    expect world.trips == waiting and refusals.is_empty()
  }

  // The night clears the list of sales, so one in the last tick would show as goods gone astray.
  is_night = world.day != day
  if not is_night {
    for (_, sale) in world.sales[earlier_sales..] { @witness(sale, world) }
  }

  for someone in world.people {
    if is_dawn { @check_destination(someone) }
    edit record = @records[someone.id]
    if someone.place() != record.place {
      if @morning_land.ground[record.place] == :river { @tally.wades += 1 }
      record.step_to(someone.place(), world.minute, @morning_land)
    }

    record.pass_tick(someone, today)
    if someone.memory.notes != record.notes { @check_notes(someone, world, today) }
    if is_night { @records[someone.id].pass_night(someone, @morning_markets) }
    @check_goods(someone)
  }
}

// Newcomers are always at the end of the list.
fn Onlooker.greet_newcomers(edit self, people: [Person]) {
  for someone in reverse people {
    if @records.has(someone.id) { return }
    expect someone.memory.notes.is_empty()
    (place, goods) = (someone.place(), someone.goods)
    @records[someone.id] = Record { home: place, place, eggs: goods.eggs, cloth: goods.cloth }
  }
}

fn Onlooker.witness(edit self, sale: Sale, world: World) {
  buyer = world.find(sale.buyer) else panic("the buyer isn't on the plain")
  seller = world.find(sale.seller) else panic("the seller isn't on the plain")
  expect buyer.role == :farmer and seller.role == :peddler
  expect buyer.place() == sale.place and seller.place() == sale.place
  expect buyer.journey.stage == :stopped and seller.journey.stage == :stopped
  expect 1 <= sale.price <= @records[buyer.id].eggs and @records[seller.id].cloth >= 1
  @records[buyer.id].eggs -= sale.price
  @records[seller.id].eggs += sale.price
  @records[buyer.id].cloth += 1
  @records[seller.id].cloth -= 1
  @tally.sales += 1
}

fn Onlooker.check_goods(self, someone: Person) {
  record = @records[someone.id]
  expect (record.eggs, record.cloth) == (someone.goods.eggs, someone.goods.cloth)
}

fn Onlooker.check_destination(edit self, someone: Person) {
  if someone.errand == :stay {
    expect someone.journey.route.cells == [@records[someone.id].place]
  }

  :follow(note) | :sent(note) = someone.errand else return
  destination = (someone.journey.route.end(), note.day)
  if note.source == :visit {
    expect @records[someone.id].stops.has(destination)
    @tally.return_visits += 1
  } else {
    expect @records[someone.id].news.has(destination)
    @tally.outings_on_news += 1
  }
}

fn Onlooker.check_trips(edit self, waiting: Trips, refusals: [Refusal], world: World) {
  expect world.trips.is_empty() and refusals.all(it => waiting.get(it.peddler) == it.market)
  for someone in world.people {
    is_refused = refusals.any(refusal => refusal.peddler == someone.id)
    market = if is_refused { none } else { waiting.get(someone.id) }
    expect (someone.errand is :sent(_) | :stay) == (market is not none)
    @records[someone.id].sent_to = market
  }

  @tally.trips_made += waiting.size - refusals.size
  @tally.trips_refused += refusals.size
}

fn Onlooker.check_notes(edit self, someone: Person, world: World, today: Weekday) {
  earlier = replace(edit @records[someone.id].notes, someone.memory.notes)
  for note in someone.memory.notes {
    if earlier.any(known => Note { ..known, worth: note.worth } == note) { continue }
    match note.source {
      :visit => expect @records[someone.id].todays_stop == note.place and note.day == today
      :news(teller) => {
        other = world.find(teller) else panic("the teller isn't on the plain")
        expect teller != someone.id and are_in_earshot(someone, other, world.minute)
        expect @records[teller].stops.has((note.place, note.day))
        @records[someone.id].news.add((note.place, note.day))
      }
    }
  }
}

// No more than a cell's width lies between them. The last thousandth allows for rounding.
fn are_in_earshot(a: Person, b: Person, minute: Int) -> Bool {
  (position_of(a, minute) - position_of(b, minute)).length() < 1.001
}

fn position_of(someone: Person, minute: Int) -> Vec2 {
  step = someone.journey.step() else return middle_of(someone.place())
  middle_of(step.from)
    .mix(middle_of(step.to), F32(minute - step.began) / F32(step.ends - step.began))
}

fn middle_of(cell: Cell) -> Vec2 {
  vec2(F32(cell % 50) + F32(cell / 50 % 2) / 2, F32(cell / 50) * 0.866)
}

// A step that's first seen at `minute` may have begun up to five minutes sooner.
fn Record.step_to(edit self, next: Cell, minute: Int, land: Land) {
  expect grid.neighbors(@place).has(next) and minute >= @step_ends
  expect land.ground[next] != :river or land.ground[@place] == :river
  pace = land.step_minutes(@place, next)
  @minutes_by_land += pace
  expect @minutes_by_land <= 360
  (@place, @step_ends) = (next, minute - 5 + pace)
}

fn Record.pass_tick(edit self, someone: Person, today: Weekday) {
  if someone.journey.stage is :outbound | :homeward { @minutes_by_clock += 5 }
  expect @minutes_by_clock <= 360
  if someone.journey.stage == :stopped and @todays_stop != @place {
    @todays_stop = @place
    @stops.add((@place, today))
  }
}

fn Record.pass_night(edit self, someone: Person, markets: [Market]) {
  expect someone.journey.step() is none
  if @sent_to is some(name) {
    nearest = markets.min_by(market => grid.distance(market.place, @place)) else panic("it's gone")
    expect nearest.name == name and grid.distance(nearest.place, @place) <= 2
    expect @todays_stop == @place
  }

  if someone.role == :farmer {
    expect @place == @home
    (@eggs, @cloth) = (min(@eggs + 2, 12), max(@cloth - 1, 0))
  } else {
    (@eggs, @cloth) = (@eggs / 2, min(@cloth + 14, 24))
  }

  (@todays_stop, @minutes_by_land, @minutes_by_clock, @step_ends) = (none, 0, 0, 0)
}
