// The whole plain and everyone on it, which moves on five minutes at a time.
import json { Json }
import random { Rng }
import ./calendar { Weekday, tick_minutes }
import ./counts
import ./crossings { would_cross }
import ./grid { Cell }
import ./land { Ground, Land }
import ./markets { Deal, Event, Markets, Receipt }
import ./meetings { Sale }
import ./memory { Note, PersonId }
import ./trips { Trips, Refusal, Verdict }
import ./person { Errand, Person, Role }
import ./plans
import ./register { Register }
import ./walks { Walks }
import ./wayfinding { Reach }

const farmers_per_village = 11
const village_spacing = 5
const chronicle_length = 40

// A village as it stands on the land, which goes as soon as it's cleared. The books keep their own
// VillageRecord of it in `register`, which gives it a name and outlasts it, so that last week's
// sales still have a buyer. `found_village` and `abandon` keep the two in step by changing both.
pub data Village { place: Cell, fields: List<Cell> }

pub data Entry { day: Size, event: Event }

// `people` are in order of id. `sales` are today's, each with the minute when it was made. `trips`
// are those that are waiting for dawn. Those whose ids are less than `planners` have made today's
// plan.
pub type World {
  pub readonly land: Land,
  pub readonly villages: List<Village> = [],
  pub readonly people: List<Person> = [],
  pub readonly sales: List<(Int, Sale)> = [],
  pub readonly markets: Markets = Markets(),
  pub readonly register: Register = Register(),
  pub readonly chronicle: List<Entry> = [],
  pub readonly walks: Walks = Walks(),
  pub readonly painted_weeks: List<Int> = [],
  pub readonly trips: Trips = Map(),
  pub readonly day: Size = 0,
  pub readonly minute: Int = calendar.dawn,
  next_id: PersonId = 0,
  planners: PersonId = 0,
  rng: Rng,
}
  // allow(slow-guard): a save of 2,000 people is read in well under a second.
  claim meetings.are_in_order_of_id(@people) and every someone in @people { someone.id < @next_id }
  // Nobody is ever behind with their walk, so nobody is caught on the road at bedtime.
  claim @minute >= calendar.dawn
  claim every someone in @people { someone.journey.is_on_time(@minute) }
  // Nobody has planned at dawn, and a newcomer doesn't until the next.
  claim @planners <= @next_id and if @minute == calendar.dawn { @planners == 0 }
  // Every farmer has spent the night at home.
  claim if @minute == calendar.dawn {
    every someone in @people {
      someone.journey.is_over()
        and (someone.role == :peddler or someone.place() == someone.lodging())
    }
  }
  // allow(slow-guard): the plain only has room for about a hundred villages.
  claim every someone in @people {
    someone.role == :peddler or @has_village_at(someone.lodging())
  }
  // Nobody vanishes, except for the farmers of a village that's gone.
  claim every pub method except [tick, pass_days] {
    every was in old @people {
      (any someone in @people { identical(someone, was) })
        or (was.role == :farmer and not @has_village_at(was.lodging()))
    }
  }
  // No two villages share a cell.
  // allow(slow-guard): the plain only has room for about a hundred villages.
  claim every later in 0..@villages.size {
    every earlier in 0..later { @villages[earlier].place != @villages[later].place }
  }
  // Painting leaves the books alone, so a village that's gone stays in the figures.
  claim every pub method except [tick, pass_days] {
    identical(@markets, old @markets) and identical(@walks, old @walks)
  }
  // Painting sends nobody, and calls nobody off.
  claim every pub method except [tick, pass_days, send, call_off] { identical(@trips, old @trips) }
  // Only time changes a person. The viewer can add people, who know nothing, or take them away.
  claim every pub method except [tick, pass_days] {
    @day == old @day and @minute == old @minute and every someone in @people {
      (any was in old @people { identical(someone, was) })
        or (someone.id >= old @next_id
          and someone.memory.notes.is_empty()
          and someone.errand == :rest)
    }
  }

// A save is refused if it breaks a claim of this type, or of one inside it. Saves have always
// called the waiting trips "orders", and use "trips" for a person's outings.
pub World is Json { trips as "orders" }

pub fn World.new(take land: Land, seed: Int) -> World { World { land, rng: random.new(seed) } }

pub fn World.weekday(self) -> Weekday { calendar.weekday_of(@day) }

pub fn World.find(self, id: PersonId?) -> Person? {
  @people.first_where(someone => id == someone.id)
}

// Returns none until they've made today's plan.
pub fn World.todays_errand(self, someone: Person) -> Errand? {
  claim if @minute == calendar.dawn { result is none }

  if someone.id < @planners { someone.errand } else { none }
}

// A save can be edited by hand, and this refuses what the types' claims would let through.
pub fn World.could_have_arisen(self) -> Bool {
  @minute < calendar.bedtime
    and @minute % tick_minutes == 0
    and counts.could_have_arisen([@day, @next_id])
    and @people.all(someone => someone.could_have_arisen(@day, @next_id))
    and @sales.all(((made, sale)) => {
      calendar.dawn < made <= @minute and sale.has_a_going_price() and sale.seller < @next_id
    })
    and @trips.all((id, _) => @has_peddler(id))
    and @chronicle.all(entry => entry.day < @day)
    and @markets.could_have_arisen(@day, @register.next_id, @next_id)
    and @walks.could_have_arisen(@day)
    and @register.could_have_arisen(@day, @next_id)
    and @register_is_in_step()
}

fn World.register_is_in_step(self) -> Bool {
  @register.standing().map(record => (record.place, record.farmers))
    == @villages.map(village => (village.place, @farmers_of(village.place)))
}

// A save from before the books were kept has villages that were never entered in them.
pub fn World.enter_old_villages(edit self) {
  if @register.next_id > 0 { return }
  for place in @villages.map(village => village.place) {
    @register.enter_from_old_save(place, @farmers_of(place), @day, @minute)
  }
}

fn World.farmers_of(self, place: Cell) -> List<PersonId> {
  @people.filter(p => p.role == :farmer and p.lodging() == place).map(farmer => farmer.id)
}

fn World.has_peddler(self, id: PersonId) -> Bool {
  @people.any(someone => someone.id == id and someone.role == :peddler)
}

// ## Settling

// Returns false if there's no room for a village here.
pub fn World.found_village(edit self, place: Cell) -> Bool {
  claim if result { @villages.size == old @villages.size + 1 } else { identical(self, old self) }

  is_crowded = @villages.any(other => grid.distance(other.place, place) < village_spacing)
  if is_crowded or @land.ground[place].is_wet { return false }

  fields = (grid.neighbors(place) + [place]).filter(cell => not @land.ground[cell].is_wet)
  for cell in fields { @land.cover(cell, :fields) }
  @villages.push(Village { place, fields })
  for _ in 0..farmers_per_village { @welcome(:farmer, place) }
  @register.enter_founded(place, @farmers_of(place), @day, @minute)
  true
}

// Returns false if the place is under water.
pub fn World.add_peddler(edit self, place: Cell) -> Bool {
  claim if result { @people.size == old @people.size + 1 } else { identical(self, old self) }

  if @land.ground[place].is_wet { return false }
  @welcome(:peddler, place)
  true
}

fn World.welcome(edit self, role: Role, place: Cell) {
  proved require role == :peddler or @has_village_at(place)

  eggs = if role == :farmer { 4 + @rng.below(person.full_basket - 3) } else { 0 }
  @people.push(Person(@next_id, role, place, eggs: eggs))
  @next_id += 1
}

// ## Painting

// Those who are already out finish the walk that they planned, and see the change at dawn.
// Returns whether anything changed.
pub fn World.paint(edit self, place: Cell, ground: Ground) -> ignorable Bool {
  claim every village in old @villages { village.place == place or @villages.has(village) }
  claim if result {
    old @land.ground[place] != ground and @land.ground[place] == ground
  } else {
    identical(self, old self)
  }

  if @land.ground[place] == ground or not can_cover(@land.ground[place], ground) { return false }
  if @villages.find_where(village => village.place == place) is some(at) { @abandon(at) }

  @land.cover(place, ground)
  true
}

// Fords this cell alone if that makes a crossing, or else with a neighbor. Returns false if neither
// does.
pub fn World.lay_crossing(edit self, place: Cell) -> Bool {
  spec was = old @land.ground
  claim if result { crossings.is_crossing(@land.ground, place) } else { identical(self, old self) }
  claim result == any other in [place] + grid.neighbors(place) { would_cross(was, place, other) }
  claim if would_cross(was, place, place) { @land.ground == crossings.forded(was, place, place) }

  // It only turns river into ford, here and in at most one cell beside it.
  claim identical(self, World { ..old self, land: @land })
  claim if result {
    any other in [place] + grid.neighbors(place) {
      was[place] == :river and was[other] == :river and every cell, ground in @land.ground {
        ground == if cell == place or cell == other { :ford } else { was[cell] }
      }
    }
  }

  choices = [place] + grid.neighbors(place)
  partner = choices.first_where(other => would_cross(@land.ground, place, other)) else return false
  @land.cover(place, :ford)
  @land.cover(partner, :ford)
  true
}

// A landscape is made by painting too, so the page says when it's the viewer who has painted. No
// chart goes back past the weeks that are kept.
pub fn World.note_painting(edit self) {
  week = calendar.week_of(@day)
  @painted_weeks.retain(earlier => week - markets.weeks_kept <= earlier < week)
  @painted_weeks.push(week)
}

table can_cover(under: Ground, over: Ground) -> Bool {
  _      | :grass or :river => true
  :river | :ford            => true
  :grass | :woods           => true
  _      | _                => false
}

// `at` is a position in `villages`.
fn World.abandon(edit self, at: Int) {
  village = @villages.remove(at)
  @people.retain(someone => someone.role == :peddler or someone.lodging() != village.place)
  @register.mark_as_gone(village.place, @day)
  for cell in village.fields {
    if @land.ground[cell] == :fields { @land.cover(cell, :grass) }
  }
}

// ## Sending

// The trip waits for the next dawn. These two return whether anything changed.
pub fn World.send(edit self, id: PersonId, market: Str) -> Bool {
  claim result == (@has_peddler(id) and @markets.is_listed(market) and old @trips.get(id) != market)
  claim if result { @trips.get(id) == market } else { identical(self, old self) }
  claim @differs_only_in_the_trip_of(id, old self)

  if not @has_peddler(id) or not @markets.is_listed(market) { return false }
  if @trips.get(id) == market { return false }
  @trips[id] = market
  true
}

pub fn World.call_off(edit self, id: PersonId) -> Bool {
  claim result == old @trips.has(id) and not @trips.has(id)
  claim @differs_only_in_the_trip_of(id, old self)

  @trips.swap_remove(id) is not none
}

// What would come of a trip to this market, if nothing changed before the next dawn.
pub fn World.foresee(self, someone: Person, market: Str) -> Verdict {
  camp = someone.journey.stopping_place()
  reach = Reach(@land, camp, someone.role.one_way_range())
  day = if @minute == calendar.dawn { @day } else { @day + 1 }
  trips.judge(market, @markets, someone, camp, reach, calendar.weekday_of(day))
}

// ## Passing time

// Returns the trips that were due and couldn't be made.
pub fn World.tick(edit self) -> ignorable List<Refusal> {
  spec is_night = old @minute + tick_minutes >= calendar.bedtime
  claim if is_night {
    @day == old @day + 1 and @minute == calendar.dawn
  } else {
    @day == old @day and @minute == old @minute + tick_minutes
  }

  // By day, goods only move by the sales that are recorded. The day's last tick has no sale, and
  // only brings one night's chores.
  claim if is_night {
    @sales.is_empty() and have_done_chores_once(old @people, @people)
  } else {
    (old @sales).is_prefix_of(@sales) and have_traded(@sales_since(old self), old @people, @people)
  }

  // The night enters each of the day's sales in the books, once, in place of those of a week ago.
  claim if is_night {
    @has_entered_the_sales_of(old self)
  } else {
    identical(@markets, old @markets)
  }

  // Plans are only made at dawn, and nobody moves except by a step of theirs.
  claim every at, was in old @people {
    if old @minute == calendar.dawn {
      @people[at].has_planned(was, old @land)
        and @people[at].journey.has_walked_from(was.place(), 0)
    } else {
      @people[at].has_walked_on(was)
    }
  }

  // A trip waits for dawn, and is then either made or refused. So sending is good for just one day.
  claim if old @minute == calendar.dawn {
    @trips.is_empty()
      and every someone in @people { has_answered(someone, old @trips, old @markets, result) }
  } else {
    identical(@trips, old @trips) and result.is_empty()
  }

  claim have_kept_time(old @people, @people, old @minute + tick_minutes)
  claim have_only_seen_or_heard(old @people, @people, old @weekday(), old @minute + tick_minutes)

  today = @weekday()
  var refusals = List<Refusal>()
  if @minute == calendar.dawn {
    refusals = make_plans(edit @people, @land, @trips, @markets, today, edit @rng)
    @trips.clear()
    @planners = @next_id
  }

  @minute += tick_minutes
  walk_on(edit @people, edit @land, today, @minute)
  spec walked = @people
  made = meetings.mingle(edit @people, @land, @minute, edit @rng)
  @sales.append(made.map(sale => (@minute, sale)))
  prove @sales_since(old self) == made
  proof news_is_accounted_for(old @people, walked, @people, today, @minute)
  if @minute < calendar.bedtime { return refusals }

  // Every farmer is home by now, so the night doesn't clear away a sale that nobody saw.
  prove if made.size > 0 { made[0].is_face_to_face(@people) }
  prove made.is_empty()
  prove have_kept_their_goods(old @people, @people)
  spec evening = @people
  @end_day()
  proof accounts_join(old @people, evening, @people, today, old @minute + tick_minutes)
  refusals
}

// Runs on until this many dawns have come, and returns the trips that couldn't be made meanwhile.
pub fn World.pass_days(edit self, days: Size) -> ignorable List<Refusal> {
  last = @day + days
  var refusals = List<Refusal>()
  while @day < last { refusals.append(@tick()) }
  refusals
}

// A trip that's refused throws no dice, so the day goes just as it would have without it.
fn make_plans(
  edit people: [Person],
  land: Land,
  waiting: Trips,
  markets: Markets,
  today: Weekday,
  edit rng: Rng,
) -> List<Refusal> {
  claim every someone in people { has_answered(someone, waiting, markets, result) }
  claim every someone in people { someone.journey.is_on_time(calendar.dawn) }
  claim have_kept_their_goods(old people, people)
    and meetings.have_learned_nothing(old people, people)
  claim every at, was in old people {
    people[at].has_planned(was, land)
      and people[at].place() == was.place()
      and people[at].journey.minutes_walked() == 0
      and people[at].journey.step() is none
  }

  // Those who wake up together have the same ways open to them, so they share one search.
  var reaches = Map<(Cell, Size), Reach>(), refusals = List<Refusal>()
  for at, edit someone in people {
    invariant every earlier in 0..at { people[earlier].journey.is_on_time(calendar.dawn) }
    invariant every key, reach in reaches { reach.is_for(land, key.0, key.1) }

    (start, range) = (someone.place(), someone.role.one_way_range())
    if not reaches.has((start, range)) { reaches[(start, range)] = Reach(land, start, range) }
    reach = reaches[(start, range)]
    var trip: Errand? = none
    if someone.role == :peddler and waiting.get(someone.id) is some(market) {
      match trips.judge(market, markets, someone, start, reach, today) {
        :go(errand) => trip = errand
        :refuse(obstacle) => refusals.push(Refusal { peddler: someone.id, market, obstacle })
      }
    }

    plans.begin_day(edit someone, land, reach, today, edit rng, trip: trip)
  }

  refusals
}

fn walk_on(edit people: [Person], edit land: Land, today: Weekday, minute: Int) {
  proved require every someone in people { someone.journey.is_on_time(minute - tick_minutes) }
  claim every someone in people { someone.journey.is_on_time(minute) }
  claim have_kept_their_goods(old people, people)
    and meetings.have_learned_nothing(old people, people)
  claim every at, was in old people { people[at].has_walked_on(was) }
  claim have_kept_time(old people, people, minute)

  for edit someone in people {
    // A laden peddler marks the ground as much as three farmers do.
    weight = if someone.role == :peddler { 3 } else { 1 }
    if someone.walk(minute) is some(step) { land.tread(step.from, step.to, today, weight) }
  }
}

fn World.end_day(edit self) {
  proved require @minute >= calendar.bedtime
  claim @day == old @day + 1 and @minute == calendar.dawn and @sales.is_empty()
  claim have_done_chores_once(old @people, @people)
    and meetings.have_stood_still(old @people, @people)
  claim have_only_seen_or_heard(old @people, @people, old @weekday(), old @minute)
  claim @has_entered_the_sales_of(old self)

  turn_in(edit @people, @weekday())
  meetings.talk_by_the_fire(edit @people, @minute, edit @rng)
  @land.regrow()
  market_news = @enter_sales()
  bridges = @land.build_bridges()
  @write_chronicle(market_news + bridges.map(place => Event.bridged(place)))
  @register.close_day(@day)
  @walks.close_day(@people)
  @sales.clear()
  (@day, @minute, @planners) = (@day + 1, calendar.dawn, 0)
}

fn turn_in(edit people: [Person], today: Weekday) {
  proved require every someone in people { someone.journey.is_over() }
  claim have_done_chores_once(old people, people) and meetings.have_stood_still(old people, people)
  claim every at, was in old people { people[at].has_only_seen_today(was, today) }

  for edit someone in people {
    someone.reflect(today)
    someone.do_chores()
  }
}

// Enters today's sales in the books, and returns what that has brought about at the markets.
fn World.enter_sales(edit self) -> List<Event> {
  claim @has_entered_the_sales_of(old self)

  receipts = @sales.map(((_, sale)) => receipt_for(sale, @register))
  @markets.close_day(@day, receipts, @land)
}

fn receipt_for(sale: Sale, register: Register) -> Receipt {
  deal = Deal { village: register.home_of(sale.buyer), peddler: sale.seller }
  Receipt { place: sale.place, deal }
}

fn World.write_chronicle(edit self, events: [Event]) {
  for event in events { @chronicle.push(Entry { day: @day, event }) }
  @chronicle.remove_range(0, max(@chronicle.size - chronicle_length, 0))
}

// ## What the claims mean
// `before` and `after` are everyone on the plain, at two moments.

spec fn World.has_village_at(self, place: Cell) -> Bool {
  any village in @villages { village.place == place }
}

spec fn World.differs_only_in_the_trip_of(self, id: PersonId, before: World) -> Bool {
  identical(self, World { ..before, trips: @trips })
    and every other: PersonId { other == id or @trips.get(other) == before.trips.get(other) }
}

// A peddler who was waiting has a route that ends at their market, or else is named in a refusal.
// Nobody else is on an errand that they didn't choose.
spec fn has_answered(
  someone: Person,
  waiting: Trips,
  markets: Markets,
  refusals: [Refusal],
) -> Bool {
  if someone.role == :farmer { return not someone.errand.is_trip() }
  market = waiting.get(someone.id) else return not someone.errand.is_trip()
  if someone.errand.is_trip() {
    markets.is_listed(market) and markets.counts_sales_at(market, someone.journey.route.end())
  } else {
    any refusal in refusals { refusal.peddler == someone.id and refusal.market == market }
  }
}

spec fn World.has_entered_the_sales_of(self, evening: World) -> Bool {
  every day: Weekday {
    every deal: Deal {
      @markets.times_counted(day, deal)
        == if day == evening.weekday() {
          evening.sales.count(((_, sale)) => {
            deal.peddler == sale.seller and deal.village == evening.register.home_of(sale.buyer)
          })
        } else {
          evening.markets.times_counted(day, deal)
        }
    }
  }
}

spec fn World.sales_since(self, earlier: World) -> [Sale] {
  require earlier.sales.size <= @sales.size

  @sales[earlier.sales.size..].map(((_, sale)) => sale)
}

spec fn have_kept_their_goods(before: [Person], after: [Person]) -> Bool {
  after.size == before.size and every at, was in before {
    after[at].id == was.id and after[at].role == was.role and after[at].goods == was.goods
  }
}

spec fn have_kept_time(before: [Person], after: [Person], minute: Int) -> Bool {
  after.size == before.size
    and every at, was in before { after[at].journey.has_kept_time(was.journey, minute) }
}

spec fn have_traded(sales: [Sale], before: [Person], after: [Person]) -> Bool {
  meetings.accounts_for_goods(sales, before, after)
    and every sale in sales { sale.is_face_to_face(after) }
}

spec fn have_done_chores_once(before: [Person], after: [Person]) -> Bool {
  after.size == before.size and every at, was in before { after[at].has_done_chores_once(was) }
}

// Each note is one that its owner had, or saw for themselves today, or was told by the person whom
// it names, who is beside them at this minute and saw it for themselves.
spec fn have_only_seen_or_heard(
  before: [Person],
  after: [Person],
  today: Weekday,
  minute: Int,
) -> Bool {
  after.size == before.size and every at, someone in after {
    every note in someone.memory.notes {
      before[at].memory.knows(note)
        or (note.source == :visit and someone.saw_today(note, today))
        or was_told(note, someone, before, after, today, minute)
    }
  }
}

spec fn was_told(
  note: Note,
  listener: Person,
  before: [Person],
  after: [Person],
  today: Weekday,
  minute: Int,
) -> Bool {
  require after.size == before.size

  any at, teller in after {
    note.source == :news(teller.id)
      and teller.is_beside(listener, minute)
      and (before[at].memory.has_visited(note.place, note.day) or teller.saw_today(note, today))
  }
}

// ## Lemmas

proof fn news_is_accounted_for(
  before: [Person],
  walked: [Person],
  after: [Person],
  today: Weekday,
  minute: Int,
) {
  require meetings.have_learned_nothing(before, walked)
  require meetings.have_only_heard_news(walked, after, minute)
    and meetings.have_stood_still(walked, after)
  claim have_only_seen_or_heard(before, after, today, minute)
}

proof fn accounts_join(
  before: [Person],
  evening: [Person],
  after: [Person],
  today: Weekday,
  minute: Int,
) {
  require have_only_seen_or_heard(before, evening, today, minute)
  require have_only_seen_or_heard(evening, after, today, minute)
    and meetings.have_stood_still(evening, after)
  claim have_only_seen_or_heard(before, after, today, minute)
}
