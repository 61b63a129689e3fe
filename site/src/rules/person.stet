// Farmers and peddlers. Other modules can read a Person, but can only change one through the
// functions here, so these rules hold whatever the rest of the world gets up to.
import json { Json }
import ./calendar { Weekday, hour }
import ./counts
import ./grid { Cell }
import ./journey { Journey, Step }
import ./land { Land }
import ./memory { Memory, Note, PersonId, Worth }
import ./route { Route }

pub type Role = farmer | peddler

// The most minutes that anyone will walk in a day. For a farmer, that includes the way home.
pub const range = 6 * hour

pub const full_basket = 12
const full_pack = 24

pub data Goods { eggs: Size, cloth: Size }

// A rambler has no destination. Anyone else who goes out is following one of their notes, whether
// they chose it or were `sent`. Someone who is sent to where they already are will `stay` and
// trade.
pub type Errand = rest | ramble | follow(Note) | sent(Note) | stay

// Whether it's one that the viewer sent them on.
pub fn Errand.is_trip(self) -> Bool { self is :sent(_) | :stay }

// Where someone woke up on one day, and where they stopped.
pub data Outing { from: Cell, to: Cell }

// `deals` counts today's trades, and `company` is the largest crowd that they've stood in today.
// `outings` are those of the last seven days, with the latest first.
pub type Person {
  pub readonly id: PersonId,
  pub readonly role: Role,
  pub readonly goods: Goods,
  pub readonly memory: Memory = Memory(),
  pub readonly errand: Errand = :rest,
  pub readonly journey: Journey,
  pub readonly deals: Size = 0,
  pub readonly outings: List<Outing> = [],
  company: Size = 0,
}
  // Nobody walks for longer than they planned, or plans over six hours. The figure is written out,
  // so that a change to `range` can't loosen the rule.
  claim @journey.minutes_walked() <= @journey.planned_minutes() <= 360
  // A farmer's day ends where it began.
  claim if @role == :farmer { @journey.stage == :home or @journey.turns_back is not none }
  // Someone who rests or stays goes nowhere.
  claim if @errand == :rest { @journey.route.paces.is_empty() }
  claim if @errand == :stay { @journey.route.paces.is_empty() }
  // Someone with a destination has a route that ends there.
  claim if @errand is :follow(note) { @journey.route.end() == note.place }
  // So does someone who was sent, and they never stop short of it.
  claim if @errand is :sent(note) {
    @journey.route.end() == note.place and @journey.stopping_place() == note.place
  }
  // Walking, planning, listening and reflecting leave a person's goods alone.
  claim every method except [do_chores] { @goods == old @goods }
  // There are only two ways to learn anything.
  claim every method except [listen, reflect] { @has_learned_nothing(old self) }

// Saves keep an older name for outings.
pub Person is Json { outings as "trips" }

pub fn Person.new(id: PersonId, role: Role, place: Cell, eggs: Size = 0) -> Person {
  claim result.memory.notes.is_empty()

  goods = Goods { eggs, cloth: if role == :peddler { full_pack } else { 0 } }
  Person { id, role, goods, journey: Journey.at_home(place) }
}

pub fn Person.place(self) -> Cell { @journey.place() }

// Where they woke up, which for a farmer is always their village.
pub fn Person.lodging(self) -> Cell { @journey.route.cells[0] }

pub fn Person.camps(self) -> List<Cell> { @outings.map(outing => outing.to) }

pub fn Role.one_way_range(self) -> Size {
  if self == :farmer { range / 2 } else { range }
}

// The plain is this many days old, and has had this many people.
pub fn Person.could_have_arisen(self, days: Size, arrivals: Size) -> Bool {
  has_room = if @role == :farmer { @goods.eggs <= full_basket } else { @goods.cloth <= full_pack }
  has_real_tellers = @memory.notes.all(note => {
    if note.source is :news(teller) { teller != @id and teller < arrivals } else { true }
  })

  has_room
    and has_real_tellers
    and (@role == :peddler or not @errand.is_trip())
    and @outings.size <= min(days, 7)
    and counts.could_have_arisen([@goods.eggs, @goods.cloth, @deals])
}

// This is the same person on the same errand, and no further along with it.
pub spec fn Person.has_stood_still(self, before: Person) -> Bool {
  @id == before.id
    and @role == before.role
    and @errand == before.errand
    and @journey.is_as_far_along(before.journey)
}

pub spec fn Person.differs_only_in_memory(self, before: Person) -> Bool {
  identical(self, Person { ..before, memory: @memory })
}

pub spec fn Person.has_learned_nothing(self, before: Person) -> Bool {
  every note in @memory.notes { before.memory.notes.has(note) }
}

pub spec fn Person.has_only_seen_today(self, before: Person, today: Weekday) -> Bool {
  every note in @memory.notes {
    before.memory.knows(note) or (note.source == :visit and @saw_today(note, today))
  }
}

// The day's route starts where they woke up and suits the land, and any destination is from a note
// that they woke up with.
pub spec fn Person.has_planned(self, before: Person, land: Land) -> Bool {
  @lodging() == before.place()
    and @journey.route.suits(land)
    and if @errand is :follow(note) | :sent(note) {
      before.memory.notes.has(note) and @journey.route.end() == note.place
    }
}

// They've kept to their plan, and have taken at most one more step of it.
pub spec fn Person.has_walked_on(self, before: Person) -> Bool {
  @errand == before.errand
    and identical(@journey.route, before.journey.route)
    and @journey.has_walked_from(before.place(), before.journey.minutes_walked())
}

// The note is about today, and a place where this person has stood today.
pub spec fn Person.saw_today(self, note: Note, today: Weekday) -> Bool {
  note.day == today and @journey.has_stood_at(note.place)
}

pub spec fn Person.is_beside(self, other: Person, minute: Int) -> Bool {
  @journey.whereabouts(minute) == other.journey.whereabouts(minute)
}

// The note names this person, who is beside the listener, and has visited its place on its weekday.
pub spec fn Person.could_tell(self, note: Note, listener: Person, minute: Int) -> Bool {
  note.source == :news(@id)
    and @is_beside(listener, minute)
    and @memory.has_visited(note.place, note.day)
}

// ## Walking

// Takes up a suggested errand by a suggested way, as far as range and rivers allow. It returns
// false for a note that isn't their own, or a way that doesn't get there.
pub fn Person.set_out(edit self, land: Land, errand: Errand, way: [Cell], minute: Int) -> Bool {
  proved require calendar.dawn <= minute <= 11 * hour
  claim if result {
    @errand == errand
      and @journey.route.suits(land)
      and @journey.is_on_time(calendar.dawn)
      and @lodging() == @place()
      and @journey.minutes_walked() == 0
  } else {
    identical(self, old self)
  }

  claim if result and errand is :follow(note) | :sent(note) {
    @memory.notes.has(note) and @journey.route.end() == note.place
  }

  claim @place() == old @place()
  claim identical(self, Person { ..old self, errand: @errand, journey: @journey })

  route = Route.along(land, @place(), way, @role.one_way_range())
  gets_there = match errand {
    :follow(note) | :sent(note) => @memory.notes.has(note) and route.end() == note.place
    :stay => way.is_empty()
    :rest | :ramble => true
  }

  if not gets_there { return false }

  // Farmers drift home over an hour, so that they don't all walk on the same spot.
  turns_back = if @role == :farmer { some(calendar.closing_time + @id % 12 * 5) } else { none }
  @journey = if errand == :rest {
    Journey.at_home(@place())
  } else {
    Journey(route, minute, turns_back)
  }

  @errand = errand
  true
}

pub fn Person.walk(edit self, minute: Int) -> Step? {
  claim identical(self, Person { ..old self, journey: @journey })

  @journey.advance(minute)
}

pub fn Person.break_off(edit self) {
  proved require @errand is not :sent(_) or @journey.stage != :outbound

  @journey.break_off()
}

pub fn Person.forget(edit self, is_useless: fn(Cell) -> Bool) { @memory.forget(is_useless) }

// ## Meeting

// Swaps `price` eggs for one length of cloth, and returns whether that could be done.
pub fn trade(edit buyer: Person, edit seller: Person, price: Size) -> Bool {
  spec both_stopped = old buyer.journey.stage == :stopped and old seller.journey.stage == :stopped
  spec are_together = both_stopped and old buyer.place() == old seller.place()
  spec can_pay = 1 <= price <= old buyer.goods.eggs and old seller.goods.cloth >= 1
  claim result == (are_together and can_pay)
  claim if result {
    buyer.goods.eggs == old buyer.goods.eggs - price
      and buyer.goods.cloth == old buyer.goods.cloth + 1
  } else {
    identical(buyer, old buyer) and identical(seller, old seller)
  }

  claim identical(buyer, Person { ..old buyer, goods: buyer.goods, deals: buyer.deals })
  claim identical(seller, Person { ..old seller, goods: seller.goods, deals: seller.deals })

  // Whatever one of them gives up, the other gets.
  claim buyer.goods.eggs + seller.goods.eggs == old buyer.goods.eggs + old seller.goods.eggs
  claim buyer.goods.cloth + seller.goods.cloth == old buyer.goods.cloth + old seller.goods.cloth

  if buyer.journey.stage != :stopped or seller.journey.stage != :stopped { return false }
  if buyer.place() != seller.place() { return false }
  if price == 0 or buyer.goods.eggs < price or seller.goods.cloth == 0 { return false }
  buyer.goods = Goods { eggs: buyer.goods.eggs - price, cloth: buyer.goods.cloth + 1 }
  seller.goods = Goods { eggs: seller.goods.eggs + price, cloth: seller.goods.cloth - 1 }
  buyer.deals += 1
  seller.deals += 1
  true
}

pub fn Person.listen(edit self, teller: Person, topic: Int, minute: Int) {
  claim @differs_only_in_memory(old self)
  claim every note in @memory.notes {
    (old @memory.notes).has(note) or teller.could_tell(note, old self, minute)
  }

  if @journey.whereabouts(minute) == teller.journey.whereabouts(minute) {
    @memory.hear(teller.id, teller.memory, topic)
  }
}

pub fn Person.notice_crowd(edit self, size: Size) { @company = max(@company, size) }

// ## Nightfall

// Remembers how today's stopping place paid.
pub fn Person.reflect(edit self, today: Weekday) {
  proved require @journey.is_over()
  claim @has_only_seen_today(old self, today)

  @memory.fade()
  if @errand != :rest {
    @memory.record_visit(@journey.stopping_place(), today, @payoff())
  }

  @outings.insert(0, Outing { from: @lodging(), to: @journey.stopping_place() })
  @outings.truncate(7)
  (@deals, @company) = (0, 0)
}

// Finding any trade at all matters most. Beyond that, a peddler counts sales, and a farmer likes a
// lively fair.
fn Person.payoff(self) -> Worth {
  if @deals == 0 { return 0 }
  match @role {
    :farmer => 380 + 30 * min(@deals, 4) + 12 * min(@company, 30)
    :peddler => 200 + 50 * min(@deals, 16)
  }
}

// Goods are only made or used up overnight. Hens lay, and cloth is sewn into clothes. A peddler
// eats or pickles eggs, and weaves.
pub fn Person.do_chores(edit self) {
  claim @has_done_chores_once(old self)
  claim identical(self, Person { ..old self, goods: @goods })

  Goods { eggs, cloth } = @goods
  @goods = match @role {
    :farmer => Goods { eggs: min(eggs + 2, full_basket), cloth: max(cloth - 1, 0) }
    :peddler => Goods { eggs: eggs / 2, cloth: min(cloth + 14, full_pack) }
  }
}

// The figures are written out, so that the code is held to them.
pub spec fn Person.has_done_chores_once(self, before: Person) -> Bool {
  Goods { eggs, cloth } = before.goods
  match before.role {
    :farmer => @goods.eggs == min(eggs + 2, 12) and @goods.cloth == max(cloth - 1, 0)
    :peddler => @goods.eggs == eggs / 2 and @goods.cloth == min(cloth + 14, 24)
  }
}
