// What happens when people find themselves in the same cell: they talk, stop and trade.
import random { Rng }
import ./grid { Cell }
import ./land { Land }
import ./memory { PersonId }
import ./person { Person, Role }

// Someone who expects less than this of their errand will drop it for a chance to trade.
const faint_hope = 400

// One length of cloth, which went for `price` eggs.
pub data Sale { buyer: PersonId, seller: PersonId, place: Cell, price: Size }

// Gives everyone who is out a few minutes with those around them.
pub fn mingle(edit people: [Person], land: Land, minute: Int, edit rng: Rng) -> List<Sale> {
  proved require are_in_order_of_id(people)
  claim accounts_for_goods(result, old people, people)
  claim every sale in result { sale.is_face_to_face(old people) }
  claim have_same_totals(old people, people)
  claim have_stood_still(old people, people)
  claim have_only_heard_news(old people, people, minute)

  for _, crowd in crowds(
    people,
    someone => if_abroad(someone, someone.journey.whereabouts(minute)),
  ) {
    if crowd.size > 1 {
      gossip(edit people, crowd, crowd.size.ceil_div(8), minute, edit rng)
    }
  }

  // People can hail each other from further off than they can talk, as they make for the same cell.
  var sales = List<Sale>()
  for place, crowd in crowds(people, someone => if_abroad(someone, someone.place())) {
    if crowd.size < 2 { continue }
    if land.has_room_to_trade(place) { hail(edit people, crowd) }
    if haggle(edit people, crowd, edit rng) is some(sale) { sales.push(sale) }
  }

  sales
}

// In the evening, neighbors talk over the day.
pub fn talk_by_the_fire(edit people: [Person], minute: Int, edit rng: Rng) {
  claim only_memories_differ(old people, people)
  claim have_only_heard_news(old people, people, minute)

  for _, crowd in crowds(people, someone => someone.place()) {
    gossip(edit people, crowd, crowd.size * 4, minute, edit rng)
  }
}

fn if_abroad(someone: Person, cell: Cell) -> Cell? {
  if someone.journey.is_abroad() { cell } else { none }
}

// A crowd is a list of positions in `people`. Those with no cell are left out.
fn crowds(people: [Person], cell_of: fn(Person) -> Cell?) -> Map<Cell, List<Size>> {
  var found = Map<Cell, List<Size>>()
  for at, someone in people {
    if cell_of(someone) is some(cell) { found.get_or_insert(cell, []).push(at) }
  }

  found
}

fn gossip(edit people: [Person], crowd: [Size], remarks: Int, minute: Int, edit rng: Rng) {
  claim only_memories_differ(old people, people) and have_same_totals(old people, people)
  claim have_only_heard_news(old people, people, minute)

  for _ in 0..remarks {
    (listener, teller) = (crowd[rng.below(crowd.size)], crowd[rng.below(crowd.size)])
    topics = people[teller].memory.notes.size

    // Peddlers keep their best pitches from each other.
    are_rivals = people[listener].role == :peddler and people[teller].role == :peddler
    if listener != teller and topics > 0 and not are_rivals {
      people[listener].listen(people[teller], rng.below(topics), minute)
    }
  }
}

// A farmer and a peddler who cross paths both stop, unless either has somewhere better to be.
fn hail(edit people: [Person], crowd: [Size]) {
  claim have_stood_still(old people, people) and have_same_totals(old people, people)
  claim every at, someone in people { someone.goods == (old people)[at].goods }
  claim have_learned_nothing(old people, people)

  willing = crowd.filter(at => would_stop(people[at]))
  if not Role.all.all(role => willing.any(at => people[at].role == role)) { return }
  for at in willing { people[at].break_off() }
}

fn would_stop(someone: Person) -> Bool {
  if someone.journey.stage != :outbound { return someone.journey.stage == :stopped }
  match someone.errand {
    :follow(note) => note.worth < faint_hope
    :sent(_) => false
    else => true
  }
}

// Tries one sale between two who have stopped here.
fn haggle(edit people: [Person], crowd: [Size], edit rng: Rng) -> Sale? {
  proved require are_in_order_of_id(people)
  claim have_stood_still(old people, people) and have_same_totals(old people, people)
  claim have_learned_nothing(old people, people)
  claim if result is some(sale) {
    accounts_for_goods([sale], old people, people) and sale.is_face_to_face(old people)
  } else {
    accounts_for_goods([], old people, people)
  }

  present = crowd.filter(at => people[at].journey.stage == :stopped)
  for at in present { people[at].notice_crowd(present.size) }
  farmers = present.filter(at => people[at].role == :farmer)
  peddlers = present.filter(at => people[at].role == :peddler)
  price = going_price(farmers.size, peddlers.size)
  buyer = try rng.choice(farmers.filter(at => people[at].goods.eggs >= price))
  seller = try rng.choice(peddlers.filter(at => people[at].goods.cloth > 0))
  is_agreed =
    people.edit_two(buyer, seller, (edit a, edit b) => person.trade(edit a, edit b, price))
  if not is_agreed { return none }
  Sale { buyer: people[buyer].id, seller: people[seller].id, place: people[buyer].place(), price }
}

// Cloth is dear where peddlers are scarce, and cheap where they crowd each other.
pub fn going_price(farmers: Int, peddlers: Int) -> Size {
  if farmers > 8 * peddlers { 4 } else if farmers >= 2 * peddlers { 3 } else { 2 }
}

pub fn Sale.has_a_going_price(self) -> Bool { 2 <= @price <= 4 }

// ## What the claims mean
// `before` and `after` are everyone on the plain, at two moments.

// So no two people share an id.
pub spec fn are_in_order_of_id(people: [Person]) -> Bool {
  every later in 0..people.size {
    every earlier in 0..later { people[earlier].id < people[later].id }
  }
}

pub spec fn have_stood_still(before: [Person], after: [Person]) -> Bool {
  after.size == before.size and every at, someone in after { someone.has_stood_still(before[at]) }
}

pub spec fn only_memories_differ(before: [Person], after: [Person]) -> Bool {
  after.size == before.size
    and every at, someone in after { someone.differs_only_in_memory(before[at]) }
}

pub spec fn have_learned_nothing(before: [Person], after: [Person]) -> Bool {
  after.size == before.size and every at, was in before { after[at].has_learned_nothing(was) }
}

// Each new note came from someone beside them at this minute, who had seen it for themselves.
pub spec fn have_only_heard_news(before: [Person], after: [Person], minute: Int) -> Bool {
  after.size == before.size and every at, was in before {
    every note in after[at].memory.notes {
      was.memory.notes.has(note) or any teller in before { teller.could_tell(note, was, minute) }
    }
  }
}

spec fn have_same_totals(before: [Person], after: [Person]) -> Bool {
  after.sum(p => p.goods.eggs) == before.sum(p => p.goods.eggs)
    and after.sum(p => p.goods.cloth) == before.sum(p => p.goods.cloth)
}

// Each person's goods have changed by just their part in these sales.
pub spec fn accounts_for_goods(sales: [Sale], before: [Person], after: [Person]) -> Bool {
  after.size == before.size and every at, was in before {
    after[at].goods.eggs == was.goods.eggs + sales.sum(sale => sale.eggs_to(was.id))
      and after[at].goods.cloth == was.goods.cloth + sales.sum(sale => sale.cloth_to(was.id))
  }
}

spec fn Sale.eggs_to(self, id: PersonId) -> Int {
  if id == @seller { @price } else if id == @buyer { -@price } else { 0 }
}

spec fn Sale.cloth_to(self, id: PersonId) -> Int {
  if id == @buyer { 1 } else if id == @seller { -1 } else { 0 }
}

// The buyer is a farmer and the seller a peddler, and both have stopped at the place of the sale.
pub spec fn Sale.is_face_to_face(self, people: [Person]) -> Bool {
  @price >= 1
    and has_stopped_at(people, @buyer, :farmer, @place)
    and has_stopped_at(people, @seller, :peddler, @place)
}

spec fn has_stopped_at(people: [Person], id: PersonId, role: Role, place: Cell) -> Bool {
  any someone in people {
    someone.id == id
      and someone.role == role
      and someone.journey.stage == :stopped
      and someone.place() == place
  }
}
