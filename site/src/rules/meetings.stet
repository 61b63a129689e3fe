// What happens when people find themselves in the same cell: they talk, stop and trade.
import random { Rng }
import ./grid { Cell }
import ./land { Land }
import ./memory { PersonId }
import ./person { Person, Role }

// Someone who expects less than this of their errand will drop it for a chance to trade.
const faint_hope = 400

// One length of cloth, which went for `price` eggs.
pub data Sale { buyer: PersonId, seller: PersonId, place: Cell, price: Size }

// Gives everyone who is out a few minutes with those around them.
pub fn mingle(edit people: [Person], land: Land, edit rng: Rng) -> List<Sale> {
  claim people.sum(p => p.goods.eggs) == (old people).sum(p => p.goods.eggs)
  claim people.sum(p => p.goods.cloth) == (old people).sum(p => p.goods.cloth)
  claim every at, someone in people { someone.has_stood_still((old people)[at]) }

  var sales = List<Sale>()
  for place, crowd in crowds(people, someone => someone.journey.is_abroad()) {
    if crowd.size < 2 { continue }
    gossip(edit people, crowd, crowd.size.ceil_div(8), edit rng)
    if land.has_room_to_trade(place) { hail(edit people, crowd) }
    if haggle(edit people, crowd, edit rng) is some(sale) { sales.push(sale) }
  }

  sales
}

// In the evening, neighbors talk over the day.
pub fn talk_by_the_fire(edit people: [Person], edit rng: Rng) {
  claim only_memories_differ(old people, people)

  for _, crowd in crowds(people, _ => true) { gossip(edit people, crowd, crowd.size * 4, edit rng) }
}

pub spec fn only_memories_differ(before: [Person], after: [Person]) -> Bool {
  after.size == before.size
    and every at, someone in after { someone.differs_only_in_memory(before[at]) }
}

// A crowd is a list of positions in `people`.
fn crowds(people: [Person], takes_part: fn(Person) -> Bool) -> Map<Cell, List<Size>> {
  var found = Map<Cell, List<Size>>()
  for at, someone in people {
    if takes_part(someone) { found.get_or_insert(someone.place(), []).push(at) }
  }

  found
}

fn gossip(edit people: [Person], crowd: [Size], remarks: Int, edit rng: Rng) {
  claim only_memories_differ(old people, people)

  for _ in 0..remarks {
    (listener, teller) = (crowd[rng.below(crowd.size)], crowd[rng.below(crowd.size)])
    topics = people[teller].memory.notes.size

    // Peddlers keep their best pitches from each other.
    are_rivals = people[listener].role == :peddler and people[teller].role == :peddler
    if listener != teller and topics > 0 and not are_rivals {
      people[listener].listen(people[teller], rng.below(topics))
    }
  }
}

// A farmer and a peddler who cross paths both stop, unless either has somewhere better to be.
fn hail(edit people: [Person], crowd: [Size]) {
  willing = crowd.filter(at => would_stop(people[at]))
  if not Role.all.all(role => willing.any(at => people[at].role == role)) { return }
  for at in willing { people[at].break_off() }
}

fn would_stop(someone: Person) -> Bool {
  if someone.journey.stage != :outbound { return someone.journey.stage == :stopped }
  if someone.errand is :follow(note) { note.worth < faint_hope } else { true }
}

// Tries one sale between two who have stopped here.
fn haggle(edit people: [Person], crowd: [Size], edit rng: Rng) -> Sale? {
  present = crowd.filter(at => people[at].journey.stage == :stopped)
  for at in present { people[at].notice_crowd(present.size) }
  farmers = present.filter(at => people[at].role == :farmer)
  peddlers = present.filter(at => people[at].role == :peddler)
  price = going_price(farmers.size, peddlers.size)
  buyer = try rng.choice(farmers.filter(at => people[at].goods.eggs >= price))
  seller = try rng.choice(peddlers.filter(at => people[at].goods.cloth > 0))
  is_agreed =
    people.edit_two(buyer, seller, (edit a, edit b) => person.trade(edit a, edit b, price))
  if not is_agreed { return none }
  Sale { buyer: people[buyer].id, seller: people[seller].id, place: people[buyer].place(), price }
}

// Cloth is dear where peddlers are scarce, and cheap where they crowd each other.
pub fn going_price(farmers: Int, peddlers: Int) -> Size {
  if farmers > 8 * peddlers { 4 } else if farmers >= 2 * peddlers { 3 } else { 2 }
}
