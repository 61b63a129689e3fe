// How people decide where to go. Each sees only their own memory and the lie of the land, and
// nothing of where anyone else is or which markets there are.
import random { Rng }
import ./calendar { Weekday, hour }
import ./grid { Cell }
import ./land { Land }
import ./memory { Note }
import ./person { Errand, Person }
import ./route { Route }
import ./wayfinding { Reach }

const eggs_worth_carrying = 4
const outings_a_week = 2

// About how many cells a peddler expects to cover in a morning.
const peddlers_stage = 13
const days_of_foresight = 4

// A fair is worth this much more to a peddler who was there a week ago today.
const force_of_habit = 300

// A day is worth at most 1,000, and each counts for four fifths of the one before it.
type Hope = Int where 0 <= it <= 5000

data Prospect { place: Cell, hope: Hope }

// `reach` is what's in range of where the person woke up. A `trip` that they're sent on takes
// the place of what they would have chosen.
pub fn begin_day(
  edit someone: Person,
  land: Land,
  reach: Reach,
  today: Weekday,
  edit rng: Rng,
  trip: Errand? = none,
) {
  proved require reach.is_for(land, someone.place(), someone.role.one_way_range())
  proved require if trip is some(given) {
    someone.role == :peddler and can_take_up(given, someone, reach)
  }

  claim if trip is some(given) { someone.errand == given } else { not someone.errand.is_trip() }

  claim someone.has_planned(old someone, land) and someone.journey.is_on_time(calendar.dawn)
  claim someone.place() == old someone.place() and someone.journey.minutes_walked() == 0

  // No plan is ever refused, whatever has been painted.
  claim never panics

  // A peddler may come within range of a far place later in the week, but a farmer never will.
  if someone.role == :farmer { someone.forget(place => reach.minutes_to(place) is none) }
  errand = trip else choose_errand(someone, reach, today, edit rng)
  (way, sets_out) = match errand {
    :rest | :stay => (List<Cell>(), calendar.dawn)
    :ramble => (ramble(someone, land, edit rng), calendar.dawn + rng.below(2 * hour))
    :follow(note) | :sent(note) =>
      (reach.way_to(note.place), time_to_leave(reach, note) + rng.below(hour + 30))
  }

  if not someone.set_out(land, errand, way, sets_out) { panic("a plan broke the rules") }
}

fn choose_errand(someone: Person, reach: Reach, today: Weekday, edit rng: Rng) -> Errand {
  proved require someone.role == :peddler or are_in_reach(someone.memory.notes, reach)
  claim can_take_up(result, someone, reach) and not result.is_trip()

  known = someone.memory.notes.filter(note => note.worth >= memory.worthwhile)
  match someone.role {
    :farmer => farmers_errand(someone.goods.eggs, known, reach, today, edit rng)
    :peddler => peddlers_errand(known, someone.camps(), reach, today, edit rng)
  }
}

// A farmer saves their eggs for the best days that they know of. If eggs pile up anyway, they try a
// good place on the wrong day, or walk out to see whom they meet.
fn farmers_errand(
  eggs: Int,
  options: [Note],
  reach: Reach,
  today: Weekday,
  edit rng: Rng,
) -> Errand {
  proved require are_in_reach(options, reach)

  if eggs < eggs_worth_carrying { return :rest }
  if options.filter(note => note.day == today).max_by(note => appeal(note, reach)) is some(best) {
    better_days = Weekday.all.count(day => {
      options.any(note => note.day == day and appeal(note, reach) > appeal(best, reach))
    })

    if better_days < outings_a_week { return :follow(best) }
  }

  if eggs < person.full_basket - 2 or not rng.chance(0.2) { return :rest }
  match options.max_by(note => appeal(note, reach)) {
    some(favorite) if rng.chance(0.25) => :follow(favorite)
    else => :ramble
  }
}

// A peddler goes out every day, and thinks ahead, which is what links fairs into rounds.
// The worse today's best hope is, the likelier they are to strike out for somewhere new.
fn peddlers_errand(
  known: [Note],
  camps: [Cell],
  reach: Reach,
  today: Weekday,
  edit rng: Rng,
) -> Errand {
  // Recent customers have spent their eggs, so there's no point in staying or in turning back.
  spent = camps[..min(camps.size, 2)]
  elsewhere = known.filter(
    note => spent.all(camp => are_apart(note.place, camp))
      and reach.minutes_to(note.place) is not none
  )
  outlook = days_ahead(known, today)
  best = elsewhere.max_by(note => {
    habit = if note.day == today and camps.get(6) == note.place { force_of_habit } else { 0 }
    hope(note, today) + habit - walk_to(note, reach) / 4 + prospects(outlook, note.place)
  }) else return :ramble

  chance = restlessness(hope(best, today), prospects(outlook, best.place))
  if rng.chance(chance) { :ramble } else { :follow(best) }
}

// A ramble can leave a peddler out of reach of tomorrow's fair, so those with a good round ahead of
// them seldom risk one.
fn restlessness(today: Int, days_after: Int) -> F64 {
  if today >= 400 { 0.005 } else if days_after >= 1500 { 0.04 } else { 0.25 }
}

fn appeal(note: Note, reach: Reach) -> Int { note.worth - walk_to(note, reach) / 3 }

// A place that paid on one weekday might just pay on another.
pub fn hope(note: Note, day: Weekday) -> Int {
  if note.day == day { note.worth } else { note.worth / 5 }
}

// Each known place, with what could be hoped for from tomorrow on by spending tomorrow there. It's
// worked out backward from the last day that a peddler thinks about.
fn days_ahead(known: [Note], today: Weekday) -> List<Prospect> {
  var outlook = List<Prospect>()
  for ahead in reverse 1..=days_of_foresight {
    day = calendar.weekday_of(Int(today) + ahead)
    outlook = known.map(note => {
      Prospect { place: note.place, hope: hope(note, day) + prospects(outlook, note.place) }
    })
  }

  outlook
}

// The best of the outlook that's open after a night at `place`. Later days count for a little less.
fn prospects(outlook: [Prospect], place: Cell) -> Hope {
  open = outlook.filter(next => {
    are_apart(place, next.place) and grid.distance(place, next.place) <= peddlers_stage
  })

  (open.map(next => next.hope).max() else 0) * 4 / 5
}

fn are_apart(a: Cell, b: Cell) -> Bool { grid.distance(a, b) > 3 }

// Any destination is from their own memory, and is in range.
pub spec fn can_take_up(errand: Errand, someone: Person, reach: Reach) -> Bool {
  if errand is :follow(note) | :sent(note) {
    someone.memory.notes.has(note) and reach.minutes_to(note.place) is not none
  }
}

spec fn are_in_reach(notes: [Note], reach: Reach) -> Bool {
  every note in notes { reach.minutes_to(note.place) is not none }
}

fn walk_to(note: Note, reach: Reach) -> Int {
  reach.minutes_to(note.place) else panic("only places in range are considered")
}

// People aim to be there by the middle of the morning.
fn time_to_leave(reach: Reach, note: Note) -> Int {
  max(calendar.dawn, 9 * hour - walk_to(note, reach))
}

// A ramble ends at the last place in range that has room to trade.
fn ramble(someone: Person, land: Land, edit rng: Rng) -> List<Cell> {
  way = wayfinding.ramble(land, someone.place(), 16, edit rng)
  cells = Route.along(land, someone.place(), way, someone.role.one_way_range()).cells
  last = cells.find_last_where(cell => land.has_room_to_trade(cell)) else (cells.size - 1)
  cells[1..last + 1]
}
