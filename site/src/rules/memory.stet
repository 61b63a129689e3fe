// What one person knows about where trade is to be had. A place gets into a Memory by a visit or by
// someone else's word, and in no other way.
import json { Json }
import ./calendar { Weekday }
import ./grid { Cell }

const capacity = 16

// How well a place paid. Anything less than `worthwhile` is remembered as a disappointment.
pub type Worth = Int where 0 <= it <= 1000
pub const worthwhile = 150
const forgettable = 60

pub type PersonId = Size
pub type Source = visit | news(teller: PersonId)
pub data Note { place: Cell, day: Weekday, worth: Worth, source: Source }

pub type Memory { pub readonly notes: List<Note> }

pub Memory is Json

pub fn Memory.new() -> Memory {
  claim result.notes.is_empty()

  Memory { notes: [] }
}

// It has this place, for this weekday and from this source, whatever it's worth.
pub spec fn Memory.knows(self, note: Note) -> Bool {
  any kept in @notes {
    kept.place == note.place and kept.day == note.day and kept.source == note.source
  }
}

pub spec fn Memory.has_visited(self, place: Cell, day: Weekday) -> Bool {
  any note in @notes {
    note.place == place and note.day == day and note.source == :visit
  }
}

// One wasted outing dents a good memory, and it takes a few to spoil it.
pub fn Memory.record_visit(edit self, place: Cell, day: Weekday, payoff: Worth) {
  claim every note in @notes {
    (old @notes).has(note) or (note.place == place and note.day == day and note.source == :visit)
  }

  if @position_of(place, day) is some(at) {
    worth = (@notes[at].worth * 3 + payoff * 2) / 5
    @notes[at] = Note { place, day, worth, source: :visit }
  } else if payoff > 0 {
    @keep(Note { place, day, worth: payoff, source: :visit })
  }
}

// Hears the teller's note at `topic`. People only speak of what they've seen for themselves, or
// rumors would keep a dead fair alive for ever.
pub fn Memory.hear(edit self, teller: PersonId, theirs: Memory, topic: Int) {
  claim every note in @notes {
    (old @notes).has(note)
      or (note.source == :news(teller) and theirs.has_visited(note.place, note.day))
  }

  told = theirs.notes.get(topic) else return
  if told.source != :visit or told.worth < worthwhile { return }
  if @position_of(told.place, told.day) is not none { return }
  @keep(Note { ..told, worth: told.worth * 9 / 10, source: :news(teller) })
}

// Every memory dims a little overnight.
pub fn Memory.fade(edit self) {
  claim every note in @notes { (old self).knows(note) }

  for edit note in @notes { note.worth = max(note.worth - note.worth / 60 - 1, 0) }
  @notes.retain(note => note.worth >= forgettable)
}

pub fn Memory.forget(edit self, is_useless: fn(Cell) -> Bool) {
  claim every note in @notes { (old @notes).has(note) and not is_useless(note.place) }

  @notes.retain(note => not is_useless(note.place))
}

pub fn Memory.best_on(self, day: Weekday) -> Note? {
  @notes.filter(note => note.day == day and note.worth >= worthwhile).max_by(note => note.worth)
}

fn Memory.position_of(self, place: Cell, day: Weekday) -> Int? {
  @notes.find_where(note => note.place == place and note.day == day)
}

// A full memory gives up its poorest note for a better one.
fn Memory.keep(edit self, note: Note) {
  claim every kept in @notes { kept == note or (old @notes).has(kept) }

  if @notes.size < capacity {
    @notes.push(note)
    return
  }

  var poorest = 0
  for at, other in @notes {
    if other.worth < @notes[poorest].worth { poorest = at }
  }

  if @notes[poorest].worth < note.worth { @notes[poorest] = note }
}
