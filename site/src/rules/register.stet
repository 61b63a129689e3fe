// The historian's list of villages, which tells each from any other that has stood on its site.
// Nobody on the plain can read it.
import json { Json }
import ./calendar
import ./counts
import ./grid { Cell }
import ./memory { PersonId }

pub type VillageId = Size

// What the books know of a village, which may be gone. While it stands, the world has a Village for
// it too. Its purchases weren't recorded before the day `recorded_from`, if it came from an older
// save.
pub data VillageRecord {
  id: VillageId,
  place: Cell,
  farmers: List<PersonId>,
  first_whole_day: Size,
  recorded_from: Size,
  gone_on: Size? = none,
}

pub fn VillageRecord.stood_all_last_week(self, today: Size) -> Bool {
  @first_whole_day <= today - 7 and (@gone_on else today) == today
}

// A village that's gone is kept for as long as last week's sales can include its own.
pub type Register {
  pub readonly all: List<VillageRecord> = [],
  pub readonly next_id: VillageId = 0,
}
  // No two villages share an id, which is what each is named from.
  // allow(slow-guard): it's only checked as a save is read.
  claim every later in 0..@all.size {
    @all[later].id < @next_id and every earlier in 0..later { @all[earlier].id < @all[later].id }
  }
  // No id is given out again, and none passes to another village.
  claim every method {
    @next_id >= old @next_id and every record in @all {
      record.id >= old @next_id or any was in old @all {
        was.id == record.id and was.place == record.place and was.farmers == record.farmers
      }
    }
  }

pub Register is Json

pub fn Register.new() -> Register { Register {} }

pub fn Register.could_have_arisen(self, today: Size, arrivals: Size) -> Bool {
  counts.could_have_arisen([@next_id]) and @all.all(record => {
    record.first_whole_day <= today + 1
      and record.recorded_from <= today
      and (record.gone_on else 0) <= today
      and record.farmers.all(farmer => farmer < arrivals)
  })
}

pub fn Register.standing(self) -> List<VillageRecord> {
  @all.filter(record => record.gone_on is none)
}

pub fn Register.find(self, id: VillageId) -> read VillageRecord? {
  @all.first_where(record => record.id == id)
}

pub fn Register.still_stands(self, id: VillageId) -> Bool {
  @find(id) is some(record) and record.gone_on is none
}

pub fn Register.home_of(self, farmer: PersonId) -> VillageId? {
  @all.first_where(record => record.farmers.has(farmer))?.id
}

// A village that has just been founded bought nothing before, so none of its days is unrecorded.
pub fn Register.enter_founded(
  edit self,
  place: Cell,
  take farmers: List<PersonId>,
  today: Size,
  minute: Int,
) {
  @enter(place, farmers, today, minute, recorded_from: 0)
}

// One from before the books were kept may have bought anything until today.
pub fn Register.enter_from_old_save(
  edit self,
  place: Cell,
  take farmers: List<PersonId>,
  today: Size,
  minute: Int,
) {
  @enter(place, farmers, today, minute, recorded_from: today)
}

fn Register.enter(
  edit self,
  place: Cell,
  take farmers: List<PersonId>,
  today: Size,
  minute: Int,
  recorded_from: Size,
) {
  first_whole_day = if minute == calendar.dawn { today } else { today + 1 }
  @all.push(VillageRecord { id: @next_id, place, farmers, first_whole_day, recorded_from })
  @next_id += 1
}

pub fn Register.mark_as_gone(edit self, place: Cell, today: Size) {
  for edit record in @all {
    if record.place == place and record.gone_on is none { record.gone_on = today }
  }
}

pub fn Register.close_day(edit self, today: Size) {
  @all.retain(record => today - (record.gone_on else today) < 7)
}
