// The world that's on show, and how its time passes.
import ./pace { Pace }
import ./rules/calendar { Weekday, tick_minutes }
import ./rules/grid { Cell }
import ./rules/land { Ground }
import ./rules/landscapes { Landscape }
import ./rules/memory { PersonId }

pub const first_seed = 2

pub var plain = Landscape.valley.create(first_seed)
pub var pace = Pace.brisk
pub live markets = @plain.markets.all

// The one weekday whose roads are shown, if the viewer has picked one.
pub var only_day: Weekday? = none
pub var followed: PersonId? = none

// The world moves in whole ticks, and this is how far the picture has got into the next one.
var spare_minutes = 0.0

// These count new worlds and strokes of paint, so that the picture knows when it's out of date.
pub var restarts = 0
pub var edits = 0

pub fn start_over(landscape: Landscape) {
  skip_month.stop()
  @plain = landscape.create(Random.below(1_000_000))
  @followed = none
  @restarts += 1
}

pub fn paint(place: Cell, ground: Ground) {
  @edits += 1
  @plain.paint(place, ground)
}

pub fn found_village(place: Cell) -> Bool {
  @edits += 1
  @plain.found_village(place)
}

pub fn add_peddler(place: Cell) -> Bool { @plain.add_peddler(place) }

pub fn minute() -> F32 { F32(@plain.minute) + F32(@spare_minutes) }

pub fn set_pace(chosen: Pace) { @pace = chosen }

pub fn follow(id: PersonId?) { @followed = id }

pub fn toggle_day(day: Weekday) {
  @only_day = if @only_day == day { none } else { day }
}

// The days go by one at a time, so that the page stays live and the roads can be seen to grow.
pub action skip_month() {
  skip if running

  for _ in 0..28 {
    @plain.pass_days(1)
    await sleep(20ms)
  }
}

pub fn pass_time(seconds: F64) {
  @spare_minutes += seconds * @pace.minutes_a_second
  while @spare_minutes >= F64(tick_minutes) {
    @plain.tick()
    @spare_minutes -= F64(tick_minutes)
  }
}
