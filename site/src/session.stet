// The world that's on show, and how its time passes.
import ./rules/landscapes { Landscape }
import ./rules/world { tick_minutes }

pub const first_seed = 2
const minutes_a_second = 160.0

pub var plain = Landscape.valley.create(first_seed)

// The world moves in whole ticks, and this is how far the picture has got into the next one.
pub var spare_minutes = 0.0

pub fn pass_time(seconds: F64) {
  @spare_minutes += seconds * minutes_a_second
  while @spare_minutes >= F64(tick_minutes) {
    @plain.tick()
    @spare_minutes -= F64(tick_minutes)
  }
}
