// How the plain's time passes: a frame at a time, or by skipping.
import ./choosing
import ./pace { Pace }
import ./rules/calendar { tick_minutes }
import ./rules/trips { Refusal }
import ./saving
import ./sending
import ./session

pub var pace = if session.found is :kept(kept) { kept.pace } else { Pace.brisk }

// The world moves in whole ticks, and this is how far the picture has got into the next one.
var spare_minutes = 0.0

pub fn minute() -> F32 { F32(session.plain.minute) + F32(@spare_minutes) }

pub fn set_pace(next: Pace) {
  @pace = next
  saving.save_changes()
}

pub fn pass_time(seconds: F64) {
  @spare_minutes += seconds * @pace.minutes_a_second
  while @spare_minutes >= F64(tick_minutes) {
    catch_up(session.tick())
    @spare_minutes -= F64(tick_minutes)
  }
}

// The days go by one at a time, so that the page stays live and the roads can be seen to grow.
pub action skip_month() {
  skip if running

  for _ in 0..28 {
    catch_up(session.pass_day())
    await sleep(20ms)
  }

  saving.save_changes()
}

// What the page has to do when the plain has moved on.
fn catch_up(refusals: [Refusal]) {
  sending.report(refusals)
  choosing.close_card_if_gone()
}
