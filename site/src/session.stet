// The world that's on show, and how its time passes.
import extra/undo { History }
import widgets/toasts
import ./choosing
import ./pace { Pace }
import ./rules/calendar { tick_minutes }
import ./rules/grid { Cell }
import ./rules/land { Ground }
import ./rules/landscapes { Landscape }
import ./rules/memory { PersonId }
import ./rules/world { World }
import ./save { Save }
import ./sending
import ./shelf

const first_seed = 2
const undo_depth = 10

// A reload may lose five seconds of watching, and this leaves some over for a slow frame.
const time_between_saves = 3s

// A world that Undo can bring back. It's another plain if "New plain" replaced it.
pub data Earlier { world: World, is_another_plain: Bool }

// A stroke holds on to the world as it found it, and only becomes a step once it changes something.
type Progress = idle | begun(before: World) | recorded

var found = shelf.take_down()

pub var plain = if @found is :kept(kept) { kept.world } else { Landscape.valley.create(first_seed) }
pub var pace = if @found is :kept(kept) { kept.pace } else { Pace.brisk }

// The world moves in whole ticks, and this is how far the picture has got into the next one.
var spare_minutes = 0.0

// These count the times that the world has been replaced, and that the viewer has changed it in any
// way, so that the picture knows when it's out of date.
pub var restarts = 0
pub var edits = 0

pub var history = History<Earlier>.new(max_steps: undo_depth)

var stroke = Progress.idle

// Nothing that's saved can change unless this does.
data Version { edits: Int, day: Size, minute: Int, pace: Pace }

var saved_version: Version? = none
var has_failed_to_save = false

fn save_changes() {
  version = Version { edits: @edits, day: @plain.day, minute: @plain.minute, pace: @pace }
  if @saved_version == version { return }
  is_painted = @edits > (@saved_version?.edits else 0)
  if shelf.put_away(Save { world: @plain, pace: @pace }, is_painted) {
    @saved_version = version
  } else if not @has_failed_to_save {
    @has_failed_to_save = true
    warn("This browser won't save the plain, so a reload will lose what's new.")
  }
}

fn warn(message: Str) { toasts.show(message, kind: :warning, duration: 15s) }

task own_up_to_a_lost_save {
  if @found is :unreadable {
    warn("The saved plain couldn't be read, so this is the first valley.")
  }
}

task save_now_and_then {
  loop {
    save_changes()
    await sleep(time_between_saves)
  }
}

// A paused page may be in the middle of a skip, and a phone may close a hidden one unannounced.
task save_on_leaving {
  loop {
    await Window.wait_for(["pagehide", "visibilitychange"])
    save_changes()
  }
}

pub fn start_over(landscape: Landscape) {
  @history.record(Earlier { world: @plain, is_another_plain: true })
  choosing.forget()
  put_on_show(landscape.create(Random.below(1_000_000)))
}

pub fn undo() {
  var earlier = Earlier { world: @plain, is_another_plain: false }
  if not @history.undo(edit earlier) { return }

  // Ids are given out again after an Undo, and each plain has its own.
  if earlier.is_another_plain or choosing.chosen?.place_in(earlier.world) is none {
    choosing.forget()
  }

  @pace = :paused
  put_on_show(earlier.world)
  toasts.show("Went back to week {calendar.week_of(@plain.day)}.")
}

fn put_on_show(take world: World) {
  skip_month.stop()
  @plain = world
  @restarts += 1
  @edits += 1
  @stroke = :idle
  save_changes()
}

// These four return whether they changed anything. All that they do until `end_stroke` is one step
// to undo.
pub fn paint(place: Cell, ground: Ground) -> ignorable Bool {
  add_to_stroke((edit world) => world.paint(place, ground))
}

pub fn lay_crossing(place: Cell) -> Bool {
  add_to_stroke((edit world) => world.lay_crossing(place))
}

pub fn found_village(place: Cell) -> Bool {
  add_to_stroke((edit world) => world.found_village(place))
}

pub fn add_peddler(place: Cell) -> Bool { add_to_stroke((edit world) => world.add_peddler(place)) }

fn add_to_stroke(change: fn(edit World) -> Bool) -> Bool {
  if @stroke is :idle { @stroke = :begun(@plain) }
  if not change(edit @plain) { return false }
  @plain.note_painting()
  choosing.close_card_if_gone()
  if replace(edit @stroke, :recorded) is :begun(before) {
    @history.record(Earlier { world: before, is_another_plain: false })
  }

  @edits += 1
  true
}

pub fn end_stroke() {
  if replace(edit @stroke, :idle) is :recorded { save_changes() }
}

pub fn send(id: PersonId, market: Str) { change_orders((edit world) => world.send(id, market)) }
pub fn call_off(id: PersonId) { change_orders((edit world) => world.call_off(id)) }

// This is a whole stroke by itself, but paints nothing, so it marks no week.
fn change_orders(change: fn(edit World) -> Bool) {
  end_stroke()
  before = Earlier { world: @plain, is_another_plain: false }
  if not change(edit @plain) { return }
  @history.record(before)
  @edits += 1
  save_changes()
}

pub fn minute() -> F32 { F32(@plain.minute) + F32(@spare_minutes) }

pub fn set_pace(next: Pace) {
  @pace = next
  save_changes()
}

// The days go by one at a time, so that the page stays live and the roads can be seen to grow.
pub action skip_month() {
  skip if running

  for _ in 0..28 {
    sending.report(@plain.pass_days(1))
    choosing.close_card_if_gone()
    await sleep(20ms)
  }

  save_changes()
}

pub fn pass_time(seconds: F64) {
  @spare_minutes += seconds * @pace.minutes_a_second
  while @spare_minutes >= F64(tick_minutes) {
    sending.report(@plain.tick())
    choosing.close_card_if_gone()
    @spare_minutes -= F64(tick_minutes)
  }
}
