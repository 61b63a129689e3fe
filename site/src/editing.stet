// The viewer's edits, and Undo. An edit is what one Undo takes back: a stroke of paint, sending
// someone, calling them off, or "New plain".
import widgets/toasts
import ./choosing
import ./map
import ./rules/calendar
import ./rules/grid { Cell }
import ./rules/land { Ground }
import ./rules/landscapes { Landscape }
import ./rules/memory { PersonId }
import ./rules/world { World }
import ./saving
import ./session
import ./timing

const undo_depth = 10

type Kind = paint | trip | new_plain

data Edit { kind: Kind, before: World }

// An edit holds on to the plain as it found it, and is only recorded once it changes something.
type Progress = idle | begun(Edit) | recorded

// The latest is last.
var history: List<Edit> = []
var progress = Progress.idle

pub live can_undo = not @history.is_empty()

// ## Recording

// Every edit is made through this. All its changes until `end_edit` are undone together.
fn add_to_edit(kind: Kind, change: fn(edit World) -> Bool) -> ignorable Bool {
  if @progress is :idle { @progress = :begun(Edit { kind, before: session.plain }) }
  if not session.revise(change) { return false }
  if replace(edit @progress, :recorded) is :begun(begun) {
    @history.push(begun)
    if @history.size > undo_depth { _ = @history.remove(0) }
  }

  true
}

pub fn end_edit() {
  if replace(edit @progress, :idle) is :recorded { saving.save_changes() }
}

fn make_whole_edit(kind: Kind, change: fn(edit World) -> Bool) {
  end_edit()
  add_to_edit(kind, change)
  end_edit()
}

// ## Painting

// These four return whether they changed anything. The map calls `end_edit` when the stroke ends.
pub fn paint(place: Cell, ground: Ground) -> ignorable Bool {
  add_paint((edit world) => world.paint(place, ground))
}

pub fn lay_crossing(place: Cell) -> Bool { add_paint((edit world) => world.lay_crossing(place)) }
pub fn found_village(place: Cell) -> Bool { add_paint((edit world) => world.found_village(place)) }
pub fn add_peddler(place: Cell) -> Bool { add_paint((edit world) => world.add_peddler(place)) }

// Only paint marks its week on the charts.
fn add_paint(change: fn(edit World) -> Bool) -> Bool {
  has_changed = add_to_edit(:paint, (edit world) => {
    if not change(edit world) { return false }
    world.note_painting()
    true
  })

  if has_changed { choosing.close_card_if_gone() }
  has_changed
}

// ## Sending

pub fn send(id: PersonId, market: Str) {
  make_whole_edit(:trip, (edit world) => world.send(id, market))
}

pub fn call_off(id: PersonId) { make_whole_edit(:trip, (edit world) => world.call_off(id)) }

// ## Replacing the plain

pub fn start_new_plain(landscape: Landscape) {
  choosing.forget()
  leave_plain()
  make_whole_edit(:new_plain, (edit world) => {
    world = landscape.create(Random.below(1_000_000))
    true
  })
}

pub fn undo() {
  Edit { kind, before } = @history.pop() else return
  @progress = :idle

  // Ids are given out again after an Undo, and each plain has its own.
  if kind == :new_plain or choosing.chosen?.place_in(before) is none { choosing.forget() }
  leave_plain()
  session.revise((edit world) => {
    world = before
    true
  })

  // Setting the pace saves the plain too.
  timing.set_pace(:paused)
  toasts.show("Went back to week {calendar.week_of(session.plain.day)}.")
}

// A skip that's under way, and the picture's people and houses, belong to the plain that's going.
fn leave_plain() {
  timing.skip_month.stop()
  map.start_picture_afresh()
}
