// The plain that's on show. Time moves it on from timing.stet, and the viewer changes it from
// editing.stet.
import ./rules/landscapes { Landscape }
import ./rules/trips { Refusal }
import ./rules/world { World }
import ./shelf

const first_seed = 2

// What the browser had kept when the page was loaded.
pub var found = shelf.take_down()

pub var plain = if @found is :kept(kept) { kept.world } else { Landscape.valley.create(first_seed) }

// This goes up whenever the viewer changes the plain, by an edit or by Undo, and not as time
// passes. It tells the picture that it's out of date. It also tells saving.stet that there's
// something to save, and that this is now the plain that a new tab opens.
pub var revision = 0

// `change` returns whether it changed anything, and so does this.
pub fn revise(change: fn(edit World) -> Bool) -> ignorable Bool {
  has_changed = change(edit @plain)
  if has_changed { @revision += 1 }
  has_changed
}

// These two return the trips that were due and couldn't be made.
pub fn tick() -> List<Refusal> { @plain.tick() }
pub fn pass_day() -> List<Refusal> { @plain.pass_days(1) }
