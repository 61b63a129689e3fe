// Which card or portrait is open, and where opening or closing it leaves the focus and the view.
import ./map
import ./session
import ./subject { Subject }

// One is open at a time.
pub var chosen: Subject? = none

pub fn open_from_panel(subject: Subject) {
  @chosen = subject
  if subject.place_in(session.plain) is some(place) { map.bring_into_view(place) }
  Window.focus("chosen")
  show_top_of_panel()
  show_card()
}

pub fn open_from_map(subject: Subject?) {
  @chosen = subject
  if subject is not none { show_top_of_panel() }
  if subject is some(:village(_) | :market(_, _)) { show_card() }
}

// On a phone that's on its side, the panel scrolls as a whole.
fn show_top_of_panel() { Window.scroll("panel", 0, 0) }

// On an upright phone, the card is further down the page than the map.
fn show_card() { Window.scroll_into_view("chosen-title") }

// If the focus was in the card, it goes to the market's row, or else to the map.
pub fn close() {
  subject = @chosen else return
  had_focus = not Window.find("#chosen:focus-within", "").is_empty()
  @chosen = none
  if had_focus {
    Window.focus(if subject is :market(name, _) { "row-{name}" } else { "map" })
  }
}

// This closes it without moving the focus.
pub fn forget() { @chosen = none }

// A card stays closed even if Undo brings its village back, or its market is listed again. But a
// farmer whose village is cleared is still followed: the page has no portrait to show for them
// until Undo brings them back, and then shows it again.
pub fn close_card_if_gone() {
  if @chosen is some(:person(_)) { return }
  if @chosen?.place_in(session.plain) is none { @chosen = none }
}
