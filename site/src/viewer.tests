// Steps that the page's tests share.
import test_tabs { BrowserTab, css, wait }
import ./app { pixel_of }
import ./rules/grid { Cell }
import ./rules/world { World }
import ./scene/geometry { center }
import ./testing/saves { plain_in }

// The page saves its plain after each stroke, and when it's paused.
pub fn saved_plain(tab: BrowserTab) -> World {
  plain_in(tab.stored(:session, "plain") else panic("nothing is saved"))
}

// This is a step to undo.
pub fn start_new_plain(tab: BrowserTab, landscape: Str) {
  tab.type("Landscape", landscape)
  tab.click("New plain")
}

pub fn use_keys(tab: BrowserTab, tool: Str, keys: Str) {
  tab.click(tool)
  for key in keys.words() { tab.press_in(css("canvas"), key) }
}

pub fn skip(tab: BrowserTab, months: Int) {
  for _ in 0..months {
    tab.click("Skip 4 weeks")
    wait(1s)
  }
}

pub fn clock(tab: BrowserTab) -> Text { tab.texts(css(".week time"))[0] }

pub fn point_to(tab: BrowserTab, place: Cell) {
  (x, y) = pixel_of(tab, center(place))
  tab.point_at(css("canvas"), x, y)
}

pub fn click_on(tab: BrowserTab, tool: Str, place: Cell) {
  tab.click(tool)
  point_to(tab, place)
  tab.pointer_down()
  tab.pointer_up()
  wait(600ms)
}

// The points are the window's pixels, and a single one is a click.
pub fn drag_through(tab: BrowserTab, tool: Str, points: [(F64, F64)]) {
  tab.click(tool)
  for index, (x, y) in points {
    tab.point_at(css("main"), x, y)
    if index == 0 { tab.pointer_down() }
  }

  tab.pointer_up()
}
