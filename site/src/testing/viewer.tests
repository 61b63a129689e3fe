// What a viewer does with the clock, the tools and the map.
import shading { Vec2 }
import test_tabs { BrowserTab, css, wait }
import extra/gestures { Motion }
import ../rules/calendar
import ../rules/grid { Cell }
import ../rules/world { World }
import ../scene/geometry { center }
import ../scene/viewport { Viewport }
import ./saves { plain_in }

// Whether a button such as "Pause" or "Rounds" is on.
pub fn is_pressed(tab: BrowserTab, button: Str) -> Bool {
  state = tab.attribute(button, "aria-pressed")
  expect state == "true" or state == "false"
  state == "true"
}

// ## The clock

pub fn clock(tab: BrowserTab) -> Text { tab.texts(css(".week time"))[0] }

// A month is four weeks.
pub fn skip(tab: BrowserTab, months: Int) {
  for _ in 0..months {
    tab.click("Skip 4 weeks")
    wait(1s)
  }
}

// Plays for less than a day and pauses, and brings the test's world to the same minute.
pub fn play_for(tab: BrowserTab, edit world: World, time: Duration) {
  tab.click("Play")
  wait(time)
  tab.click("Pause")
  shown = clock(tab)
  while "Week {calendar.week_of(world.day)}, {calendar.time_text(world.minute)}" != shown {
    world.tick()
  }
}

// Plays until a weekday such as "Tue" begins, and pauses.
pub fn play_to(tab: BrowserTab, day: Str) {
  tab.click("Play")
  while tab.texts(css("[aria-current=date]")) != [day] { wait(250ms) }
  tab.click("Pause")
}

// ## The plain

// Undo can take this back.
pub fn start_new_plain(tab: BrowserTab, landscape: Str) {
  tab.type("Landscape", landscape)
  tab.click("New plain")
}

// The page saves its plain after each edit, and when it's paused.
pub fn saved_plain(tab: BrowserTab) -> World {
  plain_in(tab.stored(:session, "plain") else panic("nothing is saved"))
}

// ## The keys

// Presses each of these keys, such as "tab enter", wherever the focus is.
pub fn press_each(tab: BrowserTab, keys: Str) {
  for key in keys.words() { tab.press(key) }
}

// Presses them on the map, whose cursor starts at (25, 20).
pub fn use_keys(tab: BrowserTab, tool: Str, keys: Str) {
  tab.click(tool)
  tab.focus(css("canvas"))
  press_each(tab, keys)
}

// ## The pointer

// A cell or a point is found on a map that isn't zoomed in, and a pixel is the window's.
pub type Spot = cell(Cell) | point(Vec2) | label(market: Text) | pixel(x: F64, y: F64)

// How far a spot is from the canvas's top left corner.
pub fn pixel_of(tab: BrowserTab, spot: Spot) -> (F64, F64) {
  map = tab.bounding_box(css("canvas"))
  lens = Viewport { width: map.width, height: map.height }
  match spot {
    :cell(place) => lens.pixel_of(center(place))
    :point(point) => lens.pixel_of(point)
    :label(market) => {
      label = tab.bounding_box(css(".labels span", text: market))
      (label.x + label.width / 2.0 - map.x, label.y + label.height / 2.0 - map.y)
    }
    :pixel(x, y) => (x - map.x, y - map.y)
  }
}

// Presses the pointer at the first spot, and lifts it at the last. So one spot is a click.
pub fn drag(tab: BrowserTab, tool: Str, path: [Spot]) {
  tab.click(tool)
  for index, spot in path {
    (x, y) = pixel_of(tab, spot)
    tab.point_at(css("canvas"), x, y)
    if index == 0 { tab.pointer_down() }
  }

  tab.pointer_up()
}

// It waits for the next frames, which is when Look finds what was clicked.
pub fn click_on(tab: BrowserTab, tool: Str, spot: Spot) {
  drag(tab, tool, [spot])
  wait(600ms)
}

// Zooms in twice, dragging the point toward the middle each time, and returns what's then in view.
pub fn look_closely(tab: BrowserTab, point: Vec2) -> Viewport {
  map = tab.bounding_box(css("canvas"))
  (x, y) = (map.width / 2.0, map.height / 2.0)
  var lens = Viewport { width: map.width, height: map.height }
  for _ in 0..2 {
    tab.click("Zoom in")
    lens.follow(Motion { x, y, scale: 2.0 })
    (across, down) = lens.pixel_of(point)
    (dx, dy) = (((x - across) * 0.8).round(), ((y - down) * 0.8).round())
    ends = [-0.5, 0.5].map(half => Spot.pixel(map.x + x + dx * half, map.y + y + dy * half))
    drag(tab, "Look", ends)
    lens.follow(Motion { x, y, dx, dy })
  }

  wait(600ms)
  lens
}
