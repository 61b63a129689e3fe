import random
import test_tabs { css, wait }
import ./rules/grid
import ./testing/panel { open_name, title }
import ./testing/plains { first_valley, week_13 }
import ./testing/tabs { open_phone }
import ./testing/viewer { click_on, is_pressed, skip, use_keys }
import ./testing/window { Phone, Way, bottom, controls, is_inside, is_readable }
import ./tools { Tool }

with test_tabs

test "on a small phone on its side, a finger gets to Clear, to Harbury's card and to Play" {
  set_time_limit(480s)
  (width, height) = each((667, 375), (780, 360), (568, 320))
  phone = open_phone(:no_gpu, week_13(), width, height)
  for swipes in [0, 2, 40] {
    for _ in 0..swipes {
      if not phone.swipe(:to_the_foot) { break }
    }

    expect phone.swipe_and_tap("Clear") and is_pressed(phone.tab, "Clear")
    expect phone.swipe_and_tap(css("#row-Harbury")) and title(phone.tab) == ["Harbury"]
    expect phone.swipe_and_tap("Play") and is_pressed(phone.tab, "Play")
    for control in ["Close card", "Look", "Pause"] { expect phone.swipe_and_tap(control) }
  }
}

// Phones on their sides, with and without the browser's bar, then upright, and then small tablets.
const shapes: List<(Int, Int)> = [
  (568, 320), (568, 270), (667, 375), (740, 304), (780, 360), (812, 325), (844, 390), (932, 430),
  (320, 454), (320, 568), (390, 664), (430, 932), (800, 520), (768, 1024),
]

// Swipes as far as the page goes, and counts the controls that never showed whole.
fn count_missed(phone: Phone, way: Way) -> Int {
  var is_missed = controls(phone.tab, phone.window).map(_ => true)
  loop {
    for at, control in controls(phone.tab, phone.window) {
      if is_inside(control.box, control.frame) { is_missed[at] = false }
    }

    if not phone.swipe(way) { return is_missed.count(is_so => is_so) }
  }
}

// A swipe takes half a second, so this plain is young, and its lists are short.
test "on any phone, swipes from either end of the page bring every control into sight" {
  set_time_limit(960s)
  var phone = open_phone(:no_gpu, first_valley(after_days: 28), 390, 664)
  has_card = each(false, true)
  if has_card { phone.tab.tap(css(".markets li:first-child button")) }
  for (width, height) in if has_card { [(568, 320), (320, 568)] } else { shapes } {
    phone.resize(width, height)
    while phone.swipe(:to_the_top) {}
    expect (width, height, count_missed(phone, :to_the_foot)) == (width, height, 0)
    expect (width, height, count_missed(phone, :to_the_top)) == (width, height, 0)
    expect not phone.tab.overflows_horizontally(css("html"))
  }
}

test "at 812 by 325, the map has room for its buttons, and for all of a trip's refusal" {
  set_time_limit(480s)
  var phone = open_phone(:gpu_not_drawing, week_13(), 812, 325)
  tab = phone.tab
  map = tab.bounding_box(css("canvas"))
  expect map.height >= 163.0
  expect tab.bounding_boxes(css(".map button")).count(box => is_inside(box, map)) == 3
  tab.tap(css("#row-Sutby"))
  open_name(tab, "Agnes Cooper")
  tab.tap("Send to")
  tab.tap(css(".destinations button", text: "Harbury unknown to them"))
  tab.tap("Play")
  wait(500ms)
  refusal = "Agnes Cooper won't go to Harbury: they don't remember being there, or hearing of it."
  expect is_readable(tab, phone.window, refusal)
  phone.resize(844, 390)
  expect tab.bounding_box(css("canvas")).height >= 195.0
  phone.resize(667, 375)
  expect 188.0 <= tab.bounding_box(css("canvas")).height <= 375.0
}

// A tool's hint takes some of the map's room, so each size is tried with another.
test "on any phone on its side, the map has from half to all of the height, clear of the controls" {
  set_time_limit(480s)
  var phone = open_phone(:no_gpu, week_13(), 568, 320), rng = random.new(1)
  var sizes: List<(Int, Int)> = [(932, 320), (801, 320), (568, 320), (568, 430), (932, 430)]
  for _ in 0..40 { sizes.push((568 + rng.below(365), 320 + rng.below(111))) }
  for at, (width, height) in sizes {
    phone.resize(width, height)
    phone.tab.click(Tool.all[at % Tool.all.size].title)
    map = phone.tab.bounding_box(css("canvas"))
    expect (width, height, map.height >= F64(height) / 2.0) == (width, height, true)
    expect is_inside(map, phone.window)
    expect phone.tab.bounding_boxes(css(".map button")).all(box => is_inside(box, map))

    // The weekdays, the paces and the tools, and then Rounds, Skip, Undo, the menu and New plain.
    boxes = phone.tab.bounding_boxes(css(":is(main > header, .tools) :is(button, select)"))
    expect boxes.size == 7 + 4 + 7 + 5
    for k, box in boxes {
      expect min(box.width, box.height) >= 24.0 and is_inside(box, phone.window)
      expect not box.overlaps(map) and not boxes[..k].any(other => other.overlaps(box))
    }
  }
}

test "on a phone on its side, a portrait or a card opens in sight, wherever the panel was scrolled" {
  set_time_limit(480s)
  world = week_13()
  phone = open_phone(:gpu_not_drawing, world, 667, 375)
  phone.tab.scroll_by(css("aside"), 0.0, 3000.0)
  click_on(phone.tab, "Look", :cell(world.people[325].place()))
  expect phone.shows(css("#chosen-title")) and phone.shows("Send to")
  phone.tab.tap(css("#row-Harbury"))
  expect title(phone.tab) == ["Harbury"] and phone.shows(css(".beginning"))
  expect phone.shows(css(".chart"))
}

test "scrolled to the tools, a ford's reason, Undo's week and the warning about saving all show" {
  set_time_limit(480s)
  (width, height) = each((667, 375), (390, 664))
  (world, meadow) = (week_13(), grid.nearest(8, 38))
  phone = open_phone(:gpu_not_drawing, world, width, height)
  tab = phone.tab
  for _ in 0..20 {
    tab.scroll_by(css(".tools p"), 0.0, 20.0)
    if not phone.shows("Ford") or bottom(tab.bounding_box(css("canvas"))) < 60.0 {
      tab.scroll_by(css(".tools p"), 0.0, -20.0)
    }
  }

  expect world.land.ground[meadow] == :grass
  phone.tap_with("Ford", meadow)
  expect is_readable(tab, phone.window, "A ford needs a river.")
  phone.tap_with("Peddler", meadow)
  tab.tap("Undo")
  expect is_readable(tab, phone.window, "Went back to week 13.")
  tab.set_storage_full(true)
  phone.tap_with("Peddler", meadow)
  warning = "This browser won't save the plain, so a reload will lose what's new."
  expect is_readable(tab, phone.window, warning)
  list = tab.bounding_box(css(".toasts"))
  expect tab.bounding_boxes(css(".toast")).count(box => is_inside(box, list)) == 3
}

test "on any phone, wherever it's scrolled, the newest message shows, however many are up" {
  set_time_limit(960s)
  var world = week_13()
  for someone in world.people.filter(p => p.role == :peddler) {
    expect world.send(someone.id, "Harbury")
  }

  var phone = open_phone(:no_gpu, world, 390, 664)
  tab = phone.tab
  skip(tab, 1)
  expect tab.count(css(".toast")) == 11
  if each(false, true) { tab.tap(css("#row-Harbury")) }
  use_keys(tab, "River", "enter")
  tab.tap("Peddler")
  refusal = "Maud Fuller won't go to Harbury: they don't remember being there, or hearing of it."
  for (width, height) in [(320, 454), (390, 664), (768, 1024), (568, 270), (932, 430)] {
    phone.resize(width, height)
    tab.tap(css("h1"))
    tab.focus(css("canvas"))
    for swipes in [0, 1, 2, 4] {
      for _ in 0..swipes { _ = phone.swipe(:to_the_foot) }
      expect (width, swipes, is_readable(tab, phone.window, refusal)) == (width, swipes, true)
      tab.press("enter")
      expect is_readable(tab, phone.window, "A peddler needs dry land.")
      wait(6s)
    }
  }
}
