import test_tabs { css, wait }
import ./rules/land { Land }
import ./rules/world { World }
import ./testing/plains { week_13 }
import ./testing/saves { text_of }
import ./testing/tabs { open_page }
import ./testing/viewer { click_on, clock, skip, start_new_plain, use_keys }
import ./testing/window { covered_controls, is_inside, window_of }

with test_tabs

test "a click with Ford on grass says that a ford needs a river" {
  tab = open_page(:no_gpu)
  start_new_plain(tab, "Blank plain")
  use_keys(tab, "Ford", "enter")
  expect tab.is_visible("A ford needs a river.")
}

// Whether the ground is already what the tool would make it.
table is_done(kind: Tool, ground: Ground) -> Bool {
  :look  | _                => true
  :river | :river           => true
  :ford  | :ford or :bridge => true
  :woods | :woods           => true
  :clear | :grass           => true
  _      | _                => false
}

test "a click with any tool on any ground changes the plain, or says why it can't" {
  set_time_limit(120s)
  ground = each(Ground.all)
  var land = Land()
  for cell in 0..grid.cell_count { land.cover(cell, ground) }
  text = text_of(World(land, 1))
  for kind in Tool.all {
    tab = open_page(:no_gpu, save: text, browser: kind.name)
    use_keys(tab, kind.title, "enter")
    outcomes = [tab.is_enabled("Undo"), tab.count(css(".toast")) == 1, is_done(kind, ground)]
    expect (kind, outcomes.count(is_so => is_so)) == (kind, 1)
  }
}

test "refusals leave New plain and Undo uncovered, and aren't edits to undo" {
  set_time_limit(240s)
  tab = open_page(:no_gpu)
  skip(tab, 1)
  start_new_plain(tab, "Blank plain")
  use_keys(tab, "Village", "enter right enter")
  use_keys(tab, "Ford", "right right enter")
  messages = tab.bounding_boxes(css(".toast"))
  expect messages.size == 2
  for control in ["New plain", "Undo"] {
    expect not messages.any(message => message.overlaps(tab.bounding_box(control)))
  }

  tab.click("Undo")
  expect tab.is_visible("This plain needs villages and peddlers.")
  tab.click("Undo")
  expect clock(tab) == "Week 5, 05:00" and tab.is_disabled("Undo")
}

test "all seven tools show whole and in one row beside the panel, on a phone that's on its side" {
  set_time_limit(120s)
  tab = open_page(:no_gpu)
  for width in [844, 801, 900, 901] {
    tab.resize(width, 390)
    panel = tab.bounding_box(css("aside"))
    boxes = tab.bounding_boxes(css(".tools .segmented button"))
    expect boxes.size == 7 and boxes.all(box => box.y == boxes[0].y)
    for box in boxes {
      expect box.x >= 0.0 and box.x + box.width <= panel.x and box.y + box.height <= 390.0
    }
  }
}

test "no message covers any control, in a window of any shape, wherever it's scrolled" {
  set_time_limit(480s)
  world = week_13()
  tab = open_page(:gpu_not_drawing, save: text_of(world))

  // A portrait has a button too, and a warning shows beside the most messages that there can be.
  match each("portrait", "card", "neither") {
    "portrait" => {
      click_on(tab, "Look", :cell(world.people[325].place()))
      expect tab.is_visible("Stop following")
    }
    "card" => tab.click(css("#row-Harbury"))
    else => {}
  }

  tab.set_storage_full(true)
  use_keys(tab, "River", "enter")
  for (width, height) in [
    (1280, 800), (1920, 1080), (1000, 700), (1000, 660), (844, 390), (780, 360), (390, 800),
    (320, 568),
  ] {
    tab.resize(width, height)
    window = window_of(width, height)
    use_keys(tab, "Village", "enter enter enter")
    wait(250ms)
    for scroll in [-2000.0, 200.0, 200.0] {
      tab.scroll_by(css(".tools p"), 0.0, scroll)
      messages = tab.bounding_boxes(css(".toast"))
      expect (width, height, covered_controls(tab, window)) == (width, height, [])
      expect messages.size == 4 and messages.all(box => is_inside(box, window))
    }
  }
}
