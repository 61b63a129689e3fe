import test_tabs { css, open_blank_tab, open_tab }
import ./rules/land { Land }
import ./rules/world { World }
import ./save { Save }
import ./viewer { clock, open_blank, skip, use_keys }

with test_tabs

test "a click with Ford on grass says that a ford needs a river" {
  tab = open_blank()
  use_keys(tab, "Ford", "enter")
  expect tab.is_visible("A ford needs a river.")
}

// Whether the ground is already what the tool would make it.
table is_done(kind: Tool, ground: Ground) -> Bool {
  :look  | _                => true
  :river | :river           => true
  :ford  | :ford or :bridge => true
  :woods | :woods           => true
  :clear | :grass           => true
  _      | _                => false
}

test "a click with any tool on any ground changes the plain, or says why it can't" {
  set_time_limit(120s)
  ground = each(Ground.all)
  var land = Land()
  for cell in 0..grid.cell_count { land.cover(cell, ground) }
  text = Save { world: World(land, 1), pace: :paused }.to_text()
  for kind in Tool.all {
    tab = open_blank_tab(browser: kind.name)
    tab.store(:local, "plain", text)
    tab.visit("/")
    use_keys(tab, kind.title, "enter")
    outcomes = [tab.is_enabled("Undo"), tab.count(css(".toast")) == 1, is_done(kind, ground)]
    expect (kind, outcomes.count(is_so => is_so)) == (kind, 1)
  }
}

test "refusals leave New plain and Undo uncovered, and aren't steps to undo" {
  set_time_limit(240s)
  tab = open_tab("/")
  skip(tab, 1)
  tab.type("Landscape", "Blank plain")
  tab.click("New plain")
  use_keys(tab, "Village", "enter right enter")
  use_keys(tab, "Ford", "right right enter")
  messages = tab.bounding_boxes(css(".toast"))
  expect messages.size == 2
  for control in ["New plain", "Undo"] {
    expect not messages.any(message => message.overlaps(tab.bounding_box(control)))
  }

  tab.click("Undo")
  expect tab.is_visible("This plain needs villages and peddlers.")
  tab.click("Undo")
  expect clock(tab) == "Week 5, 05:00" and tab.is_disabled("Undo")
}
