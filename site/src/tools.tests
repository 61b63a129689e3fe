import test_tabs { css, open_blank_tab }
import ./rules/land { Land }
import ./rules/world { World }
import ./save { Save }
import ./viewer { open_blank, use_keys }

with test_tabs

test "a click with Ford on grass says that a ford needs a river" {
  tab = open_blank()
  use_keys(tab, "Ford", "enter")
  expect tab.is_visible("A ford needs a river.")
}

// Whether the ground is already what the tool would make it.
table is_done(kind: Tool, ground: Ground) -> Bool {
  :look  | _                => true
  :river | :river           => true
  :ford  | :ford or :bridge => true
  :woods | :woods           => true
  :clear | :grass           => true
  _      | _                => false
}

test "a click with any tool on any ground changes the plain, or says why it can't" {
  set_time_limit(120s)
  ground = each(Ground.all)
  var land = Land()
  for cell in 0..grid.cell_count { land.cover(cell, ground) }
  text = Save { world: World(land, 1), pace: :paused }.to_text()
  for kind in Tool.all {
    tab = open_blank_tab(browser: kind.name)
    tab.store(:local, "plain", text)
    tab.visit("/")
    use_keys(tab, kind.title, "enter")
    outcomes = [tab.is_enabled("Undo"), tab.count(css(".toast")) == 1, is_done(kind, ground)]
    expect (kind, outcomes.count(is_so => is_so)) == (kind, 1)
  }
}
