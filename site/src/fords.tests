import test_tabs { BrowserTab, css, wait }
import ./rules/grid { Cell, nearest }
import ./rules/land { Land }
import ./rules/wayfinding { Reach }
import ./rules/world { World }
import ./pointer_path
import ./testing/panel { chart, messages, open_market }
import ./testing/plains { cells_of, slowly_dug, week_13 }
import ./testing/saves { text_of }
import ./testing/tabs { open_page }
import ./testing/viewer { Spot, click_on, drag, saved_plain, skip, use_keys }

with test_tabs

const too_wide = "There's no short crossing here. Drag to lay a longer ford."

fn fords(tab: BrowserTab) -> List<Cell> { cells_of(saved_plain(tab), :ford) }

fn joins_west_and_east(land: Land) -> Bool {
  Reach(land, nearest(0, 20), 100_000).minutes_to(nearest(49, 20)) is not none
}

test "on a river that was dug slowly, a click lays two cells if one would stop in midstream" {
  set_time_limit(480s)
  tab = open_page(:gpu_not_drawing, save: text_of(World(Land(), 1)))
  path = List.filled_by(171, k => Spot.pixel(400.0 + 200.0 * F64(k) / 170.0, 50.0 + 4.0 * F64(k)))
  drag(tab, "River", path)
  expect not joins_west_and_east(saved_plain(tab).land)
  drag(tab, "Ford", [:pixel(503.0, 400.0)])
  others = fords(tab).filter(cell => cell != nearest(25, 20))
  expect fords(tab).size == 2 and others.size == 1
  expect [nearest(26, 20), nearest(25, 19), nearest(25, 21)].has(others[0])
  expect joins_west_and_east(saved_plain(tab).land) and tab.count(css(".toast")) == 0
  tab.click("Undo")
  expect fords(tab) == [] and saved_plain(tab).land.ground[nearest(25, 20)] == :river
  click_on(tab, "Ford", :cell(nearest(24, 14)))
  expect fords(tab) == [nearest(24, 14)]
}

fn open_wide_river() -> BrowserTab {
  var land = Land()
  for row in 0..grid.rows {
    for column in 24..=26 { land.cover(nearest(column, row), :river) }
  }

  open_page(:gpu_not_drawing, save: text_of(World(land, 1)))
}

test "on a wide river, a click or Enter lays nothing and says why, and a drag lays a ford" {
  set_time_limit(240s)
  tab = open_wide_river()
  use_keys(tab, "Ford", "enter left enter")
  expect tab.count(css(".toast"), showing: too_wide) == 2
  wait(6s)
  for column in [24, 25] { click_on(tab, "Ford", :cell(nearest(column, 20))) }
  expect tab.count(css(".toast"), showing: too_wide) == 2
  expect fords(tab) == [] and tab.is_disabled("Undo")
  drag(tab, "Ford", [:cell(nearest(23, 20)), :cell(nearest(27, 20))])
  expect fords(tab) == [nearest(24, 20), nearest(25, 20), nearest(26, 20)]
}

test "a click finishes a crossing that a drag began" {
  set_time_limit(240s)
  tab = open_wide_river()
  drag(tab, "Ford", [:cell(nearest(23, 20)), :cell(nearest(24, 20))])
  expect fords(tab) == [nearest(24, 20)]

  // The cell is a ford already, so this is no edit, and needs no message.
  click_on(tab, "Ford", :cell(nearest(24, 20)))
  expect fords(tab) == [nearest(24, 20)]
  click_on(tab, "Ford", :cell(nearest(25, 20)))
  expect fords(tab) == [nearest(24, 20), nearest(25, 20), nearest(26, 20)]
  expect joins_west_and_east(saved_plain(tab).land) and tab.count(css(".toast")) == 0
}

// This knows nothing of stretches, and only asks whether someone can now walk across.
test "wherever one of these slowly dug rivers is clicked, there's then a way over it" {
  set_time_limit(240s)
  before = World(slowly_dug(each(0..12)), 1)
  expect not joins_west_and_east(before.land)
  for cell in cells_of(before, :river) {
    var world = copy before
    expect world.lay_crossing(cell)
    expect (cell, joins_west_and_east(world.land)) == (cell, true)
  }
}

test "at week 13, only a click that lays a ford can be undone, and marks its week" {
  set_time_limit(480s)
  world = week_13()
  tab = open_page(:gpu_not_drawing, save: text_of(world))
  for place in [nearest(25, 6), nearest(8, 38)] { click_on(tab, "Ford", :cell(place)) }
  expect messages(tab) == ["A ford needs a river."] and tab.is_disabled("Undo")
  click_on(tab, "Ford", :cell(nearest(30, 17)))
  expect fords(tab) == (cells_of(world, :ford) + [nearest(30, 17), nearest(31, 18)]).sorted()
  tab.reload()
  skip(tab, 1)
  open_market(tab, "Harbury")
  weeks = chart(tab)
  expect weeks[weeks.size - 4..].join(" ") == "13:109* 14:132 15:134 16:131"
  expect weeks.count(week => week.ends_with("*")) == 1
}
