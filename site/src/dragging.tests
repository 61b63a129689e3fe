import test_tabs { wait }
import ./rules/accounts { village_at }
import ./rules/grid
import ./rules/land { Land }
import ./rules/names
import ./rules/world { World }
import ./viewer { cells_of, drag_through, open_saved, saved, week_13 }

with test_tabs

test "Clear spares Osmere when it's dragged off the map and over the panel" {
  set_time_limit(240s)
  tab = open_saved(week_13())
  tab.click("Zoom in")
  drag_through(tab, "Clear", [(940.0, 405.0), (1250.0, 405.0)])
  world = saved(tab)
  expect (world.villages.size, world.people.size) == (28, 326)
  expect names.of_village(village_at(world, 43, 20)) == "Osmere"
}

test "a river that's dragged off the map and back is two stretches, and one stroke" {
  set_time_limit(240s)
  tab = open_saved(World(Land(), 1))
  tab.click("Zoom in")
  drag_through(tab, "River", [(900.0, 300.0), (1200.0, 300.0), (1200.0, 500.0), (900.0, 500.0)])
  dug = cells_of(saved(tab), :river).map(cell => (grid.column_of(cell), grid.row_of(cell)))
  expect dug == [(35, 17), (36, 17), (37, 17), (38, 17), (35, 23), (36, 23), (37, 23), (38, 23)]
  tab.click("Undo")
  expect cells_of(saved(tab), :river) == [] and tab.is_disabled("Undo")

  tab.click("Show all")
  drag_through(tab, "River", [(400.0, 400.0), (400.0, 10.0)])
  expect grid.row_of(cells_of(saved(tab), :river)[0]) == 0
}
