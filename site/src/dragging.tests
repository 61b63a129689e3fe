import random
import shading { Vec2 }
import test_tabs { css }
import extra/zoomable/zoom { Zoom }
import ./rules/accounts
import ./rules/grid
import ./rules/land { Ground, Land }
import ./rules/names
import ./rules/world { World }
import ./scene/geometry { center }
import ./scene/viewport { Viewport }
import ./testing/plains { cells_of, village_at, week_13 }
import ./testing/saves { text_of }
import ./testing/tabs { open_page, open_phone }
import ./testing/viewer { Spot, drag, saved_plain }
import ./tools { Tool }

with test_tabs

test "Clear spares Osmere when it's dragged off the map and over the panel" {
  set_time_limit(240s)
  tab = open_page(:gpu_not_drawing, save: text_of(week_13()))
  tab.click("Zoom in")
  drag(tab, "Clear", [:pixel(940.0, 405.0), :pixel(1250.0, 405.0)])
  world = saved_plain(tab)
  expect (world.villages.size, world.people.size) == (28, 326)
  expect names.of_village(village_at(world, 43, 20)) == "Osmere"
}

test "a river that's dragged off the map and back is two stretches, and one stroke" {
  set_time_limit(240s)
  tab = open_page(:gpu_not_drawing, save: text_of(World(Land(), 1)))
  tab.click("Zoom in")
  drag(tab, "River", [
    :pixel(900.0, 300.0), :pixel(1200.0, 300.0), :pixel(1200.0, 500.0), :pixel(900.0, 500.0),
  ])
  dug = cells_of(saved_plain(tab), :river).map(cell => (grid.column_of(cell), grid.row_of(cell)))
  expect dug == [(35, 17), (36, 17), (37, 17), (35, 23), (36, 23), (37, 23)]

  // Column 37 is the last that the pointer was over while it was on the map.
  map = tab.bounding_box(css("canvas"))
  lens = Viewport { width: map.width, height: map.height, zoom: Zoom.new(scale: 2.0) }
  expect [300.0, 500.0].map(y => geometry.cell_under(lens.point_under(map.width, y - map.y)))
    == [grid.cell_at(37, 17), grid.cell_at(37, 23)]
  tab.click("Undo")
  expect cells_of(saved_plain(tab), :river) == [] and tab.is_disabled("Undo")

  tab.click("Show all")
  drag(tab, "River", [:pixel(400.0, 400.0), :pixel(400.0, 10.0)])
  expect grid.row_of(cells_of(saved_plain(tab), :river)[0]) == 0
}

// How many cells' widths a point is beyond the edge of what's shown, or less than 0 if it's inside.
fn overshoot(point: Vec2, lens: Viewport) -> F64 {
  (x, y) = lens.pixel_of(point)
  max(max(-x, x - lens.width), max(-y, y - lens.height)) / lens.pixels_per_unit()
}

// A plain on which the tool has work everywhere, and how far it reaches round the cell that it's
// on.
table trial(kind: Tool) -> (Ground, Int)? {
  :look or :peddler  => none
  :river             => (:grass, 0)
  :ford              => (:river, 0)
  :village or :woods => (:grass, 1)
  :clear             => (:woods, 1)
}

test "with any tool, at any zoom, a drag all over the window only changes land that's shown" {
  set_time_limit(480s)
  kind = each(Tool.all)
  (ground, reach) = trial(kind) else return
  var land = Land(), rng = random.new(Int(kind))
  for cell in 0..grid.cell_count { land.cover(cell, ground) }
  tab = open_page(:gpu_not_drawing, save: text_of(World(land, 1)))
  map = tab.bounding_box(css("canvas"))
  for scale in [2.0, 4.0, viewport.closest] {
    tab.click("Zoom in")
    lens = Viewport { width: map.width, height: map.height, zoom: Zoom.new(scale: scale) }
    path = List.filled_by(12, _ => Spot.pixel(1279.0 * rng.float(), 799.0 * rng.float()))
    drag(tab, kind.title, [Spot.pixel(500.0, 400.0)] + path + [Spot.pixel(1279.0, 400.0)])
    after = saved_plain(tab).land.ground
    changed = cells_of(World(land, 1), ground).filter(cell => after[cell] != ground)
    farthest = changed.map(cell => overshoot(center(cell), lens)).max() else panic("it did nothing")
    expect farthest < F64(reach) + 1.2

    // A village needs room, but the other tools go right to the edge, at their full width.
    expect kind == :village or farthest > F64(reach) - 0.7
    tab.click("Undo")
  }
}

test "a pinch digs nothing, and a drag that's cancelled keeps what it dug, for one Undo" {
  set_time_limit(240s)
  (tab, map) = (open_phone(:gpu_not_drawing, World(Land(), 1), 844, 390).tab, css("canvas"))
  tab.tap("River")
  expect tab.is_disabled("Zoom out")
  tab.finger_down(map, 240.0, 120.0)
  tab.finger_down(map, 280.0, 120.0, finger: 2)
  tab.finger_move(map, 200.0, 120.0)
  tab.finger_move(map, 320.0, 120.0, finger: 2)
  tab.finger_up(finger: 2)
  tab.finger_move(map, 160.0, 140.0)
  tab.finger_up()
  expect tab.is_enabled("Zoom out") and tab.is_disabled("Undo")
  expect cells_of(saved_plain(tab), :river) == []

  tab.finger_down(map, 200.0, 120.0)
  tab.finger_move(map, 320.0, 120.0)
  tab.cancel_touch()
  expect cells_of(saved_plain(tab), :river).size > 1
  tab.tap("Undo")
  expect cells_of(saved_plain(tab), :river) == [] and tab.is_disabled("Undo")
}
