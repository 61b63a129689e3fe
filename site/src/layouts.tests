// Which windows get each of style.css's layouts. phones.tests has what a finger can do in them.
import test_tabs { BrowserTab, css, wait }
import ./testing/tabs { open_page }
import ./testing/viewer { use_keys }
import ./testing/window { bottom, is_inside, right }

with test_tabs

fn layout_of(tab: BrowserTab) -> Text {
  (header, map, panel) = (
    tab.bounding_box(css("main > header")),
    tab.bounding_box(css("canvas")),
    tab.bounding_box(css("aside")),
  )
  (is_over_map, is_beside) = (bottom(header) <= map.y, panel.x >= right(map))
  if is_over_map and is_beside and panel.y == 0.0 { return "desk" }
  if is_over_map and panel.y >= bottom(map) { return "upright" }
  if is_beside and header.x >= right(map) and bottom(header) <= panel.y { return "sideways" }
  "none of them"
}

test "the layout changes at 500 and 800 pixels across, and at 500 down" {
  set_time_limit(120s)
  tab = open_page(:no_gpu)
  for (width, height, layout) in [
    (801, 501, "desk"),
    (800, 501, "upright"),
    (500, 400, "upright"),
    (801, 500, "sideways"),
    (800, 500, "sideways"),
    (501, 400, "sideways"),
  ] {
    tab.resize(width, height)
    expect (width, height, layout_of(tab)) == (width, height, layout)
  }
}

test "a message goes over the chronicle in a window that's 651 tall, and on the map at 650" {
  set_time_limit(120s)
  (height, part) = each((651, ".chronicle"), (650, "canvas"))
  tab = open_page(:no_gpu, size: (801, height))
  use_keys(tab, "River", "enter")
  use_keys(tab, "Peddler", "enter")
  wait(500ms)
  expect is_inside(tab.bounding_box(css(".toast")), tab.bounding_box(css(part)))
}
