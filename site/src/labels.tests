import random
import test_tabs { BrowserTab, css, wait }
import ./rules/landscapes { Landscape }
import ./testing/plains { market_named, week_13 }
import ./testing/saves { text_of }
import ./testing/tabs { open_page }
import ./testing/viewer { look_closely }

with test_tabs

const label_spans = ".labels span"

// The names of the labels that cover another, or lie under a button. They're cut off at the map's
// edge, so only its own buttons count.
fn clashes(tab: BrowserTab) -> List<Text> {
  names = tab.texts(css(label_spans))
  if names.is_empty() { return [] }
  (boxes, buttons) = (tab.bounding_boxes(css(label_spans)), tab.bounding_boxes(css(".map button")))
  List
    .filled_by(names.size, at => at)
    .filter(at => (boxes[..at] + boxes[at + 1..] + buttons).any(box => box.overlaps(boxes[at])))
    .map(at => names[at])
}

test "at week 13, Harbury can be read whole, and no label is under another or a zoom button" {
  set_time_limit(240s)
  tab = open_page(:gpu_not_drawing, save: text_of(week_13()))
  expect clashes(tab) == []
  shown = tab.texts(css(label_spans))
  expect tab.texts(css(".markets b"))[..9].all(town => shown.has(town))
  expect shown.has("Sutby") and not shown.has("Bramhurst") and not shown.has("Stanham")
}

test "no label is covered, at any zoom, wherever the map is dragged, in a window of any size" {
  set_time_limit(480s)
  var world = Landscape.forest.create(5), rng = random.new(1)
  world.pass_days(120)
  tab = open_page(:gpu_not_drawing, save: text_of(world))
  for (width, height) in [(1280, 800), (900, 600), (390, 800)] {
    tab.resize(width, height)
    wait(500ms)
    frame = tab.bounding_box(css("canvas"))
    for _ in 0..8 {
      for _ in 0..3 {
        expect clashes(tab) == []
        tab.point_at(css("canvas"), frame.width / 2.0, frame.height / 2.0)
        tab.pointer_down()
        tab.point_at(css("canvas"), (frame.width - 1.0) * rng.float(), frame.height * rng.float())
        tab.pointer_up()
        wait(250ms)
      }

      tab.scroll_by(css("canvas"), 0.0, -120.0)
      wait(250ms)
    }

    tab.click("Show all")
    wait(250ms)
    expect tab.texts(css(label_spans)).has(tab.texts(css(".markets b"))[0])
  }
}

test "a label that has given way comes back when there's room" {
  set_time_limit(240s)
  world = week_13()
  tab = open_page(:gpu_not_drawing, save: text_of(world))
  name = each("Bramhurst", "Stanham")
  _ = look_closely(tab, geometry.center(market_named(world, name).place))
  expect clashes(tab) == [] and tab.texts(css(label_spans)).has(name)
}
