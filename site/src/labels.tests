import test_tabs { BrowserTab, css, wait }
import ./viewer { open_saved, week_13 }

with test_tabs

const labels = ".labels span"

// The names of the labels that cover another, or lie under a button.
fn clashes(tab: BrowserTab) -> List<Text> {
  names = tab.texts(css(labels))
  if names.is_empty() { return [] }
  (boxes, buttons) = (tab.bounding_boxes(css(labels)), tab.bounding_boxes(css("button")))
  List
    .filled_by(names.size, at => at)
    .filter(at => (boxes[..at] + boxes[at + 1..] + buttons).any(box => box.overlaps(boxes[at])))
    .map(at => names[at])
}

test "at week 13, Harbury can be read whole, and no label is under another or a zoom button" {
  set_time_limit(240s)
  tab = open_saved(week_13())
  expect clashes(tab) == []
  shown = tab.texts(css(labels))
  expect tab.texts(css(".markets b")).filter(name => not shown.has(name))
    == ["Stanham", "Bramhurst"]
}
