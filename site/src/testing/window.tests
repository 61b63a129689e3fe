// What can be seen in a window, and how a finger gets about in it.
import test_tabs { BoundingBox, BrowserTab, css, wait }
import ../rules/grid { Cell }
import ./viewer { pixel_of }

pub data Phone { tab: BrowserTab, window: BoundingBox }

pub fn window_of(width: Int, height: Int) -> BoundingBox {
  BoundingBox { x: 0.0, y: 0.0, width: F64(width), height: F64(height) }
}

pub fn Phone.resize(edit self, width: Int, height: Int) {
  @tab.resize(width, height)
  @window = window_of(width, height)
  wait(500ms)
}

pub fn bottom(box: BoundingBox) -> F64 { box.y + box.height }
pub fn right(box: BoundingBox) -> F64 { box.x + box.width }

// Browsers scroll by whole pixels, so this allows for part of one.
pub fn is_inside(box: BoundingBox, frame: BoundingBox) -> Bool {
  box.x > frame.x - 1.0
    and box.y > frame.y - 1.0
    and right(box) < right(frame) + 1.0
    and bottom(box) < bottom(frame) + 1.0
}

// Whether it's whole in the window, and isn't behind the map or scrolled out of the panel.
pub fn Phone.shows(self, target: Str) -> Bool {
  (box, panel) = (@tab.bounding_box(target), @tab.bounding_box(css("aside")))
  is_inside(box, @window)
    and not box.overlaps(@tab.bounding_box(css("canvas")))
    and (is_inside(box, panel) or not box.overlaps(panel))
}

// A finger's width of the window has to be free, and a swipe is short enough to skip nothing.
const finger_width = 44.0
const longest_swipe = 120.0

pub table Way | sign: F64 {
  to_the_top  | 1.0
  to_the_foot | -1.0
}

// The map takes every swipe, so this one is in the panel if enough of it shows, or else wherever
// the map isn't. Returns whether anything scrolled.
pub fn Phone.swipe(self, way: Way) -> Bool {
  (map, panel) = (@tab.bounding_box(css("canvas")), @tab.bounding_box(css("aside")))

  // A browser gives the map a touch that's only just beside it.
  x = panel.x + panel.width / 2.0
  free = List
    .filled_by(@window.height.to_int_clamped(0, 4000) / 4, k => {
      BoundingBox { x, y: F64(4 * k), width: 1.0, height: finger_width }
    })
    .filter(spot => is_inside(spot, @window) and not spot.overlaps(map))
  in_panel = free.filter(spot => is_inside(spot, panel))
  spots = if in_panel.size > 20 { in_panel } else { free }
  spot = spots.get(spots.size / 2) else return false
  from = spot.y + finger_width / 2.0
  to = (from + way.sign * longest_swipe).clamp(0.0, @window.height - 1.0)

  landmarks = css("main, aside section > :last-child")
  before = @tab.bounding_boxes(landmarks)
  @tab.finger_down(css("main"), x, from - before[0].y)
  @tab.finger_move(css("main"), x, to - before[0].y)
  @tab.finger_up()
  @tab.bounding_boxes(landmarks) != before
}

// Swipes until the control shows, and taps it there. Returns false if it can't be got to.
pub fn Phone.swipe_and_tap(self, target: Str) -> Bool {
  for way in Way.all {
    while not @shows(target) and @swipe(way) {}
  }

  if not @shows(target) { return false }
  @tab.tap(target)
  true
}

pub fn Phone.tap_with(self, tool: Str, place: Cell) {
  @tab.tap(tool)
  wait(250ms)
  (x, y) = pixel_of(@tab, :cell(place))
  (map, page) = (@tab.bounding_box(css("canvas")), @tab.bounding_box(css("main")))

  // A step that names the canvas would scroll it into view.
  @tab.finger_down(css("main"), map.x + x, map.y - page.y + y)
  @tab.finger_up()
  expect @tab.bounding_box(css("main")) == page
}

// Its width or its height is negative if they don't meet.
fn common_part(a: BoundingBox, b: BoundingBox) -> BoundingBox {
  (x, y) = (max(a.x, b.x), max(a.y, b.y))
  BoundingBox { x, y, width: min(right(a), right(b)) - x, height: min(bottom(a), bottom(b)) - y }
}

// `frame` is the part of the window in which the control can be seen.
pub data Control { box: BoundingBox, frame: BoundingBox }

// Every control on the page but the messages' own, in an order that scrolling doesn't change.
pub fn controls(tab: BrowserTab, window: BoundingBox) -> List<Control> {
  (map, panel) = (tab.bounding_box(css("canvas")), tab.bounding_box(css("aside")))
  var found = List<Control>()
  for box in tab.bounding_boxes(css(":is(main > header, .map) button")) {
    found.push(Control { box, frame: window })
  }

  // Where the panel is below the map, it and the tools can't be seen through the map.
  is_stacked = panel.x < right(map) - 1.0
  top = if is_stacked { max(bottom(map), 0.0) } else { 0.0 }
  open = BoundingBox { ..window, y: top, height: window.height - top }

  for box in tab.bounding_boxes(css(".tools :is(button, select)")) {
    found.push(Control { box, frame: open })
  }

  for section in ["#chosen", ".markets", ".unserved"] {
    if tab.count(css(section)) == 0 { continue }
    boxes = tab.bounding_boxes(css("{section}, {section} :is(button, summary)"))
    frame = common_part(boxes[0], common_part(panel, open))
    for box in boxes[1..] { found.push(Control { box, frame }) }
  }

  found
}

// Whether the newest message says this and shows whole, and none covers a control.
pub fn is_readable(tab: BrowserTab, window: BoundingBox, message: Str) -> Bool {
  (newest, list) = (tab.bounding_boxes(css(".toast"))[0], tab.bounding_box(css(".toasts")))
  tab.texts(css(".toast"))[0] == "{message} ×"
    and is_inside(newest, common_part(list, window))
    and covered_controls(tab, window).is_empty()
}

// Messages that don't fit are cut off at their list's edge.
pub fn covered_controls(tab: BrowserTab, window: BoundingBox) -> List<Control> {
  list = tab.bounding_box(css(".toasts"))
  messages = tab.bounding_boxes(css(".toast")).map(box => common_part(box, list))
  controls(tab, window).filter(control => {
    messages.any(message => {
      covered = common_part(common_part(control.box, control.frame), message)
      covered.width > 0.0 and covered.height > 0.0
    })
  })
}
