// The markets' names, which are text laid over the canvas.
import browser
import page { Rect }
import shading { Vec2, vec2 }
import ./crowding
import ./rules/markets { Market, Markets }
import ./scene/geometry
import ./scene/viewport { Viewport }

// A label keeps this many pixels clear on each side, which takes in a borough's outline.
const margin = 1.0

// Only the browser knows how large a name is in the viewer's font, and where the buttons are. Those
// are measured from the canvas's corner.
data Measurements { sizes: Map<Text, (F64, F64)> = Map(), buttons: List<Rect> = [] }

var measured = Measurements {}

pub fn measure(canvas: HTMLCanvasElement) {
  corner = canvas.get_bounding_client_rect()
  var found = Measurements {}
  for label in document.query_selector_all(".labels span") {
    // From far off, the style sheet leaves out the fairs.
    box = label.get_bounding_client_rect()
    if box.width > 0.0 { found.sizes[label.text_content] = (box.width, box.height) }
  }

  for button in document.query_selector_all(".map button, .toast button") {
    box = button.get_bounding_client_rect()
    found.buttons.push(Rect {
      x: box.x - corner.x,
      y: box.y - corner.y,
      width: box.width,
      height: box.height,
    })
  }

  if found != @measured { @measured = found }
}

// The middle of a label's top edge.
fn anchor_of(market: Market, lens: Viewport) -> (F64, F64) {
  lens.pixel_of(geometry.center(market.place) + vec2(0, 1.1 + F32(min(market.houses, 12)) * 0.06))
}

// A smaller market gives way to a larger one, and a label waits until it has been measured.
fn boxes_with_room(
  markets: Markets,
  lens: Viewport,
  measurements: Measurements,
) -> Map<Text, Rect> {
  var names = List<Text>(), boxes = List<Rect>()
  for market in markets.listed() {
    (width, height) = measurements.sizes.get(market.name) else continue
    (x, y) = anchor_of(market, lens)
    names.push(market.name)
    boxes.push(Rect {
      x: x - width / 2.0 - margin,
      y: y - margin,
      width: width + 2.0 * margin,
      height: height + 2.0 * margin,
    })
  }

  var shown = Map<Text, Rect>()
  for at, has_room in crowding.find_room(boxes, measurements.buttons) {
    if has_room { shown[names[at]] = boxes[at] }
  }

  shown
}

// Labels let the pointer through to the canvas, so that a drag or a stroke can begin on one.
pub fn market_at(point: Vec2, markets: Markets, lens: Viewport) -> read Market? {
  (x, y) = lens.pixel_of(point)
  shown = boxes_with_room(markets, lens, @measured)
  markets.all.first_where(market => {
    shown.get(market.name) is some(box)
      and box.x <= x <= box.x + box.width
      and box.y <= y <= box.y + box.height
  })
}

// A label that has no room is hidden but still laid out, so that it can be measured.
pub view Labels(markets: Markets, lens: Viewport) {
  live shown = boxes_with_room(markets, lens, @measured)

  <div class="labels" class.distant={lens.pixels_per_unit() < 13.0} aria-hidden="true">
    for market in markets.all key market.name {
      if not market.is_listed() { continue }
      (x, y) = anchor_of(market, lens)
      <span
        class="rank-{market.rank().name}"
        class.crowded={not @shown.has(market.name)}
        style.left="{x}px"
        style.top="{y}px"
      >
        {market.name}
      </span>
    }
  </div>
}
