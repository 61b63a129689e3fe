// Reading the picture, in a tab that has a GPU. Each color is written as in CSS.
import shading { Vec2, vec2 }
import test_tabs { BrowserTab, TestColor, css, wait }
import ../rules/calendar { Weekday }
import ../rules/grid { Cell }
import ../rules/world { World }
import ../scene/geometry { center }
import ../scene/viewport { Viewport }
import ./viewer { pixel_of }

// Drawing in software is slow, so this leaves out the frames that these steps take, and draws those
// that come after.
pub fn draw_after(tab: BrowserTab, steps: fn()) {
  tab.set_gpu_drawing(false)
  steps()
  tab.set_gpu_drawing(true)
  wait(600ms)
}

pub fn color_on(tab: BrowserTab, point: Vec2) -> TestColor {
  (x, y) = pixel_of(tab, :point(point))
  tab.color_at(css("canvas"), x, y)
}

fn is_like(color: TestColor, hex: Int) -> Bool {
  gaps = [color.r - (hex >> 16), color.g - ((hex >> 8) & 255), color.b - (hex & 255)]
  gaps.all(gap => gap.abs() < 24)
}

pub fn is_water(color: TestColor) -> Bool { color.b > color.r + 30 }
pub fn is_grass(color: TestColor) -> Bool { color.g > 180 and color.g > color.b + 30 }

// Whether the color is at this point, or within a pixel of it.
pub fn shows(tab: BrowserTab, point: Vec2, hex: Int) -> Bool {
  (x, y) = pixel_of(tab, :point(point))
  nudges = [0.0, -1.0, 1.0]
  nudges.any(dx => nudges.any(dy => is_like(tab.color_at(css("canvas"), x + dx, y + dy), hex)))
}

// `lens` is what `look_closely` returned.
pub fn shows_closely(tab: BrowserTab, lens: Viewport, point: Vec2, hex: Int) -> Bool {
  (x, y) = lens.pixel_of(point)
  is_like(tab.color_at(css("canvas"), x, y), hex)
}

// Whether the color is in one of the lanes on the right of a step.
pub fn shows_step(tab: BrowserTab, from: Cell, to: Cell, hex: Int) -> Bool {
  (middle, ahead) = (center(from).mix(center(to), 0.5), center(to) - center(from))
  List.filled_by(4, k => F32(k) * 0.2 + 0.11).any(aside => {
    (x, y) = pixel_of(tab, :point(middle + vec2(-ahead.y, ahead.x).normalize_or_zero() * aside))
    is_like(tab.color_at(css("canvas"), x, y), hex)
  })
}

// Points across all the lanes of the stretch of open road that this day has worn deepest.
pub fn road_of(world: World, day: Weekday) -> List<Vec2> {
  land = world.land
  open = grid.within(grid.nearest(25, 20), 40).filter(cell => {
    land.has_room_to_trade(cell)
      and world.markets.find_near(cell, 1) is none
      and grid.within(cell, 1).all(near => land.ground[near] == :grass)
  })

  cell = open.max_by(cell => land.wear_on(cell * 3, day)) else panic("there is no such road")
  middle = center(cell).mix(center(cell + 1), 0.5)
  List.filled_by(7, k => middle + vec2(0, F32(k - 3) * 0.12))
}
