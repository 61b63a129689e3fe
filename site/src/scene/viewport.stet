// The part of the map that the canvas shows.
import shading { Camera2d, Vec2, vec2 }
import extra/gestures { Motion }
import extra/zoomable/zoom { Extent, Zoom }
import ../rules/grid
import ./geometry { sheet }

pub const closest = 6.0

// `width` and `height` are the canvas's, in CSS pixels.
pub data Viewport { width: F64 = 1.0, height: F64 = 1.0, zoom: Zoom = Zoom.new() }

pub fn Viewport.follow(edit self, motion: Motion) {
  @zoom.follow(motion, @across(), @down(), closest)
}

pub fn Viewport.pixels_per_unit(self) -> F64 { @fit() * @zoom.scale }

pub fn Viewport.point_under(self, x: F64, y: F64) -> Vec2 {
  across = zoom.point_at(x, @zoom.x, @zoom.scale, @across())
  down = zoom.point_at(y, @zoom.y, @zoom.scale, @down())
  vec2(F32(across), F32(down)) * sheet
}

pub fn Viewport.pixel_of(self, point: Vec2) -> (F64, F64) {
  offset = (point - @point_under(0.0, 0.0)).to_f64() * @pixels_per_unit()
  (offset.x, offset.y)
}

pub fn Viewport.shows(self, point: Vec2) -> Bool {
  (x, y) = @pixel_of(point)
  0.0 <= x <= @width and 0.0 <= y <= @height
}

pub fn Viewport.middle(self) -> Vec2 { @point_under(@width / 2.0, @height / 2.0) }

// Brings the point as near to the middle as the map's edges allow.
pub fn Viewport.center_on(edit self, point: Vec2) {
  (x, y) = @pixel_of(point)
  @follow(Motion { x, y, dx: @width / 2.0 - x, dy: @height / 2.0 - y })
}

pub fn Viewport.camera(self) -> Camera2d {
  top_left = @point_under(0.0, 0.0)
  Camera2d { top_left, size: @point_under(@width, @height) - top_left }
}

// The pixels to a unit at which the whole sheet just fits.
fn Viewport.fit(self) -> F64 { min(@width / F64(sheet.x), @height / F64(sheet.y)) }
fn Viewport.across(self) -> Extent { Extent.new(@width, F64(sheet.x) * @fit()) }
fn Viewport.down(self) -> Extent { Extent.new(@height, F64(sheet.y) * @fit()) }

test "the map starts in the middle, and a zoom keeps the same point under the pointer" {
  var viewport = Viewport { width: 900.0, height: 600.0 }
  expect (viewport.point_under(450.0, 300.0) - sheet / 2).length() < 0.01
  point = viewport.point_under(300.0, 200.0)
  viewport.follow(Motion { x: 300.0, y: 200.0, scale: 3.0 })
  (x, y) = viewport.pixel_of(point)
  expect viewport.zoom.scale == 3.0 and (x - 300.0).abs() < 0.1 and (y - 200.0).abs() < 0.1
}

test "any cell can be brought into view, however close the zoom" (cell: grid.Cell) {
  var viewport = Viewport { width: 900.0, height: 600.0, zoom: Zoom.new(scale: closest) }
  viewport.center_on(geometry.center(cell))
  expect viewport.shows(geometry.center(cell))
  expect not viewport.shows(viewport.middle() + vec2(10, 0))
}
