// Where each cell is in the picture. Neighbors are about one unit apart.
import shading { Vec2, noise, random, vec2 }
import ../rules/grid { Cell }

const row_height: F32 = 0.866
const margin: F32 = 1.2

// The size of the whole sheet that the map is drawn on.
pub const sheet = vec2(F32(grid.columns) - 0.5, F32(grid.rows - 1) * row_height) + 2 * margin

const centers = List.filled_by(grid.cell_count, cell => warped(cell))

// The grid is bent a little, so that roads and rivers don't all run in the same six directions.
fn warped(cell: Cell) -> Vec2 {
  row = grid.row_of(cell)
  exact = vec2(F32(grid.column_of(cell)) + F32(row % 2) / 2, F32(row) * row_height) + margin
  exact + (vec2(noise(exact * 0.3), noise(exact * 0.3 + 40)) - 0.5) * 0.9
}

pub fn center(cell: Cell) -> Vec2 { centers[cell] }

// Returns none if the point is off the plain.
pub fn cell_under(point: Vec2) -> Cell? {
  (column, row) = (point.x - margin, (point.y - margin) / row_height)
  guess = grid.nearest(column.round().to_int_clamped(), row.round().to_int_clamped())
  cell = try grid.within(guess, 2).min_by(cell => thousandths((center(cell) - point).length()))
  if (center(cell) - point).length() < 1 { cell } else { none }
}

// A length as a whole number, to sort by.
pub fn thousandths(length: F32) -> Int { (length * 1000).to_int_clamped() }

// An offset of up to a half each way, which depends only on the seed.
pub fn scatter(seed: Int) -> Vec2 { vec2(random(seed * 2), random(seed * 2 + 1)) - 0.5 }

// Points that spiral outward as a sunflower's seeds do, and stay nearly two units apart.
pub fn spiral(index: Int) -> Vec2 { shading.direction(F32(index) * 2.39996) * F32(index).sqrt() }

expect cell_under(vec2(-3, 5)) is none

test "each cell is found under its own center" {
  for cell in 0..grid.cell_count { expect cell_under(center(cell)) == cell }
}
