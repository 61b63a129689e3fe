// The plain is a grid of hexagons, numbered in rows from the top left. Odd rows are shifted half a
// cell to the right.

pub const columns = 50
pub const rows = 40
pub const cell_count = columns * rows

pub type Cell = Int where 0 <= it < cell_count

// A cell's sides are numbered clockwise, from 0 in the east.
pub type Side = Int where 0 <= it < 6

// A link joins two neighbors. Each cell owns the links on its first three sides.
pub const link_count = cell_count * 3
pub type Link = Int where 0 <= it < link_count

pub fn column_of(cell: Cell) -> Int { cell % columns }
pub fn row_of(cell: Cell) -> Int { cell / columns }

pub fn cell_at(column: Int, row: Int) -> Cell? {
  if 0 <= column < columns and 0 <= row < rows { row * columns + column } else { none }
}

// The cell in this column and row, or the one on the edge if they're off the plain.
pub fn nearest(column: Int, row: Int) -> Cell {
  row.clamp(0, rows - 1) * columns + column.clamp(0, columns - 1)
}

// Returns none at the edge of the plain.
pub fn neighbor(cell: Cell, side: Side) -> Cell? {
  claim if result is some(next) { distance(cell, next) == 1 }

  (column, row) = (column_of(cell), row_of(cell))
  shift = row % 2
  match side {
    0 => cell_at(column + 1, row)
    1 => cell_at(column + shift, row + 1)
    2 => cell_at(column + shift - 1, row + 1)
    3 => cell_at(column - 1, row)
    4 => cell_at(column + shift - 1, row - 1)
    else => cell_at(column + shift, row - 1)
  }
}

pub fn side_toward(cell: Cell, next: Cell) -> Side {
  for side in 0..6 {
    if neighbor(cell, side) == next { return side }
  }

  panic("they aren't neighbors")
}

pub fn turned(side: Side, sixths: Int) -> Side { (side + sixths.floor_mod(6)) % 6 }

// The link between two neighbors, which is the same in both directions.
pub fn link(a: Cell, b: Cell) -> Link {
  (owner, other) = (min(a, b), max(a, b))
  southeast = columns + row_of(owner) % 2
  owner * 3 + (if other - owner == 1 { 0 } else if other - owner == southeast { 1 } else { 2 })
}

// The fewest steps from one cell to another, if nothing is in the way.
pub fn distance(a: Cell, b: Cell) -> Int {
  down = row_of(b) - row_of(a)
  across = (column_of(b) - row_of(b) / 2) - (column_of(a) - row_of(a) / 2)
  (across.abs() + down.abs() + (across + down).abs()) / 2
}

pub fn neighbors(cell: Cell) -> List<Cell> {
  claim every next in result { distance(cell, next) == 1 }

  var found = List<Cell>()
  for side in 0..6 {
    if neighbor(cell, side) is some(next) { found.push(next) }
  }

  found
}

// Every cell that's at most `radius` steps away, including the center.
pub fn within(center: Cell, radius: Int) -> List<Cell> {
  var found = List<Cell>()
  for row in row_of(center) - radius..=row_of(center) + radius {
    for column in column_of(center) - radius..=column_of(center) + radius {
      if cell_at(column, row) is some(cell) and distance(center, cell) <= radius {
        found.push(cell)
      }
    }
  }

  found
}

// An unbroken and nearly straight chain of cells, including both ends.
pub fn line(from: Cell, to: Cell) -> List<Cell> {
  var chain: List<Cell> = [from], here = from
  while here != to {
    here = neighbors(here).min_by(next => (distance(next, to), squared_gap(next, to)))
      else panic("every cell has a neighbor")
    chain.push(here)
  }

  chain
}

// The square of the distance as the crow flies, measured in half cells.
fn squared_gap(a: Cell, b: Cell) -> Int {
  across = 2 * (column_of(b) - column_of(a)) + row_of(b) % 2 - row_of(a) % 2
  down = row_of(b) - row_of(a)
  across * across + 3 * down * down
}
