// The cells that a stroke of paint crosses.
import shading { Vec2 }
import ./rules/grid { Cell }
import ./scene/brush
import ./scene/geometry

// The pointer's path is looked at this many times in each cell's width.
const samples_per_unit = 4

// The pointer may be off the plain, or even off the canvas.
pub type Stroke { pointer: Vec2 }

pub fn Stroke.new(start: Vec2) -> Stroke { Stroke { pointer: start } }

// Returns an unbroken chain of cells for the part of the move that's over the plain, so that a
// quick stroke leaves no gaps, even at the edge.
pub fn Stroke.move_to(edit self, point: Vec2) -> List<Cell> {
  from = replace(edit @pointer, point)
  pieces = max(((point - from).length() * samples_per_unit).ceil().to_int_clamped(), 1)
  passed = List
    .filled_by(pieces + 1, k => from.mix(point, F32(k) / F32(pieces)))
    .filter_map(geometry.cell_under)
  first = passed.first() else return []
  chain_between(first, passed[passed.size - 1], (from, point))
}

// It's as short as can be, which keeps a river narrow enough to ford. `grid.line` is too, but bows
// away from a long path.
fn chain_between(first: Cell, last: Cell, path: (Vec2, Vec2)) -> List<Cell> {
  var chain: List<Cell> = [first], here = first
  while here != last {
    here = grid.neighbors(here).min_by(next => {
      gap = brush.stroke(geometry.center(next), path.0, path.1, 0)
      (grid.distance(next, last), geometry.thousandths(gap))
    }) else panic("every cell has a neighbor")

    chain.push(here)
  }

  chain
}
