// The cells that a stroke of paint crosses.
import shading { Vec2 }
import ./rules/grid { Cell }
import ./scene/geometry

pub type Stroke { reached: Cell? }

pub fn Stroke.new(start: Vec2) -> Stroke { Stroke { reached: geometry.cell_under(start) } }

// Returns an unbroken chain of cells, so that a quick stroke leaves no gaps.
pub fn Stroke.move_to(edit self, point: Vec2) -> List<Cell> {
  from = @reached else return []
  to = geometry.cell_under(point) else return []
  @reached = to
  grid.line(from, to)
}
