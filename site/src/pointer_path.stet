// The cells that the pointer crosses as it drags a tool.
import shading { Camera2d, Vec2, vec2 }
import ./rules/grid { Cell }
import ./scene/brush
import ./scene/geometry

// The pointer's path is looked at this many times in each cell's width.
const samples_per_unit = 4

// The pointer may be off the plain, or even off the canvas.
pub type PointerPath { pointer: Vec2 }

pub fn PointerPath.new(start: Vec2) -> PointerPath { PointerPath { pointer: start } }

// Returns an unbroken chain of cells for the part of the move that's over the plain and in view, so
// that a quick drag leaves no gaps, even at the edge.
pub fn PointerPath.move_to(edit self, point: Vec2, shown: Camera2d) -> List<Cell> {
  (from, to) = part_shown(replace(edit @pointer, point), point, shown) else return []
  pieces = max(((to - from).length() * samples_per_unit).ceil().to_int_clamped(), 1)
  passed = List
    .filled_by(pieces + 1, k => from.mix(to, F32(k) / F32(pieces)))
    .filter_map(geometry.cell_under)
  first = passed.first() else return []
  chain_between(first, passed[passed.size - 1], (from, to))
}

// The two ends of the part of a straight move that's in view, if any is.
fn part_shown(from: Vec2, to: Vec2, shown: Camera2d) -> (Vec2, Vec2)? {
  var start = from, end = to
  for (corner, inward) in [
    (shown.top_left, vec2(1, 0)),
    (shown.top_left, vec2(0, 1)),
    (shown.top_left + shown.size, vec2(-1, 0)),
    (shown.top_left + shown.size, vec2(0, -1)),
  ] {
    (start_depth, end_depth) = ((start - corner).dot(inward), (end - corner).dot(inward))
    if start_depth < 0 and end_depth < 0 { return none }
    if start_depth < 0 {
      start = start.mix(end, start_depth / (start_depth - end_depth))
    }

    if end_depth < 0 { end = end.mix(start, end_depth / (end_depth - start_depth)) }
  }

  (start, end)
}

// It's as short as can be, which keeps a river narrow enough to ford. `grid.line` is too, but bows
// away from a long line.
fn chain_between(first: Cell, last: Cell, line: (Vec2, Vec2)) -> List<Cell> {
  var chain: List<Cell> = [first], here = first
  while here != last {
    here = grid.neighbors(here).min_by(next => {
      gap = brush.segment(geometry.center(next), line.0, line.1, 0)
      (grid.distance(next, last), geometry.thousandths(gap))
    }) else panic("every cell has a neighbor")

    chain.push(here)
  }

  chain
}
