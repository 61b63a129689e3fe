import shading { vec2 }

// A stroke starts by a corner, so that it's often off the plain, and moves up to 8 units each way.
test "paint follows the pointer, on and off the plain" (is_top_left: Bool, moves: List<(i8, i8)>) {
  var pointer = if is_top_left { Vec2.zero() } else { geometry.sheet }
  var stroke = Stroke(pointer)
  for (across, down) in moves {
    from = replace(edit pointer, pointer + vec2(F32(across), F32(down)) / 16)
    painted = stroke.move_to(pointer).map(geometry.center)
    expect painted.all(point => brush.stroke(point, from, pointer, 2.5) < 0)
    for tenth in 0..=10 {
      passed = from.mix(pointer, F32(tenth) / 10)
      if is_well_inside(passed) { expect painted.any(point => (point - passed).length() < 2.5) }
    }
  }
}

fn is_well_inside(point: Vec2) -> Bool {
  1.2 < point.x < geometry.sheet.x - 1.2 and 1.2 < point.y < geometry.sheet.y - 1.2
}

test "one sweep across the sheet leaves no way round" (top: u8, bottom: u8) {
  var stroke = Stroke(vec2(5 + F32(top) / 6.5, -3))
  cells = stroke.move_to(vec2(5 + F32(bottom) / 6.5, geometry.sheet.y + 3))
  expect cells.first().map(grid.row_of) == 0 and cells.last().map(grid.row_of) == grid.rows - 1
  for at in 1..cells.size { expect grid.distance(cells[at - 1], cells[at]) == 1 }
}

test "a long, quick stroke doesn't bow" {
  (from, to) = (vec2(8.1, 13.6), vec2(1, 21.3))
  var stroke = Stroke(from)
  expect stroke.move_to(to).all(cell => brush.stroke(geometry.center(cell), from, to, 1) < 0)
}
