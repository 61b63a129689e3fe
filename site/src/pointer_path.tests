import ./testing/plains { everything }

// A drag starts by a corner, so that it's often off the plain, and moves up to 8 units each way.
test "paint follows the pointer, on and off the plain" (is_top_left: Bool, moves: List<(i8, i8)>) {
  var pointer = if is_top_left { Vec2.zero() } else { geometry.sheet }
  var path = PointerPath(pointer)
  for (across, down) in moves {
    from = replace(edit pointer, pointer + vec2(F32(across), F32(down)) / 16)
    painted = path.move_to(pointer, everything).map(geometry.center)
    expect painted.all(point => brush.segment(point, from, pointer, 2.5) < 0)
    for tenth in 0..=10 {
      passed = from.mix(pointer, F32(tenth) / 10)
      if is_well_inside(passed) { expect painted.any(point => (point - passed).length() < 2.5) }
    }
  }
}

fn is_well_inside(point: Vec2) -> Bool {
  1.2 < point.x < geometry.sheet.x - 1.2 and 1.2 < point.y < geometry.sheet.y - 1.2
}

test "one sweep across the sheet leaves no way round" (top: u8, bottom: u8) {
  var path = PointerPath(vec2(5 + F32(top) / 6.5, -3))
  cells = path.move_to(vec2(5 + F32(bottom) / 6.5, geometry.sheet.y + 3), everything)
  expect cells.first().map(grid.row_of) == 0 and cells.last().map(grid.row_of) == grid.rows - 1
  for at in 1..cells.size { expect grid.distance(cells[at - 1], cells[at]) == 1 }
}

test "a long, quick stroke doesn't bow" {
  (from, to) = (vec2(8.1, 13.6), vec2(1, 21.3))
  var path = PointerPath(from)
  expect path.move_to(to, everything)
    .all(cell => brush.segment(geometry.center(cell), from, to, 1) < 0)
}

// The view is well inside the plain, and the pointer wanders up to 16 units from its middle.
test "paint keeps to what's in view, and goes right to its edge" (zoom: u8, stops: List<(i8, i8)>) {
  (middle, half) = (geometry.sheet / 2, vec2(15, 9) / (1 + F32(zoom) / 100))
  var path = PointerPath(middle), pointer = copy middle
  for (across, down) in stops {
    from = replace(edit pointer, middle + vec2(F32(across), F32(down)) / 8)
    cells = path.move_to(pointer, Camera2d { top_left: middle - half, size: half * 2 })
    expect cells.all(cell => brush.block(geometry.center(cell), middle, half) < 1.2)
    for at in 1..cells.size { expect grid.distance(cells[at - 1], cells[at]) == 1 }

    seen = List
      .filled_by(401, k => from.mix(pointer, F32(k) / 400))
      .filter(point => brush.block(point, middle, half) < -0.001)
    if seen.is_empty() { continue }
    expect (geometry.center(cells[0]) - seen[0]).length() < 0.85
    expect (geometry.center(cells[cells.size - 1]) - seen[seen.size - 1]).length() < 0.85
  }
}

test "a move that's all out of view paints nothing, even past a corner" {
  shown = Camera2d { top_left: vec2(10, 10), size: vec2(10, 10) }
  var path = PointerPath(vec2(21, 12))
  for point in [vec2(21, 18), vec2(25, 16), vec2(16, 25), vec2(16, 25)] {
    expect path.move_to(point, shown) == []
  }
}
