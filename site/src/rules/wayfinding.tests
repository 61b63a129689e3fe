import ./land { Ground }
import ./route { Route }

const middle = grid.nearest(20, 20)

fn patchy_land(seed: u16) -> Land {
  var land = Land(), rng = random.new(seed)
  for cell in 0..grid.cell_count {
    if rng.chance(0.5) { land.cover(cell, Ground.all[rng.below(Ground.all.size)]) }
  }

  land
}

// A slow and obvious search, which tries every step until none of them helps.
fn slow_minutes(land: Land, limit: Int) -> List<Int?> {
  var minutes: List<Int?> = List.filled(grid.cell_count, none), has_changed = true
  minutes[middle] = 0
  while replace(edit has_changed, false) {
    for here in 0..grid.cell_count {
      spent = minutes[here] else continue
      for next in grid.neighbors(here) {
        total = spent + land.step_minutes(here, next)
        if land.can_step(here, next) and total < (minutes[next] else (limit + 1)) {
          minutes[next] = total
          has_changed = true
        }
      }
    }
  }

  minutes
}

test "the search agrees with a slow one, and its ways can be walked in that time" {
  land = patchy_land(each(1, 2, 3, 4))
  reach = Reach(land, middle, 240)
  for cell, minutes in slow_minutes(land, 240) {
    expect reach.minutes_to(cell) == minutes
    if minutes is none { continue }
    route = Route.along(land, middle, reach.way_to(cell), 240)
    expect route.end() == cell and route.minutes() == minutes
  }
}

test "the far bank is out of reach until there is a ford" {
  var land = Land()
  for row in 0..grid.rows { land.cover(grid.nearest(22, row), :river) }
  (far_bank, ford) = (grid.nearest(24, 20), grid.nearest(22, 18))
  expect Reach(land, middle, 300).way_to(far_bank).is_empty()
  land.cover(ford, :ford)
  expect Reach(land, middle, 300).way_to(far_bank).has(ford)
}

test "a ramble can be walked from end to end" {
  seed: u16 = each(1, 2, 3, 4, 5, 6)
  var rng = random.new(seed)
  land = patchy_land(seed)
  way = ramble(land, middle, 12, edit rng)
  expect way.size > 3
  expect Route.along(land, middle, way, 1000).cells[1..] == way
}

test "a rambler can get out of any corner" {
  corner: Cell = each(0, grid.columns - 1, grid.cell_count - grid.columns, grid.cell_count - 1)
  var rng = random.new(1)
  expect List.filled_by(5, _ => ramble(Land(), corner, 16, edit rng)).any(way => way.size > 5)
}
