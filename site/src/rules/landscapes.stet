// The plains that a world can start on. None of them has a road or a market.
import random { Rng }
import ./grid { Cell, columns, rows }
import ./land { Land }
import ./world { World }

pub table Landscape | title: Str           | villages: Int | peddlers: Int | copses: Int {
  valley            | "River valley"       | 28            | 18            | 9
  banks             | "Two banks, no ford" | 28            | 18            | 6
  forest            | "Forest clearings"   | 27            | 17            | 36
  blank             | "Blank plain"        | 0             | 0             | 0
}

pub fn Landscape.create(self, seed: Int) -> World {
  var rng = random.new(seed), land = Land()
  for _ in 0..@copses { plant_copse(edit land, edit rng) }
  if self is :valley | :banks {
    river = dig_river(
      edit land,
      grid.nearest(18 + rng.below(14), 0),
      grid.nearest(18 + rng.below(14), rows - 1),
      edit rng,
    )
    if self == :valley {
      spring = grid.nearest(columns - 1, 14 + rng.below(10))
      tributary = dig_river(edit land, spring, river[river.size * 2 / 3], edit rng)
      lay_fords(edit land, river, 3)
      lay_fords(edit land, tributary, 1)
    }
  }

  var world = World(land, seed)
  settle(edit world, self, edit rng)
  world
}

fn plant_copse(edit land: Land, edit rng: Rng) {
  var trees: List<Cell> = [rng.below(grid.cell_count)]
  for _ in 0..30 + rng.below(70) {
    if grid.neighbor(trees[rng.below(trees.size)], rng.below(6)) is some(next) { trees.push(next) }
  }

  for cell in trees { land.cover(cell, :woods) }
}

// The river swings from side to side of a straight line, and ends early if it meets another.
fn dig_river(edit land: Land, spring: Cell, mouth: Cell, edit rng: Rng) -> List<Cell> {
  straight = grid.line(spring, mouth)
  var course: List<Cell> = [spring], swing = if rng.chance(0.5) { 1 } else { -1 }
  is_steep =
    grid.row_of(mouth) - grid.row_of(spring) > grid.column_of(spring) - grid.column_of(mouth)
  for at in 6..straight.size - 4 by 7 {
    (column, row) = (grid.column_of(straight[at]), grid.row_of(straight[at]))
    aside = swing * (1 + rng.below(3))
    bend = if is_steep {
      grid.nearest(column + aside, row)
    } else {
      grid.nearest(column, row + aside)
    }

    course.extend(grid.line(course[course.size - 1], bend)[1..])
    swing = -swing
  }

  course.extend(grid.line(course[course.size - 1], mouth)[1..])
  course.truncate(course.find_where(cell => land.ground[cell] == :river) else course.size)
  for cell in course { land.cover(cell, :river) }
  course
}

// These fords are one cell each, so they're spread along the narrows, where one cell is enough.
fn lay_fords(edit land: Land, river: [Cell], count: Int) {
  narrows = river.filter(cell => grid.neighbors(cell).count(next => land.ground[next].is_wet) == 2)
  for ford in 0..count {
    land.cover(narrows[narrows.size * (2 * ford + 1) / (2 * count)], :ford)
  }
}

// Each village takes the roomiest of several sites, which spreads them out without a pattern.
fn settle(edit world: World, landscape: Landscape, edit rng: Rng) {
  for _ in 0..landscape.villages {
    sites = List.filled_by(24, _ => dry_site(world.land, edit rng))
    if sites.max_by(site => elbow_room(world, site)) is some(site) { _ = world.found_village(site) }
  }

  for _ in 0..landscape.peddlers { _ = world.add_peddler(dry_site(world.land, edit rng)) }
}

fn elbow_room(world: World, site: Cell) -> Int {
  min(world.villages.map(village => grid.distance(village.place, site)).min() else 0, 8)
}

fn dry_site(land: Land, edit rng: Rng) -> Cell {
  loop {
    site = grid.nearest(2 + rng.below(columns - 4), 2 + rng.below(rows - 4))
    if (grid.neighbors(site) + [site]).all(cell => not land.ground[cell].is_wet) { return site }
  }
}
