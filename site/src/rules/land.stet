// What covers the plain, how feet have worn it, and how long it takes to cross.
import json { Json }
import ./calendar { Weekday }
import ./grid { Cell, Link, Side }

// `delay` is the minutes that this ground adds to a step, for each end of the step that's on it.
pub table Ground | delay: Int | is_wet: Bool {
  grass          | 0          | false
  fields         | 0          | false
  woods          | 10         | false
  river          | 20         | true
  ford           | 6          | true
  bridge         | 0          | true
}

pub const footprint = 100
const deepest_wear = 100 * footprint
const track_wear = 5 * footprint
pub const road_wear = 20 * footprint
const bridge_wear = 90 * footprint

pub type Wear = Int where 0 <= it <= deepest_wear
pub type StepMinutes = Int where 20 <= it <= 70

// `wear` has an entry for each weekday of each link.
pub type Land {
  pub readonly ground: List<Ground> = List.filled(grid.cell_count, Ground.grass),
  wear: List<Wear> = List.filled(grid.link_count * 7, 0),
} where ground.size == grid.cell_count and wear.size == grid.link_count * 7
  // No road ever runs into a river.
  claim every cell in 0..grid.cell_count {
    every side in 0..6 {
      if @ground[cell] == :river { has_no_road(@wear, cell, side) }
    }
  }

pub Land is Json

spec fn has_no_road(wear: [Wear], cell: Cell, side: Side) -> Bool {
  require wear.size == grid.link_count * 7

  next = grid.neighbor(cell, side) else return true
  every day in 0..7 { wear[grid.link(cell, next) * 7 + day] == 0 }
}

pub fn Land.new() -> Land { Land {} }

pub fn Land.cover(edit self, cell: Cell, ground: Ground) {
  // A river washes away the roads that ran into it.
  if ground == :river {
    for side in 0..6 {
      invariant every earlier in 0..side { has_no_road(@wear, cell, earlier) }

      next = grid.neighbor(cell, side) else continue
      link = grid.link(cell, next)
      @wear[link * 7..link * 7 + 7].fill(0)
    }
  }

  @ground[cell] = ground
}

// Nobody walks into a river, but someone who has had one painted over them can wade out.
pub fn Land.can_step(self, from: Cell, to: Cell) -> Bool {
  @ground[to] != :river or @ground[from] == :river
}

// A crowd needs open grass, where it won't spill into a river, into crops or off the map.
pub fn Land.has_room_to_trade(self, cell: Cell) -> Bool {
  @ground[cell] == :grass
    and grid.neighbors(cell).count(next => @ground[next] is :grass | :woods) == 6
}

// Worn ground is quicker, so walkers share each other's tracks, and tracks become roads.
pub fn Land.step_minutes(self, from: Cell, to: Cell) -> StepMinutes {
  wear = @total_wear(grid.link(from, to))
  pace = if wear >= road_wear { 20 } else if wear >= track_wear { 24 } else { 28 }
  pace + @ground[from].delay + @ground[to].delay
}

pub fn Land.wear_on(self, link: Link, day: Weekday) -> Wear { @wear[link * 7 + Int(day)] }

pub fn Land.total_wear(self, link: Link) -> Int { @wear[link * 7..link * 7 + 7].sum() }

// The wear on all the links that meet at a cell.
pub fn Land.traffic(self, cell: Cell) -> Int {
  grid.neighbors(cell).sum(next => @total_wear(grid.link(cell, next)))
}

// Someone may be wading, or finishing a walk that a river has been painted across.
pub fn Land.tread(edit self, from: Cell, to: Cell, day: Weekday, footprints: Size) {
  proved require grid.distance(from, to) == 1

  if @ground[from] == :river or @ground[to] == :river { return }
  edit wear = @wear[grid.link(from, to) * 7 + Int(day)]
  wear = min(wear + footprints * footprint, deepest_wear)
}

// Each night, grass grows back over a little of every road.
pub fn Land.regrow(edit self) {
  for edit wear in @wear { wear = max(wear - wear / 40 - 5, 0) }
}

// Turns the busiest fords into bridges, and returns where they are.
pub fn Land.build_bridges(edit self) -> List<Cell> {
  var built = List<Cell>()
  for cell in 0..grid.cell_count {
    if @ground[cell] == :ford and @traffic(cell) >= bridge_wear {
      @ground[cell] = :bridge
      built.push(cell)
    }
  }

  built
}
