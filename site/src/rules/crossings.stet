// Whether a ford leads anywhere.
import ./grid { Cell }
import ./land { Ground }

// Whether the cell is in a run of fords and bridges whose dry neighbors form two or more separate
// stretches. It doesn't look further, so the stretches may meet elsewhere.
pub fn is_crossing(ground: [Ground], cell: Cell) -> Bool {
  ground[cell] is :ford | :bridge
    and has_two_banks(ground, patch_from(cell, next => ground[next] is :ford | :bridge))
}

// Whether these cells are river, and would make a crossing as fords. They may be the same cell.
pub fn would_cross(ground: [Ground], cell: Cell, other: Cell) -> Bool {
  ground[cell] == :river
    and ground[other] == :river
    and is_crossing(forded(ground, cell, other), cell)
}

pub fn forded(take ground: List<Ground>, cell: Cell, other: Cell) -> List<Ground> {
  ground[cell] = :ford
  ground[other] = :ford
  ground
}

pub fn has_two_banks(ground: [Ground], run: [Cell]) -> Bool {
  dry = run.flat_map(grid.neighbors).filter(next => not ground[next].is_wet)
  first = dry.first() else return false
  banks = Set.of(dry)
  patch_from(first, next => banks.has(next)).size < banks.size
}

// The cells that can be reached from `start` by way of those that belong.
fn patch_from(start: Cell, belongs: fn(Cell) -> Bool) -> List<Cell> {
  var patch: List<Cell> = [start], seen = Set.of([start]), at = 0
  while at < patch.size {
    for next in grid.neighbors(patch[at]) {
      if belongs(next) and not seen.has(next) {
        seen.add(next)
        patch.push(next)
      }
    }

    at += 1
  }

  patch
}
