import random
import ../rules/land { Ground }
import ../rules/wayfinding { Reach }
import ../rules/world { World }
import ../testing/plains { digest_of, slowly_dug }
import ./countryside

// The stones that someone could hop to from these points, with no long leap.
fn stones_reached(starts: [Vec2], stones: [Vec2]) -> List<Vec2> {
  var reached = stones.filter(stone => starts.any(start => (stone - start).length() < 0.8))
  for _ in stones {
    reached = stones.filter(stone => reached.any(near => (stone - near).length() < 0.45))
  }

  reached
}

test "the stones of a ford that's laid by a click go from one bank to the other" {
  set_time_limit(240s)
  before = World(slowly_dug(each(0..12)), 1)
  west = Reach(before.land, grid.nearest(0, 20), 100_000)
  for cell, ground in before.land.ground {
    var world = copy before
    if ground != :river or not world.lay_crossing(cell) { continue }
    dry = grid.within(cell, 2).filter(near => not world.land.ground[near].is_wet)
    west_bank = dry.filter(near => west.minutes_to(near) is not none).map(center)
    east_bank = dry.filter(near => west.minutes_to(near) is none).map(center)
    stones = countryside.sprites(world).map(stone => stone.at)
    reached = stones_reached(west_bank, stones)
    expect (cell, stones_reached(east_bank, reached).size) == (cell, stones.size)
  }
}

// Water, fords and bridges at random, which have every way that a cell's neighbors can lie.
fn marsh(seed: Int) -> Land {
  var rng = random.new(seed), land = Land()
  for cell in 0..grid.cell_count {
    if rng.below(10) < 2 + seed {
      land.cover(cell, [Ground.river, Ground.river, Ground.ford, Ground.bridge][rng.below(4)])
    }
  }

  land
}

test "stones and bridges lie where they always have, in any shape of water" {
  var places = ""
  for seed in 0..8 {
    for item in countryside.sprites(World(marsh(seed), 1)) {
      figures = [item.at.x, item.at.y, item.facing.x, item.facing.y].map(geometry.thousandths)
      places.add("{item.kind.name} {figures[0]} {figures[1]} {figures[2]} {figures[3]},")
    }
  }

  expect digest_of(places) == 807_496_390
}
