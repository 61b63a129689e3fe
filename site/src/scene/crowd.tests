import ../rules/grid
import ../rules/land { Land }

test "a sale tosses its price in eggs to the seller, and one length of cloth to the buyer" {
  var crowd = Crowd()
  crowd.figures[1] = Figure { at: vec2(10, 5) }
  crowd.figures[2] = Figure { at: vec2(20, 5) }
  sale = Sale { buyer: 1, seller: 2, place: 0, price: 3 }
  expect crowd.handover(sale, 0).map(item => item.kind) == [:egg, :egg, :egg, :cloth]
  expect crowd.handover(sale, 0).map(item => item.at.x) == [10, 10, 10, 20]
  expect crowd.handover(sale, 1).map(item => item.at.x) == [20, 20, 20, 10]
}

fn stalls_drawn(edit crowd: Crowd, world: World) -> Int {
  crowd.update(world, F32(world.minute))
  crowd.sprites(world).count(item => item.kind == :stall)
}

test "yesterday's stall isn't put up again at dawn" {
  var world = World(Land(), 1), crowd = Crowd()
  expect world.add_peddler(grid.nearest(20, 20))
  world.pass_days(1)
  expect stalls_drawn(edit crowd, world) == 0
}

test "stalls are drawn for just the peddlers who have stopped today, at any frame rate" (
  seed: u8,
  ticks_between_frames: List<u8>,
) {
  var world = World(Land(), Int(seed)), crowd = Crowd(), stopped_at: Int? = none
  expect world.add_peddler(grid.nearest(20, 20))
  for ticks in ticks_between_frames {
    for _ in 0..ticks % 64 {
      world.tick()
      if world.minute == calendar.dawn {
        stopped_at = none
      } else if stopped_at is none and world.people[0].journey.stage == :stopped {
        stopped_at = world.minute
      }
    }

    stalls = stalls_drawn(edit crowd, world)
    match stopped_at {
      none => expect stalls == 0
      some(minute) => if minute + hour <= world.minute <= closing_time { expect stalls == 1 }
    }
  }
}
