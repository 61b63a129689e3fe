import ../rules/grid
import ../rules/land { Land }

test "a sale tosses its price in eggs to the seller, and one length of cloth to the buyer" {
  var crowd = Crowd()
  crowd.figures[1] = Figure { at: vec2(10, 5) }
  crowd.figures[2] = Figure { at: vec2(20, 5) }
  sale = Sale { buyer: 1, seller: 2, place: 0, price: 3 }
  expect crowd.handover(sale, 0).map(item => item.kind) == [:egg, :egg, :egg, :cloth]
  expect crowd.handover(sale, 0).map(item => item.at.x) == [10, 10, 10, 20]
  expect crowd.handover(sale, 1).map(item => item.at.x) == [20, 20, 20, 10]
}

fn stalls_drawn(edit crowd: Crowd, world: World) -> Int {
  crowd.update(world, F32(world.minute))
  crowd.sprites(world).count(item => item.kind == :stall)
}

test "yesterday's stall isn't put up again at dawn" {
  var world = World(Land(), 1), crowd = Crowd()
  expect world.add_peddler(grid.nearest(20, 20))
  world.pass_days(1)
  expect stalls_drawn(edit crowd, world) == 0
}
