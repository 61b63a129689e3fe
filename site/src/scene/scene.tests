import ../rules/land { Land }

const by_day = Viewing { minute: 300, dusk: 0, only_day: none, chosen: none, revision: 0 }

fn plain_with_a_road() -> World {
  var land = Land()
  land.tread(100, 101, :friday, 20)
  World(land, 1)
}

test "roads are still laid out on a fast screen, after two days of watching" {
  var scene = Scene()
  scene.update(World(Land(), 1), by_day, 2 * 24 * 3600)
  world = plain_with_a_road()
  for _ in 0..144 { scene.update(world, by_day, 1.0 / 144) }
  expect scene.strands.size > 0
}

test "the scene keeps time, however long it has been open and however fast the screen" (
  hours_open: u16,
  extra_frames: u8,
) {
  var scene = Scene()
  world = World(Land(), 1)
  scene.update(world, by_day, F32(hours_open) * 3600)
  (start, frames) = (scene.seconds, 4 + Int(extra_frames))
  for _ in 0..frames { scene.update(world, by_day, 1 / F32(frames)) }
  expect (scene.seconds - start - 1).abs() < 0.001
}
