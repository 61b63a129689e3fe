// Where the trees and the villages' cottages and fields stand. Fords and bridges are in spans.stet.
import shading { Vec2, direction, random, srgb, vec2 }
import ../rules/grid { Cell }
import ../rules/land { Land }
import ../rules/world { Village, World }
import ./geometry { center, scatter }
import ./spans
import ./sprite { Sprite }

const thatch = srgb(0xc9a257)
const crops = [srgb(0xe6cd7f), srgb(0xb3c47a), srgb(0xd2b48a), srgb(0xd7d488)]
const leaves = [srgb(0x5f9455), srgb(0x78a65c), srgb(0x4c8459), srgb(0x93b061)]
const cottages = [vec2(0.05, -0.3), vec2(-0.5, 0.3), vec2(0.48, 0.42)]

pub fn sprites(world: World) -> List<Sprite> {
  var found = world.villages.flat_map(village => homesteads(village, world.land))
  for cell, ground in world.land.ground {
    match ground {
      :woods => found.extend([tree(cell, cell), tree(cell, cell + grid.cell_count)])
      :ford => found.append(spans.stepping_stones(world.land, cell))
      :bridge => found.push(spans.bridge(world.land, cell))
      :grass | :fields | :river => {}
    }
  }

  found
}

fn tree(cell: Cell, seed: Int) -> Sprite {
  Sprite {
    kind: :tree,
    at: center(cell) + scatter(seed) * 0.8 + vec2(0, 0.35),
    size: 0.7 + random(seed) * 0.4,
    color: leaves[(random(seed + 7) * 4).to_int_clamped(0, 3)],
  }
}

fn homesteads(village: Village, land: Land) -> List<Sprite> {
  middle = center(village.place)
  var found =
    cottages.map(offset => Sprite { kind: :house, at: middle + offset, size: 0.85, color: thatch })
  for cell in village.fields {
    if cell == village.place or land.ground[cell] != :fields { continue }
    facing = direction(random(village.place) * 3 + F32(cell % 2) * 1.57 + random(cell) * 0.2)
    found.push(Sprite {
      kind: :field,
      at: center(cell),
      color: crops[cell * 7 / 3 % crops.size],
      facing,
    })
  }

  found
}
