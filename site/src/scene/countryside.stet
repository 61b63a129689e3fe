// Where the trees, the crossings and the villages' cottages and fields stand.
import shading { Vec2, direction, random, srgb, vec2 }
import ../rules/crossings
import ../rules/grid { Cell }
import ../rules/land { Land }
import ../rules/world { Village, World }
import ./geometry { center, scatter }
import ./sprite { Sprite }

const thatch = srgb(0xc9a257)
const crops = [srgb(0xe6cd7f), srgb(0xb3c47a), srgb(0xd2b48a), srgb(0xd7d488)]
const leaves = [srgb(0x5f9455), srgb(0x78a65c), srgb(0x4c8459), srgb(0x93b061)]
const cottages = [vec2(0.05, -0.3), vec2(-0.5, 0.3), vec2(0.48, 0.42)]
const longest_stride = 0.28

pub fn sprites(world: World) -> List<Sprite> {
  var found = world.villages.flat_map(village => homesteads(village, world.land))
  for cell, ground in world.land.ground {
    match ground {
      :woods => found.extend([tree(cell, cell), tree(cell, cell + grid.cell_count)])
      :ford => found.append(stepping_stones(world.land, cell))
      :bridge => found.push(bridge(world.land, cell))
      :grass | :fields | :river => {}
    }
  }

  found
}

fn tree(cell: Cell, seed: Int) -> Sprite {
  Sprite {
    kind: :tree,
    at: center(cell) + scatter(seed) * 0.8 + vec2(0, 0.35),
    size: 0.7 + random(seed) * 0.4,
    color: leaves[(random(seed + 7) * 4).to_int_clamped(0, 3)],
  }
}

fn homesteads(village: Village, land: Land) -> List<Sprite> {
  middle = center(village.place)
  var found =
    cottages.map(offset => Sprite { kind: :house, at: middle + offset, size: 0.85, color: thatch })
  for cell in village.fields {
    if cell == village.place or land.ground[cell] != :fields { continue }
    facing = direction(random(village.place) * 3 + F32(cell % 2) * 1.57 + random(cell) * 0.2)
    found.push(Sprite {
      kind: :field,
      at: center(cell),
      color: crops[cell * 7 / 3 % crops.size],
      facing,
    })
  }

  found
}

fn bridge(land: Land, cell: Cell) -> Sprite {
  (back, ahead) = ends_of(land, cell)
  Sprite { kind: :bridge, at: center(cell), size: 1.4, facing: (ahead - back).normalize_or_zero() }
}

fn stepping_stones(land: Land, cell: Cell) -> List<Sprite> {
  (back, ahead) = ends_of(land, cell)
  var stones = List<Sprite>()
  for offset in strides_to(back).reversed() + [Vec2.zero()] + strides_to(ahead) {
    at = center(cell) + offset + scatter(cell + stones.size) * 0.12
    stones.push(Sprite { kind: :boulder, at, size: 0.27 })
  }

  stones
}

fn strides_to(end: Vec2) -> List<Vec2> {
  count = (end.length() / longest_stride).ceil().to_int_clamped(1, 9)
  List.filled_by(count, k => end * (F32(k + 1) / F32(count)))
}

// Where a ford or a bridge leads, from its cell's center. That's straight over a narrow stream. In
// wider water, it's toward a first footing, and toward the one that's most nearly opposite.
fn ends_of(land: Land, cell: Cell) -> (Vec2, Vec2) {
  around = grid.neighbors(cell)
  banks = around.filter(next => not land.ground[next].is_wet)
  others = around.filter(next => land.ground[next] is :ford | :bridge)
  crosses_alone = crossings.has_two_banks(land.ground, [cell])
  is_narrow = if crosses_alone { banks.size == 4 } else { others.is_empty() }
  if is_narrow {
    return (crossing(land, cell) * -0.54, crossing(land, cell) * 0.54)
  }

  footings = if crosses_alone { banks } else { others + banks }
  ways = footings.map(next => (center(next) - center(cell)) * share_toward(land, next))
  back = ways[1..].min_by(way => geometry.thousandths(way.normalize_or_zero().dot(ways[0])))
  (back else -ways[0], ways[0])
}

// How far stones go toward a neighbor. Another ford's come to meet them, unless it crosses alone.
fn share_toward(land: Land, next: Cell) -> F32 {
  if not land.ground[next].is_wet { return 0.62 }
  if crossings.has_two_banks(land.ground, [next]) { 0.75 } else { 0.38 }
}

// The direction from one bank to the other, which is square to the line of the water.
fn crossing(land: Land, cell: Cell) -> Vec2 {
  water = grid.neighbors(cell).filter(next => land.ground[next].is_wet)
  upstream = water.first() else return vec2(1, 0)
  downstream = (water + [cell]).max_by(next => grid.distance(upstream, next)) else cell
  (center(downstream) - center(upstream)).normalize_or_zero().perpendicular()
}
