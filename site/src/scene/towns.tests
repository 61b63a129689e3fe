import ../rules/landscapes { Landscape }
import ./countryside

fn grown_valley() -> World {
  var world = Landscape.valley.create(1)
  world.pass_days(8 * 7)
  world
}

fn covers(item: Sprite, point: Vec2) -> Bool { item.color_at(point, 0.01, 0).a > 0 }

fn squares(towns: Towns, world: World) -> List<Sprite> {
  towns.sprites(world).filter(item => item.kind == :square)
}

test "a square doesn't hide the end of a bridge, or a river that's dug through the town" {
  var world = grown_valley(), towns = Towns()
  town = world.markets.all.max_by(market => market.houses) else panic("no market has grown")
  towns.update(world)
  square = squares(towns, world).first_where(item => covers(item, center(town.place)))
    else panic("the town has no square")
  world.paint(town.place, :river)
  expect not squares(towns, world).any(item => covers(item, center(town.place)))
  expect square.depth() < Sprite { kind: :bridge, at: square.at - vec2(0, 1) }.depth()
}

test "no square hides water or its crossing, wherever a ford is made near a market" {
  set_time_limit(120s)
  valley = grown_valley()
  var towns = Towns()
  towns.update(valley)
  expect squares(towns, valley).size > 5
  for place in valley.markets.all.flat_map(market => grid.within(market.place, 2)) {
    var world = copy valley
    world.paint(place, :river)
    world.paint(place, :ford)
    water = List.filled_by(12, k => center(place) + shading.direction(F32(k) * 0.52) * 0.4)
    stones = countryside.sprites(world).filter(item => item.kind == :boulder)
    for square in squares(towns, world) {
      expect not (water + [center(place)]).any(point => covers(square, point))
      expect stones.all(stone => stone.depth() > square.depth() or not covers(square, stone.at))
    }
  }
}
