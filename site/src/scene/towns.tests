import ../rules/landscapes { Landscape }

fn grown_valley() -> World {
  var world = Landscape.valley.create(1)
  world.pass_days(8 * 7)
  world
}

fn covers(item: Sprite, point: Vec2) -> Bool { item.color_at(point, 0.01, 0).a > 0 }

fn squares(towns: Towns, world: World) -> List<Sprite> {
  towns.sprites(world).filter(item => item.kind == :square)
}

test "a square doesn't hide the end of a bridge, or a river that's dug through the town" {
  var world = grown_valley(), towns = Towns()
  town = world.markets.all.max_by(market => market.houses) else panic("no market has grown")
  towns.update(world)
  square = squares(towns, world).first_where(item => covers(item, center(town.place)))
    else panic("the town has no square")
  world.paint(town.place, :river)
  expect not squares(towns, world).any(item => covers(item, center(town.place)))
  expect square.depth() < Sprite { kind: :bridge, at: square.at - vec2(0, 1) }.depth()
}
