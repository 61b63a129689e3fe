// Where each market's buildings stand. The world only says how many houses there are. Each is put
// on the nearest plot that's free when it's built, and then stays there.
import shading { Vec2, random, srgb, vec2 }
import ../rules/grid
import ../rules/land { Land, road_wear }
import ../rules/markets { Market }
import ../rules/world { World }
import ./brush
import ./geometry { center, spiral }
import ./palette
import ./sprite { Sprite }

const square_radius = 1.15
const plot_spacing = 0.62
const tiles = [srgb(0xc4573a), srgb(0xd4734a), srgb(0xa8483a), srgb(0x66788c)]

// The plots of each market, by its name.
pub type Towns { pub readonly plots: Map<Text, List<Vec2>> }

pub fn Towns.new() -> Towns { Towns { plots: Map() } }

pub fn Towns.update(edit self, world: World) {
  @plots.retain((name, _) => world.markets.all.any(market => market.name == name))
  for market in world.markets.all {
    @plots.get_or_insert(market.name, []).retain(plot => can_stand(plot, market, world.land))
    @plots[market.name].truncate(min(max(market.houses, 0), @plots[market.name].size))
    for index in 0..260 {
      if @plots[market.name].size >= market.houses { break }
      plot =
        center(market.place) + spiral(index).rotate(shading.direction(F32(market.place))) * 0.22
      if can_stand(plot, market, world.land) and @is_free(plot, world.land) {
        @plots[market.name].push(plot)
      }
    }
  }
}

fn can_stand(plot: Vec2, market: Market, land: Land) -> Bool {
  cell = geometry.cell_under(plot) else return false
  if grid.neighbors(cell).size < 6 { return false }
  is_dry = grid.neighbors(cell)
    .all(next => not land.ground[next].is_wet or (center(next) - plot).length() > 1)
  land.ground[cell] == :grass and is_dry and (plot - center(market.place)).length() > square_radius
}

fn Towns.is_free(self, plot: Vec2, land: Land) -> Bool {
  cell = geometry.cell_under(plot) else return false
  is_on_road = grid.neighbors(cell).any(next => {
    land.total_wear(grid.link(cell, next)) >= road_wear
      and brush.segment(plot - vec2(0, 0.15), center(cell), center(next), 0.38) < 0
  })

  not is_on_road
    and @plots.all((_, taken) => taken.all(other => (other - plot).length() > plot_spacing))
}

pub fn Towns.sprites(self, world: World) -> List<Sprite> {
  var found = List<Sprite>()
  for market in world.markets.all {
    for index, plot in @plots[market.name] { found.push(building(market, index, plot)) }
    if not market.is_listed() { continue }
    size = square_size(market, world.land)
    if size > 0 {
      found.push(Sprite { kind: :square, at: center(market.place), size })
    }

    days = market.fair_days()
    for index, day in days {
      at = center(market.place) + vec2((F32(index) - F32(days.size) / 2) * 0.42 + 0.1, 0.1)
      found.push(Sprite { kind: :flag, at, size: 0.9, color: palette.day_color(day) })
    }
  }

  found
}

// A square grows with its town, but stops short of any water, so it has no size in a river. Its
// cobbles reach 0.7 of its size from the middle, and water reaches half a unit from its cell's.
fn square_size(market: Market, land: Land) -> F32 {
  var size = min(1 + F32(market.houses) * 0.06, 1.8)
  for cell in grid.within(market.place, 2) {
    if land.ground[cell].is_wet {
      size = min(size, ((center(cell) - center(market.place)).length() - 0.5) / 0.7)
    }
  }

  max(size, 0)
}

// The building that makes a place a town is its church, and larger halls follow as it grows.
fn building(market: Market, index: Int, at: Vec2) -> Sprite {
  if index == 6 {
    return Sprite { kind: :church, at, size: 1.4, color: tiles[3] }
  }

  seed = geometry.thousandths(at.x)
  size = if index % 8 == 7 { 1.1 } else { 0.7 + random(seed) * 0.18 }
  facing = vec2(if (index + market.name.size) % 2 == 0 { 1 } else { -1 }, 0)
  Sprite { kind: :house, at, size, facing, color: tiles[index % tiles.size] }
}
