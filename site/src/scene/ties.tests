import shading
import test_tabs
import ../testing/panel { open_market, open_name }
import ../testing/picture { draw_after, shows }
import ../testing/plains { market_named, village_at, village_name, week_13 }
import ../testing/saves { text_of }
import ../testing/tabs { open_page }

fn tie(column: Int, row: Int, sales: Int) -> Tie { Tie { place: grid.nearest(column, row), sales } }

test "Harbury is tied to its four villages, even one that's gone, and they to their markets" {
  set_time_limit(120s)
  var world = week_13()
  (harbury, coldwick) = (market_named(world, "Harbury"), market_named(world, "Coldwick"))
  expect of(:village(village_at(world, 22, 2)), world)
    == [Tie { place: harbury.place, sales: 47 }, Tie { place: coldwick.place, sales: 3 }]
  expect of(:village(village_at(world, 8, 34)), world) == []
  four = [tie(22, 2, 47), tie(15, 4, 44), tie(20, 9, 24), tie(13, 12, 22)]
  expect of(Subject.of(harbury), world) == four
  widths = strands(harbury.place, four)[4..].map(strand => strand.from.width)
  expect widths[0] > widths[1] > widths[2] > widths[3] > 0
  expect world.paint(grid.nearest(22, 2), :grass) and of(Subject.of(harbury), world) == four
}

test "the map rings the chosen place, and draws its lines" with test_tabs {
  set_time_limit(480s)
  world = week_13()
  tab = open_page(:gpu_not_drawing, save: text_of(world))
  (gold, ink) = (0xffd21f, 0x3b2d24)
  square = center(market_named(world, "Harbury").place)
  sites = [(22, 2), (15, 4), (20, 9), (13, 12)].map(((x, y)) => center(grid.nearest(x, y)))
  draw_after(tab, () => open_market(tab, "Harbury"))
  expect shows(tab, square - shading.vec2(0, 1.02), gold)
  for site in sites {
    expect shows(tab, site, gold) and shows(tab, site.mix(square, 0.2), ink)
  }

  draw_after(tab, () => open_name(tab, village_name(world, 22, 2)))
  expect shows(tab, sites[0] - shading.vec2(0, 1.02), gold) and shows(tab, square, gold)
  expect not shows(tab, sites[1], gold) and not shows(tab, sites[1].mix(square, 0.2), ink)
}
