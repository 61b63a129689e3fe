// These tests find things in the picture by running the same world beside the page's.
import shading { Vec2, vec2 }
import test_tabs { BrowserTab, css, wait }
import ./rules/grid { Cell }
import ./rules/land { Ground }
import ./rules/names
import ./rules/world { World }
import ./scene/crowd { Crowd }
import ./scene/geometry { center }
import ./scene/towns { Towns }
import ./testing/picture {
  color_on, draw_after, is_grass, is_water, road_of, shows, shows_closely, shows_step,
}
import ./testing/plains { first_valley, week_13 }
import ./testing/tabs { open_page }
import ./testing/viewer {
  click_on, clock, drag, look_closely, play_for, skip, start_new_plain, use_keys,
}
import ./tools { Tool }

with test_tabs

// A cell of this ground, from about halfway down the map.
fn cell_of(world: World, ground: Ground) -> Cell {
  cells = grid.within(grid.nearest(25, 20), 18).filter(cell => world.land.ground[cell] == ground)
  cells[cells.size / 2]
}

test "the river and the grass are drawn, and come back if the GPU is lost" {
  set_time_limit(240s)
  (tab, world) = (open_page(:gpu_drawing), first_valley())
  expect is_water(color_on(tab, center(cell_of(world, :river))))
  expect is_grass(color_on(tab, center(cell_of(world, :grass))))
  tab.lose_gpu(missing_for: 1s)
  wait(3s)
  expect is_water(color_on(tab, center(cell_of(world, :river))))
}

test "villages, fields, woods and fords are drawn" {
  set_time_limit(240s)
  (tab, world) = (open_page(:gpu_drawing), first_valley())
  village = center(world.villages[0].place)
  expect shows(tab, village + vec2(0.05, -0.8), 0xc9a257)
  expect [0xe6cd7f, 0xb3c47a, 0xd2b48a, 0xd7d488].any(
    crop => shows(tab, village + vec2(-1.2, 0), crop)
  )
  expect color_on(tab, center(cell_of(world, :woods))).r < 150
  expect shows(tab, center(cell_of(world, :ford)), 0xd5cfc0)
}

test "the clock follows the pace" {
  set_time_limit(960s)
  tab = open_page(:gpu_not_drawing)
  var world = first_valley()
  expect clock(tab) == "Week 1, 05:00"
  play_for(tab, edit world, 2s)
  expect clock(tab) == "Week 1, 10:00"
  skip(tab, 1)
  expect clock(tab) == "Week 5, 05:00"
  expect tab.texts(css("[aria-current=date]")) == ["Mon"]
  tab.click("Race")
  wait(2s)
  expect tab.texts(css("[aria-current=date]")) == ["Wed"]
}

test "people walk where the world has them, and peddlers put up stalls and then tents" {
  set_time_limit(240s)
  tab = open_page(:gpu_drawing)
  var world = first_valley()
  peddlers = world.people.filter(p => p.role == :peddler and world.land.ground[p.place()] == :grass)
  expect shows(tab, center(peddlers[0].place()) - vec2(0, 0.4), 0x33304a)

  draw_after(tab, () => play_for(tab, edit world, 3500ms))
  alone = world.people.filter(p => {
    p.journey.stage == :stopped
      and world.land.ground[p.place()] == :grass
      and world.people.count(other => grid.distance(other.place(), p.place()) <= 2) == 1
  })

  (farmer, peddler) = (alone[0], alone[alone.size - 1])
  var crowd = Crowd()
  crowd.update(world, F32(world.minute))
  feet = crowd.position_of(farmer.id) else panic("everyone has a figure")
  expect (feet - center(farmer.place())).length() < 0.6
  expect shows(tab, feet - vec2(0, 0.64), 0xe8c965)
  expect shows(tab, center(peddler.place()) - vec2(0, 1.25), 0xd7352f)

  draw_after(tab, () => play_for(tab, edit world, 2s))
  expect not shows(tab, center(peddler.place()) - vec2(0, 1.25), 0xd7352f)
  expect [vec2(0.4, -0.35), vec2(-0.4, -0.35)].any(
    fire => color_on(tab, center(peddler.place()) + fire).r == 255
  )
}

test "roads wear in with their weekday's color, and one day's can be picked out" {
  set_time_limit(960s)
  tab = open_page(:gpu_drawing)
  draw_after(tab, () => skip(tab, 2))
  world = first_valley(after_days: 56)
  (monday, friday) = (road_of(world, :monday), road_of(world, :friday))
  expect monday.any(lane => shows(tab, lane, 0xd7352f))
    and friday.any(lane => shows(tab, lane, 0x1c6fd1))
  draw_after(tab, () => tab.click("Friday's roads"))
  expect not monday.any(lane => shows(tab, lane, 0xd7352f))
    and friday.any(lane => shows(tab, lane, 0x1c6fd1))
}

// A scene that starts afresh lays out its houses all at once, just as a test does.
fn start_scene_afresh(tab: BrowserTab) {
  draw_after(tab, () => {
    tab.lose_gpu(missing_for: 1s)
    wait(3s)
  })
}

test "a market gets a name, a square and tiled houses" {
  set_time_limit(960s)
  tab = open_page(:gpu_drawing)
  expect tab.count(css(".labels span")) == 0
  draw_after(tab, () => skip(tab, 2))
  world = first_valley(after_days: 56)
  listed = world.markets.all.filter(market => market.rank() != :meeting_place)

  // Stanham's label would lie under the zoom buttons.
  expect tab.texts(css(".labels span"))
    == listed.map(market => market.name).filter(name => name != "Stanham")

  start_scene_afresh(tab)
  var towns = Towns()
  towns.update(world)
  quiet = listed.filter(market => world.people.all(someone => someone.place() != market.place))
  town = quiet.max_by(market => market.houses) else panic("no market has grown")
  expect shows(tab, center(town.place) + vec2(0, 0.4), 0xeadfc6)
  nearest = towns.plots[town.name].max_by(plot => geometry.thousandths(plot.y))
    else panic("it has no houses")
  expect [0xc4573a, 0xd4734a, 0xa8483a, 0x66788c].any(
    tile => shows(tab, nearest - vec2(0, 0.48), tile)
  )
}

test "a river, a ford, a village and a peddler can be painted on a blank plain" {
  set_time_limit(960s)
  tab = open_page(:gpu_drawing)
  start_new_plain(tab, "Blank plain")
  (crossing, site) = (grid.nearest(15, 20), grid.nearest(30, 10))
  draw_after(tab, () => drag(tab, "River", [:cell(crossing - 8), :cell(crossing + 8)]))
  expect is_water(color_on(tab, center(crossing)))
  click_on(tab, "Village", :cell(crossing))
  expect tab.is_visible("A village needs dry land, away from other villages.")
  click_on(tab, "Ford", :cell(crossing))
  expect shows(tab, center(crossing), 0xd5cfc0)
  click_on(tab, "Village", :cell(site))
  expect shows(tab, center(site) + vec2(0.05, -0.8), 0xc9a257)
  click_on(tab, "Clear", :cell(site))
  expect not shows(tab, center(site) + vec2(0.05, -0.8), 0xc9a257)
  click_on(tab, "Peddler", :cell(site))
  expect shows(tab, center(site) - vec2(0, 0.4), 0x33304a)
}

test "a river can be dug from the margin and out again, and none is dug along the margin" {
  set_time_limit(240s)
  tab = open_page(:gpu_drawing)
  start_new_plain(tab, "Blank plain")
  (north, middle, south) = (grid.nearest(0, 10), grid.nearest(0, 20), grid.nearest(0, 30))
  margin = vec2(2, 0)
  draw_after(tab, () => {
    drag(tab, "River", [:point(center(north) - margin), :cell(north + 4)])
    drag(tab, "River", [:cell(north + 46), :point(center(north + 49) + margin)])
    drag(tab, "River", [
      :cell(middle + 4),
      :point(center(middle) - margin),
      :point(center(south) - margin),
      :cell(south + 4),
    ])
  })

  places: List<Cell> = [north + 1, north + 48, middle + 1, south + 1, grid.nearest(4, 25)]
  expect places.map(place => is_water(color_on(tab, center(place))))
    == [true, true, true, true, false]
}

test "a village can be founded from the keyboard" {
  tab = open_page(:no_gpu)
  start_new_plain(tab, "Blank plain")
  use_keys(tab, "Village", "enter")
  expect not tab.is_visible("A village needs dry land, away from other villages.")
  tab.press("enter")
  expect tab.is_visible("A village needs dry land, away from other villages.")
}

// The cursor starts in the middle of the map. A new tool won't compile until it has a case here.
test "every tool works with keys alone" {
  set_time_limit(960s)
  tab = open_page(:gpu_drawing)
  start_new_plain(tab, "Blank plain")
  middle = grid.nearest(25, 20)
  for tool in Tool.all.reversed() {
    match tool {
      :clear => {
        draw_after(tab, () => use_keys(tab, "River", "enter"))
        expect is_water(color_on(tab, center(middle)))
        draw_after(tab, () => use_keys(tab, "Clear", "space"))
        expect is_grass(color_on(tab, center(middle)))
      }
      :woods => {
        draw_after(tab, () => use_keys(tab, "Woods", "up up up up enter down down down down"))
        expect color_on(tab, center(grid.nearest(25, 16))).r < 150
      }
      :ford => {
        draw_after(tab, () => use_keys(tab, "River", "left shift+right shift+right left"))
        draw_after(tab, () => use_keys(tab, "Ford", "enter"))
        expect shows(tab, center(middle), 0xd5cfc0)
      }
      :river => {
        draw_after(
          tab,
          () => use_keys(tab, "River", "right right shift+right shift+right right right right"),
        )
        expect [3, 6].map(east => is_water(color_on(tab, center(middle + east)))) == [true, false]
      }
      :peddler => {
        draw_after(tab, () => use_keys(tab, "Peddler", "enter"))
        expect shows(tab, center(middle + 7) - vec2(0, 0.4), 0x33304a)
      }
      :village => {
        draw_after(tab, () => use_keys(tab, "Village", "down down down down enter up up up up"))
        expect shows(tab, center(grid.nearest(32, 24)) + vec2(0.05, -0.8), 0xc9a257)
      }
      :look => {
        draw_after(tab, () => use_keys(tab, "Look", "enter"))
        expect tab.texts(css(".portrait h2")) == ["Agnes Webb, peddler"]
      }
    }
  }
}

test "a town has a church, and flies a flag in the color of each of its days" {
  set_time_limit(960s)
  tab = open_page(:gpu_drawing)
  world = week_13()
  var towns = Towns()
  draw_after(tab, () => skip(tab, 3))
  start_scene_afresh(tab)
  towns.update(world)
  town = world.markets.all.first_where(market => {
    market.rank() == :town
      and market.fair_days().size == 2
      and world.people.all(someone => grid.distance(someone.place(), market.place) > 2)
  }) else panic("no quiet town has two fairs")

  lens = look_closely(tab, center(town.place))
  tower = towns.plots[town.name][6] - vec2(0.28, 0.89)
  expect shows_closely(tab, lens, tower, 0xe2dccc)
  expect shows_closely(tab, lens, tower - vec2(0, 0.3), 0x66788c)
  colors = [0xd7352f, 0xf07c12, 0xe3b505, 0x12945a, 0x1c6fd1, 0x7440c4, 0xe0519f]
  for index, flag in [vec2(-0.19, -0.62), vec2(0.23, -0.62)] {
    expect shows_closely(tab, lens, center(town.place) + flag, colors[Int(town.fair_days()[index])])
  }
}

fn busiest_cells(world: World) -> List<Cell> {
  grid.within(grid.nearest(25, 20), 18).sorted_by(cell => -world.land.traffic(cell))[..20]
}

// Whether a ford here, in a short river from west to east, would be bridged within four weeks, with
// no market or peddler close enough to stand in front of it.
fn gets_a_bridge(take world: World, crossing: Cell) -> Bool {
  for cell in crossing - 3..=crossing + 3 { world.paint(cell, :river) }
  world.paint(crossing, :ford)
  world.pass_days(28)
  world.land.ground[crossing] == :bridge
    and world.markets.find_near(crossing, 1) is none
    and world.people.all(p => p.role == :farmer or grid.distance(p.place(), crossing) > 2)
}

test "a ford on a busy road gets a bridge" {
  set_time_limit(960s)
  tab = open_page(:gpu_drawing)
  draw_after(tab, () => skip(tab, 1))
  world = first_valley(after_days: 28)
  crossing = busiest_cells(world).first_where(cell => gets_a_bridge(world, cell))
    else panic("no road is busy enough")
  draw_after(tab, () => drag(tab, "River", [:cell(crossing - 3), :cell(crossing + 3)]))
  click_on(tab, "Ford", :cell(crossing))
  lens = look_closely(tab, center(crossing))
  planks = [center(crossing) - vec2(0.2, 0), center(crossing) + vec2(0.2, 0)]
  expect not planks.any(plank => shows_closely(tab, lens, plank, 0xc39b69))
  draw_after(tab, () => skip(tab, 1))
  expect planks.all(plank => shows_closely(tab, lens, plank, 0xc39b69))

  // It runs from bank to bank, and not along the river.
  expect shows_closely(tab, lens, center(crossing) - vec2(0, 0.6), 0xc39b69)
  expect not shows_closely(tab, lens, center(crossing) + vec2(0.6, 0), 0xc39b69)
}

// Where something is when it has been tossed this share of the way between two people.
fn in_the_air(crowd: Crowd, from: Size, to: Size, share: F32) -> Vec2 {
  start = crowd.position_of(from) else panic("everyone has a figure")
  end = crowd.position_of(to) else panic("everyone has a figure")
  start.mix(end, share) - vec2(0, 0.34 + share * (1 - share) * 2.6)
}

test "eggs and cloth fly between a buyer and a seller, and are gone when the trading is over" {
  set_time_limit(960s)
  tab = open_page(:gpu_drawing)
  var world = first_valley(after_days: 28), crowd = Crowd()
  draw_after(tab, () => {
    skip(tab, 1)
    play_for(tab, edit world, 2s)
  })

  crowd.update(world, F32(world.minute))

  flying = world.sales.filter(((made, _)) => world.minute - made is 5..=20)
  pitch = flying[0].1.place
  lens = look_closely(tab, center(pitch))

  // Goods hide each other at a busy stall, so only some of them can be seen.
  var sighted = List<(Vec2, Int)>()
  (shell, red_cloth) = (0xfffbf0, 0xc92f4a)
  for (made, sale) in flying {
    if sale.place != pitch { continue }
    share = F32(world.minute - made) / 30
    for egg in 0..sale.price {
      flown = max(share * 1.3 - F32(egg) * 0.1, 0)
      sighted.push((in_the_air(crowd, sale.buyer, sale.seller, flown), shell))
    }

    sighted.push((in_the_air(crowd, sale.seller, sale.buyer, share), red_cloth))
  }

  sighted.retain(((point, color)) => shows_closely(tab, lens, point, color))
  draw_after(tab, () => play_for(tab, edit world, 1500ms))
  sighted.retain(((point, color)) => not shows_closely(tab, lens, point, color))
  colors = sighted.map(((_, color)) => color)
  expect colors.has(shell) and colors.has(red_cloth)
}

test "the panel lists the largest market first, and the latest news first" {
  set_time_limit(240s)
  tab = open_page(:no_gpu)
  expect tab.has_text(css(".markets"), "Nobody has told these people")
  skip(tab, 1)
  world = first_valley(after_days: 28)
  largest = world.markets.all.sorted_by(market => (-market.houses, -market.weekly_sales()))[0]
  expect tab.texts(css(".markets b"))[0] == largest.name
  expect tab.texts(css(".markets small"))[0]
    == "{largest.rank().title}, {largest.houses} houses, {largest.weekly_sales()} sales a week"
  expect tab.texts(css(".markets li:first-child .day"))
    == largest.fair_days().map(day => "{day.short}")
  expect tab.texts(css(".chronicle small"))
    == world.chronicle.reversed().map(entry => "Week {entry.day / 7 + 1}")
}

test "a peddler who is clicked on gets a pin, a portrait and a drawing of their round" {
  set_time_limit(960s)
  tab = open_page(:gpu_drawing)
  var world = first_valley()
  id = world.people.size - 1
  click_on(tab, "Look", :cell(world.people[id].place()))
  expect tab.texts(css(".portrait h2")) == ["{names.of_person(id)}, peddler"]
  expect tab.is_visible("Carries 0 eggs and 24 cloth.")
  expect shows(tab, center(world.people[id].place()) - vec2(0, 1.45), 0xffd21f)
  draw_after(tab, () => skip(tab, 1))
  world.pass_days(28)
  sunday = world.people[id].journey.way_out()
  expect shows_step(tab, sunday[0], sunday[1], 0xe0519f)
  tab.click("Stop following")
  expect tab.count(css(".portrait")) == 0
}

test "the plain is dim and blue before sunrise, unless it's paused" {
  set_time_limit(240s)
  tab = open_page(:gpu_drawing)
  meadow = center(cell_of(first_valley(), :grass))
  by_day = color_on(tab, meadow)
  draw_after(tab, () => tab.click("Stroll"))
  early = color_on(tab, meadow)
  expect early.r < by_day.r - 25 and early.b > by_day.b - 25
}

test "a window is lit at night, and its light is warm at every hour" {
  set_time_limit(960s)
  (tab, site) = (open_page(:gpu_drawing), grid.nearest(25, 20))
  start_new_plain(tab, "Blank plain")
  click_on(tab, "Village", :cell(site))
  lens = look_closely(tab, center(site))
  window = center(site) + vec2(0.616, 0.25)
  expect shows_closely(tab, lens, window, 0x4d5560)
  draw_after(tab, () => tab.click("Stroll"))
  (x, y) = lens.pixel_of(window)
  before_sunrise = tab.color_at(css("canvas"), x, y)
  tab.click("Play")
  day = List.filled_by(26, _ => {
    wait(250ms)
    tab.color_at(css("canvas"), x, y)
  })

  lit = day.filter(color => color.g > 160)
  expect lit.size >= 4 and lit.size < 13
  expect lit.all(color => color.r > color.g > color.b)
  expect before_sunrise.r > 200
}

test "the shadows of clouds drift over the grass" {
  set_time_limit(240s)
  tab = open_page(:gpu_drawing)
  start_new_plain(tab, "Blank plain")
  meadows = List.filled_by(20, k => center(grid.nearest(5 + k % 5 * 10, 5 + k / 5 * 10)))
  before = meadows.map(point => color_on(tab, point).g)
  draw_after(tab, () => wait(30s))
  changes = List.filled_by(20, k => color_on(tab, meadows[k]).g - before[k])
  expect changes.any(change => change > 4) and changes.any(change => change < -4)
  expect changes.all(change => change.abs() < 16)
}

test "every tool fits on a phone" {
  set_time_limit(240s)
  tab = open_page(:no_gpu, size: (390, 800))
  expect tab.bounding_boxes(css(".tools button")).all(box => box.x + box.width <= 390.0)
}

test "a browser with no GPU is told so" {
  expect open_page(:no_gpu).is_visible("This page needs a browser with WebGPU.")
}
