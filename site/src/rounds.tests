import shading { vec2 }
import test_tabs { BrowserTab, css }
import ./rules/grid
import ./rules/names
import ./rules/walks { Selection }
import ./rules/world { World }
import ./scene/geometry { center }
import ./testing/panel { open_market, open_name }
import ./testing/picture { draw_after, shows, shows_step }
import ./testing/plains { village_name, week_13 }
import ./testing/saves { as_saved_before_the_books, text_of }
import ./testing/tabs { open_page }
import ./testing/viewer { is_pressed, skip }

with test_tabs

const colors = [0xd7352f, 0xf07c12, 0xe3b505, 0x12945a, 0x1c6fd1, 0x7440c4, 0xe0519f]

fn caption(tab: BrowserTab) -> Text { tab.texts(css(".rounds")).join("") }

test "Rounds has every peddler's walks, or one weekday's, or those of a market's peddlers" {
  set_time_limit(120s)
  world = week_13()
  tab = open_page(:no_gpu, save: text_of(world))
  tab.click("Rounds")
  expect caption(tab) == "Last week's rounds. 126 walks by 18 peddlers."
  tab.click("Monday's roads")
  expect caption(tab) == "Last Monday's rounds. 18 walks by 18 peddlers."
  open_market(tab, "Harbury")
  expect caption(tab) == "Last Monday's rounds of those who sold at Harbury. 5 walks by 5 peddlers."
  tab.click("Monday's roads")
  expect caption(tab) == "Last week's rounds of those who sold at Harbury. 35 walks by 5 peddlers."
  open_name(tab, village_name(world, 22, 2))
  expect caption(tab) == "Last week's rounds. 126 walks by 18 peddlers."
  tab.click("Rounds")
  expect caption(tab) == "" and not is_pressed(tab, "Rounds")
}

test "a save from before the books has no walks, until some are taken" {
  set_time_limit(120s)
  var world = week_13()
  tab = open_page(:no_gpu, save: as_saved_before_the_books(world))
  tab.click("Rounds")
  expect caption(tab) == "Last week's rounds. No walks to draw. 7 days are not recorded."
  skip(tab, 1)

  // One peddler spent a day of week 16 in the cell where they woke up.
  world.pass_days(28)
  expect world.people[308..].sum(peddler => peddler.outings.count(it => it.from == it.to)) == 1
  expect caption(tab) == "Last week's rounds. 125 walks by 18 peddlers."
}

// Whether most of a walk's steps can be seen. Arrows and other threads cross the rest.
fn shows_walk(tab: BrowserTab, walk: Walk) -> Bool {
  steps = List.filled_by(walk.cells.size - 1, k => (walk.cells[k], walk.cells[k + 1]))
  2 * steps.count(((from, to)) => shows_step(tab, from, to, colors[Int(walk.day)])) > steps.size
}

fn walks_of(world: World, name: Str) -> List<Walk> {
  world.walks.select(Selection {}, world.day).filter(walk => names.of_person(walk.peddler) == name)
}

test "Rounds dims the roads, and draws just the walks that it should, each in its day's color" {
  set_time_limit(2400s)
  world = week_13()
  tab = open_page(:gpu_drawing, save: text_of(world), size: (1280, 800))
  (rose, agnes) = (walks_of(world, "Rose Fox"), walks_of(world, "Agnes Cooper"))
  monday = rose[6]
  expect monday.day == :monday
  bridge = monday.cells.find(grid.nearest(21, 18)) else panic("she didn't cross the bridge")
  (from, to) = (monday.cells[bridge - 1], monday.cells[bridge])

  // Only farmers use this road, from (6, 24) to Yarbury.
  road = center(grid.nearest(8, 24)).mix(center(grid.nearest(9, 24)), 0.5)
  lanes = List.filled_by(5, k => road + vec2(0, F32(k - 2) * 0.12))
  expect lanes.any(lane => shows(tab, lane, colors[5])) and not shows_step(tab, from, to, colors[0])

  draw_after(tab, () => tab.click("Rounds"))
  expect not lanes.any(lane => shows(tab, lane, colors[5]))
  expect shows_walk(tab, monday) and agnes.all(walk => shows_walk(tab, walk))
  draw_after(tab, () => tab.click("Monday's roads"))
  expect shows_step(tab, from, to, colors[0]) and not shows_walk(tab, agnes[0])
  draw_after(tab, () => {
    tab.click("Monday's roads")
    open_market(tab, "Harbury")
  })

  expect not shows_walk(tab, agnes[0]) and not shows_step(tab, from, to, colors[0])

  // Their rounds are drawn whole, as far as Yarbury.
  theirs = ["Avice Lamb", "Col Moss", "Piers Frost", "Sibyl Gosling", "Simkin Wren"].flat_map(
    name => walks_of(world, name)
  )
  far = theirs.max_by(walk => grid.row_of(walk.cells.last() else 0)) else panic("they took no walk")
  expect grid.row_of(far.cells.last() else 0) > 20 and shows_walk(tab, far)
}

test "Rose Fox's Monday crosses the bridge when she's followed, even after it's washed away" {
  set_time_limit(480s)
  var world = week_13()
  monday = walks_of(world, "Rose Fox")[6]
  bridge = monday.cells.find(grid.nearest(21, 18)) else panic("she didn't cross the bridge")
  expect world.paint(grid.nearest(21, 18), :river)
  tab = open_page(:gpu_not_drawing, save: text_of(world))
  draw_after(tab, () => {
    open_market(tab, "Brambourne")
    open_name(tab, "Rose Fox")
  })

  expect shows_walk(tab, monday)
  expect shows_step(tab, monday.cells[bridge - 1], monday.cells[bridge], colors[0])
}
