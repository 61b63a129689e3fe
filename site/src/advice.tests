import test_tabs { css }
import ./rules/grid
import ./rules/land { Land }
import ./testing/tabs { open_page }
import ./testing/viewer { start_new_plain, use_keys }

fn plain_with(villages: Int, peddlers: Int) -> World {
  var world = World(Land(), 1)
  for k in 0..villages {
    expect world.found_village(grid.nearest(15 + k % 3 * 5, 15 + k / 3 * 6))
  }

  for _ in 0..peddlers { expect world.add_peddler(grid.nearest(20, 18)) }
  world
}

test "six villages and four peddlers are suggested to a plain that's short of either" {
  expect for_plain(plain_with(6, 4)).is_empty()
  expect for_plain(plain_with(5, 9)) == [suggestion] and for_plain(plain_with(9, 3)) == [suggestion]
  expect for_plain(plain_with(0, 4)) == ["This plain needs villages.", suggestion]
}

test "a fair ends the suggestion, but what goes missing afterward is still asked for" {
  var world = plain_with(5, 4)
  while world.chronicle.is_empty() {
    expect for_plain(world) == [suggestion] and world.day < 365
    world.pass_days(1)
  }

  expect for_plain(world).is_empty()
  for village in copy world.villages { world.paint(village.place, :grass) }
  expect for_plain(world) == ["This plain needs villages."]
}

test "the panel asks a blank plain for villages and peddlers, and then for peddlers"
    with test_tabs {
  expect open_page(:no_gpu, browser: "other").count(css(".advice")) == 0
  tab = open_page(:no_gpu)
  start_new_plain(tab, "Blank plain")
  expect tab.texts(css(".advice")) == ["This plain needs villages and peddlers.", suggestion]
  use_keys(tab, "Village", "enter")
  expect tab.texts(css(".advice")) == ["This plain needs peddlers.", suggestion]
  use_keys(tab, "Peddler", "enter")
  expect tab.texts(css(".advice")) == [suggestion]
}
