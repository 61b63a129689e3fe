import test_tabs { css }
import ./rules/grid
import ./testing/plains { cells_of, first_valley, week_13 }
import ./testing/saves { text_of }
import ./testing/tabs { open_page }
import ./testing/viewer { clock, play_for, skip }

test "markets with as many houses are listed by their sales, and show both" with test_tabs {
  set_time_limit(120s)
  tab = open_page(:no_gpu, save: text_of(week_13()))
  expect tab.texts(css(".markets b"))[..4] == ["Harbury", "Yarbury", "Longton", "Longstow"]
  expect tab.texts(css(".markets small"))[..4] == [
    "borough, 22 houses, 137 sales a week",
    "market town, 12 houses, 79 sales a week",
    "market town, 12 houses, 75 sales a week",
    "market town, 12 houses, 73 sales a week",
  ]
}

test "README.md's example runs as shown on a first visit" with test_tabs {
  set_time_limit(240s)
  tab = open_page(:gpu_not_drawing)
  var world = first_valley()
  play_for(tab, edit world, 3s)
  expect clock(tab) == "Week 1, 12:30"
  skip(tab, 3)
  expect clock(tab) == "Week 13, 05:00" and tab.count(css(".markets li")) == 25
  expect tab.texts(css(".markets b"))[0] == "Harbury"
  expect tab.texts(css(".markets li:first-child .day")) == ["Thu", "Sun"]
  expect tab.texts(css(".markets small"))[0] == "borough, 22 houses, 137 sales a week"
}

test "week 12's chronicle ends with its fairs, a town and a bridge" with test_tabs {
  set_time_limit(120s)
  world = week_13()
  tab = open_page(:no_gpu, save: text_of(world))
  entries = tab.texts(css(".chronicle span"))[..tab.count(css(".chronicle small", text: "Week 12"))]
  expect entries[entries.size - 5..] == [
    "A busy ford gets a bridge.",
    "A Monday fair takes root at Stanby.",
    "A Monday fair takes root at Linbury.",
    "Millstow grows into a market town.",
    "A Monday fair takes root at Millstow.",
  ]
  expect cells_of(world, :bridge) == [grid.nearest(21, 18)]
  expect cells_of(world, :ford) == [grid.nearest(25, 6), grid.nearest(34, 19), grid.nearest(19, 32)]
}
