import test_tabs { css }
import ./testing/plains { week_13 }
import ./testing/saves { text_of }
import ./testing/tabs { open_page }

test "markets with as many houses are listed by their sales, and show both" with test_tabs {
  set_time_limit(120s)
  tab = open_page(:no_gpu, save: text_of(week_13()))
  expect tab.texts(css(".markets b"))[..4] == ["Harbury", "Yarbury", "Longton", "Longstow"]
  expect tab.texts(css(".markets small"))[..4] == [
    "borough, 22 houses, 137 sales a week",
    "market town, 12 houses, 79 sales a week",
    "market town, 12 houses, 75 sales a week",
    "market town, 12 houses, 73 sales a week",
  ]
}
