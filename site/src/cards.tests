import test_tabs { BrowserTab, css, wait }
import ./rules/accounts
import ./rules/grid
import ./rules/names
import ./testing/panel { chart, open_market, open_name, rows, title }
import ./testing/plains { first_valley, market_named, village_name, week_13 }
import ./testing/saves { as_saved_before_the_books, plain_in, text_of }
import ./testing/tabs { open_page }
import ./testing/viewer { clock, press_each, skip, use_keys }

with test_tabs

test "Harbury's card says how it began, and who keeps it" {
  set_time_limit(120s)
  world = week_13()
  tab = open_page(:no_gpu, save: text_of(world))
  open_market(tab, "Harbury")
  expect title(tab) == ["Harbury"]
  expect tab.texts(css(".beginning")) == [
    "It began on Sunday of week 2, when Simkin Wren sold to {village_name(world, 22, 2)}. It has since moved.",
  ]
  expect market_named(world, "Harbury").beginning?.place == grid.nearest(19, 6)
  expect tab.is_visible("137 sales last week") and rows(tab, "By weekday") == ["Thu 79", "Sun 58"]
  expect rows(tab, "By village") == [
    "{village_name(world, 22, 2)} 47",
    "{village_name(world, 15, 4)} 44",
    "{village_name(world, 20, 9)} 24",
    "{village_name(world, 13, 12)} 22",
  ]
  expect rows(tab, "By peddler")
    == ["Avice Lamb 37", "Col Moss 30", "Piers Frost 29", "Sibyl Gosling 26", "Simkin Wren 15"]
  expect chart(tab).join(" ") == "2:24 3:73 4:74 5:75 6:93 7:94 8:107 9:114 10:113 11:121 12:137"
}

test "Sutby's card is opened, followed up and closed with keys alone" {
  set_time_limit(120s)
  world = week_13()
  tab = open_page(:no_gpu, save: text_of(world))
  row = css("#row-Sutby")
  tab.focus("New plain")
  for _ in 0..15 { tab.press("tab") }
  expect tab.is_focused(row)
  tab.press("enter")
  expect title(tab) == ["Sutby"] and tab.is_focused(css("#chosen"))
  expect tab.texts(css(".beginning"))
    == ["It began on Tuesday of week 6, when Agnes Cooper sold to {village_name(world, 34, 28)}."]
  tab.press_in(css("summary"), "enter")
  expect tab.count(css("details[open]")) == 1
  expect chart(tab).join(" ") == "6:35 7:48 8:36 9:17 10:24 11:24 12:24"
  tab.press("escape")
  expect title(tab) == [] and tab.is_focused(row)
  press_each(tab, "enter tab enter")
  expect title(tab) == [] and tab.is_focused(row)
  press_each(tab, "enter tab tab enter")
  expect title(tab) == ["Agnes Cooper, peddler"] and tab.is_focused(css("#chosen"))
  tab.press("escape")
  expect title(tab) == [] and tab.is_focused(css("canvas"))
}

test "Harbury's card keeps up with the clock, and has the same figures after a reload" {
  set_time_limit(480s)
  tab = open_page(:gpu_not_drawing, save: text_of(week_13()))
  open_market(tab, "Harbury")
  tab.click("Play")
  while tab.texts(css("[aria-current=date]")) != ["Thu"] { wait(500ms) }
  while tab.texts(css("[aria-current=date]")) == ["Thu"] {
    expect tab.is_visible("148 sales last week")
    expect rows(tab, "By weekday") == ["Wed 11", "Thu 79", "Sun 58"]
    wait(500ms)
  }

  tab.click("Pause")
  expect tab.is_visible("128 sales last week")
  expect rows(tab, "By weekday") == ["Wed 11", "Thu 59", "Sun 58"]
  expect rows(tab, "By peddler")[0] == "Piers Frost 34"
  expect chart(tab).last() == "12:137"
  card = tab.texts(css("#chosen"))
  tab.reload()
  open_market(tab, "Harbury")
  expect chart(tab).last() == "12:137" and tab.texts(css("#chosen")) == card
}

fn open_at_week_9() -> BrowserTab {
  open_page(:no_gpu, save: text_of(first_valley(after_days: 56)))
}

test "a card closes for another plain, and for good when its market leaves the list" {
  set_time_limit(240s)
  tab = open_at_week_9()
  open_market(tab, "Harbury")
  tab.click("New plain")
  expect title(tab) == []
  tab.click("Undo")
  expect title(tab) == []

  // Elmhurst's only fair lapses in week 9, and it has another by week 13.
  open_market(tab, "Elmhurst")
  expect title(tab) == ["Elmhurst"]
  skip(tab, 1)
  expect title(tab) == [] and tab.texts(css(".markets b")).has("Elmhurst")
}

test "Undo leaves a card open for the same market, but not for an earlier one of its name" {
  set_time_limit(240s)
  tab = open_at_week_9()
  use_keys(tab, "River", "enter")
  skip(tab, 2)

  // Goldhurst has been deserted by now, and another has begun.
  name = each("Harbury", "Goldhurst")
  open_market(tab, name)
  tab.click("Undo")
  expect clock(tab) == "Week 9, 05:00" and tab.texts(css(".markets b")).has(name)
  expect title(tab).has(name) == (name == "Harbury")
}

test "a chart's columns are as tall as their sales, and it has the latest 52 weeks" {
  set_time_limit(240s)
  var world = first_valley()
  for week in 1..=60 {
    if week is 8 | 9 | 60 { world.note_painting() }
    world.pass_days(7)
  }

  world.note_painting()
  tab = open_page(:no_gpu, save: text_of(world))
  open_market(tab, "Harbury")
  tab.click("The figures")
  cells = tab.texts(css("details td"))
  expect cells.size == 3 * 52 and (cells[0], cells[153]) == ("9", "60")
  expect (cells[2], cells[155]) == ("yes", "yes") and cells.count(cell => cell == "yes") == 2
  sales = market_named(world, "Harbury").past_weeks.map(count => F64(count))
  heights = tab.bounding_boxes(css(".chart .column")).map(box => box.height)
  expect heights[51] > 20.0
  for at, height in heights {
    expect (height - heights[51] * sales[at] / sales[51]).abs() < 2.0
  }
}

test "at 1280 by 800, every market's card shows the whole of its chart with no scrolling" {
  set_time_limit(240s)
  world = week_13()
  tab = open_page(:no_gpu, save: text_of(world), size: (1280, 800))
  if each(false, true) { tab.click("Rounds") }
  for market in world.markets.listed().reversed() {
    open_market(tab, market.name)
    card = tab.bounding_box(css("#chosen"))
    expect card.y >= 0.0 and card.y + card.height <= 800.0
    for part in tab.bounding_boxes(css(".chart :is(.column, b, small)")) {
      expect part.y >= card.y and part.y + part.height <= card.y + card.height
    }
  }

  expect title(tab) == ["Harbury"]
  expect tab.texts(css(".chart small")).join(" ") == "2 3 4 5 6 7 8 9 10 11 12"
}

fn unserved(tab: BrowserTab) -> List<Text> { tab.texts(css(".unserved button")) }

const by_market = "By market and weekday"

test "a village's card names its farmers and what they bought, and each name leads on" {
  set_time_limit(120s)
  world = week_13()
  tab = open_page(:no_gpu, save: text_of(world))
  open_market(tab, "Harbury")
  open_name(tab, village_name(world, 22, 2))
  expect title(tab) == ["{village_name(world, 22, 2)}, village"] and tab.is_focused(css("#chosen"))
  expect tab.is_visible("50 purchases last week")
  expect rows(tab, by_market) == ["Harbury Thu 25", "Harbury Sun 22", "Coldwick Tue 3"]
  farmers = world.people
    .filter(p => p.role == :farmer and p.place() == grid.nearest(22, 2))
    .map(farmer => names.of_person(farmer.id))
  expect farmers.size == 11 and tab.texts(css(".farmers button")) == farmers.sorted()
  open_name(tab, "Coldwick")
  expect title(tab) == ["Coldwick"]
  open_name(tab, village_name(world, 22, 2))
  tab.click(farmers[3])
  expect title(tab) == ["{farmers[3]}, farmer"]

  expect unserved(tab) == [village_name(world, 21, 37), village_name(world, 23, 29)].sorted()
  tab.click(village_name(world, 21, 37))
  expect title(tab) == ["{village_name(world, 21, 37)}, village"]
  expect tab.is_visible("There were no purchases last week.")
}

test "week 13 as it was saved before the books says what it never recorded, and then records it" {
  set_time_limit(240s)
  world = week_13()
  tab = open_page(:no_gpu, save: as_saved_before_the_books(world))
  open_market(tab, "Harbury")
  expect tab.count(css(".toast")) == 0 and unserved(tab) == []
  expect tab.texts(css(".beginning")) == ["How it began is not recorded."]
  expect rows(tab, "By weekday") == ["Thu 79", "Sun 58"]
  expect rows(tab, "By village") == ["not recorded 137"]
    and rows(tab, "By peddler") == ["not recorded 137"]
  expect tab.is_visible("Earlier weeks are not recorded.") and tab.count(css(".chart")) == 0
  skip(tab, 1)
  expect tab.is_visible("134 sales last week")
    and rows(tab, "By village") == [
      "{village_name(world, 22, 2)} 47",
      "{village_name(world, 15, 4)} 36",
      "{village_name(world, 20, 9)} 30",
      "{village_name(world, 13, 12)} 21",
    ]
  expect chart(tab).join(" ") == "13:126 14:135 15:143 16:134"
  expect tab.texts(css(".beginning")) == ["How it began is not recorded."]
}

test "a save from before the books that's opened in mid-week has just its later days recorded" {
  set_time_limit(240s)
  var world = week_13()
  world.pass_days(3)
  while world.minute < 12 * 60 { world.tick() }
  var opened = plain_in(as_saved_before_the_books(world))
  opened.pass_days(1)
  tab = open_page(:no_gpu, save: text_of(opened))
  open_market(tab, "Harbury")
  expect rows(tab, "By weekday") == ["Wed 11", "Thu 59", "Sun 58"]
  expect rows(tab, "By village").last() == "not recorded 69"
  open_name(tab, village_name(world, 22, 2))
  expect tab.texts(css(".unrecorded")) == ["Fri, Sat, Sun, Mon, Tue, Wed: not recorded."]

  // It isn't known that a village was there at Thursday's dawn.
  opened.pass_days(6)
  world.pass_days(7)
  expect accounts.unserved(opened) == [] and accounts.unserved(world) != []
  opened.pass_days(1)
  world.pass_days(1)
  expect accounts.unserved(opened) == accounts.unserved(world)
  expect market_named(opened, "Harbury").past_weeks == [126]
}
