import test_tabs { css, wait }
import ./rules/grid
import ./rules/land { Land }
import ./rules/names
import ./rules/walks { Selection }
import ./testing/panel {
  chart, errand, follow, follow_from_card, messages, open_market, send, title, waiting,
}
import ./testing/plains { person_named, play_until, week_13, whereabouts }
import ./testing/saves { text_of }
import ./testing/tabs { open_page, open_phone }
import ./testing/viewer { clock, play_to, press_each, saved_plain, skip, use_keys }

with test_tabs

test "Agnes Cooper is sent to Dunwick, and walks there" {
  set_time_limit(480s)
  world = week_13()
  tab = open_page(:gpu_not_drawing, save: text_of(world))
  follow(tab, world, "Agnes Cooper")
  expect not tab.is_visible("Call off")
  send(tab, "Dunwick")
  expect waiting(tab) == "Will go to Dunwick today." and tab.is_visible("Call off")
  expect tab.is_visible("Carries 11 eggs and 24 cloth.") and saved_plain(tab).people == world.people
  tab.click("Play")
  wait(500ms)
  expect errand(tab) == "Set out for Dunwick, as you asked."
  expect waiting(tab) == "" and not tab.is_visible("Call off")
  play_to(tab, "Tue")
  tuesday = saved_plain(tab)
  walk = tuesday.walks.select(Selection { peddlers: Set.of([323]), day: :monday }, tuesday.day)[0]
  expect (walk.cells.first(), walk.cells.last()) == (grid.nearest(29, 27), grid.nearest(35, 32))
  expect waiting(tab) == "" and tuesday.trips.is_empty()
}

test "Maud Fuller is sent with keys alone, each choice is an edit to undo, and a reload keeps it" {
  set_time_limit(480s)
  world = week_13()
  tab = open_page(:gpu_not_drawing, save: text_of(world))
  tab.focus(css("#row-Longton"))
  tab.press("enter")
  tab.press_in(css("#chosen td button", text: "Maud Fuller"), "enter")
  press_each(tab, "tab enter down up enter")
  expect waiting(tab) == "Will go to Ashbury today." and tab.is_focused("Send to")
  press_each(tab, "enter c enter")
  expect waiting(tab) == "Will go to Coldham today."
    and saved_plain(tab).trips.values() == ["Coldham"]

  // Neither choosing it again nor leaving the menu is an edit, and Escape only closes the menu.
  press_each(tab, "enter c enter enter down escape ctrl+z")
  expect waiting(tab) == "Will go to Ashbury today."
  tab.press("ctrl+z")
  expect title(tab) == ["Maud Fuller, peddler"] and waiting(tab) == "" and tab.is_disabled("Undo")
  press_each(tab, "enter c enter tab enter")
  expect waiting(tab) == "" and tab.is_focused(css("#chosen"))
  press_each(tab, "tab enter c enter")
  tab.reload()
  wait(1s)
  play_to(tab, "Tue")
  expect whereabouts(saved_plain(tab), "Maud Fuller") == "Coldham"
}

test "Hob Dyer is sent while he's on the road, and goes the next day" {
  set_time_limit(480s)
  var world = week_13()
  play_until(edit world, 84, 8)
  tab = open_page(:gpu_not_drawing, save: text_of(world))
  follow_from_card(tab, "Linbury", "Hob Dyer")
  send(tab, "Wilham")
  expect errand(tab) == "Set out for Longton, known for its Mondays."
  expect waiting(tab) == "Will go to Wilham tomorrow."
  play_to(tab, "Wed")
  expect person_named(saved_plain(tab), "Hob Dyer").camps()[..2]
    == [grid.nearest(28, 9), grid.nearest(38, 4)]
}

test "Odo Dunn stays at Penham, while Agnes Cooper goes to Dunwick" {
  set_time_limit(480s)
  world = week_13()
  tab = open_page(:gpu_not_drawing, save: text_of(world))
  follow(tab, world, "Agnes Cooper")
  send(tab, "Dunwick")
  follow(tab, world, "Odo Dunn")
  expect waiting(tab) == ""
  send(tab, "Penham")
  expect waiting(tab) == "Will stay at Penham today."
  tab.click("Play")
  wait(2s)
  expect errand(tab) == "Spending the day at Penham, as you asked."
  play_to(tab, "Tue")
  expect ["Odo Dunn", "Agnes Cooper"].map(name => person_named(saved_plain(tab), name).camps()[0])
    == [grid.nearest(48, 26), grid.nearest(35, 32)]
}

test "a trip that's called off leaves history as it was, and marks no week" {
  set_time_limit(240s)
  tab = open_page(:no_gpu, save: text_of(week_13()))
  follow_from_card(tab, "Sutby", "Agnes Cooper")
  send(tab, "Dunwick")
  tab.click("Call off")
  expect waiting(tab) == "" and saved_plain(tab).trips.is_empty()
  skip(tab, 1)
  open_market(tab, "Harbury")
  weeks = chart(tab)
  expect weeks[weeks.size - 4..].join(" ") == "13:126 14:135 15:143 16:134"
  expect not weeks.any(week => week.ends_with("*")) and tab.count(css(".painted")) == 0
  tab.click("Undo")
  follow_from_card(tab, "Sutby", "Agnes Cooper")
  expect clock(tab) == "Week 13, 05:00" and waiting(tab) == "Will go to Dunwick today."
}

test "the page says why Ralf Hare won't go to Elmhurst, whether the days are played or skipped" {
  set_time_limit(480s)
  var world = week_13()
  play_until(edit world, 96, 12)
  tab = open_page(:gpu_not_drawing, save: text_of(world))
  follow_from_card(tab, "Elmhurst", "Ralf Hare")
  send(tab, "Elmhurst")
  expect waiting(tab) == "Will go to Elmhurst tomorrow." and messages(tab) == []
  if each("play", "skip") == "play" {
    play_to(tab, "Sun")
    expect errand(tab) == "Wandering, in the hope of meeting someone."
  } else {
    skip(tab, 2)
  }

  wait(20s)
  expect messages(tab) == ["Ralf Hare won't go to Elmhurst: it has left the list of markets."]
  expect waiting(tab) == ""
  tab.click("Dismiss")
  expect messages(tab) == []
}

test "every peddler whose trip can't be made is named, however many there are" {
  set_time_limit(240s)
  var world = week_13()
  peddlers = world.people.filter(p => p.role == :peddler)
  for someone in peddlers {
    farthest = world.markets.listed().max_by(market => grid.distance(market.place, someone.place()))
    expect world.send(someone.id, farthest?.name else "")
  }

  world.paint(grid.nearest(35, 32), :river)
  expect world.send(323, "Dunwick")
  tab = open_page(:no_gpu, save: text_of(world))
  skip(tab, 1)
  expect messages(tab).map(text => "{text.cut_text(" won't go to ").0}")
    == peddlers.map(someone => names.of_person(someone.id))
  expect messages(tab)[peddlers.size - 3..peddlers.size - 1] == [
    "Agnes Cooper won't go to Dunwick: no spot that they know there is within a day's walk.",
    "Hob Dyer won't go to Stanham: they don't remember being there, or hearing of it.",
  ]
}

test "a new tab opens the plain on which someone was last sent" {
  set_time_limit(240s)
  tab = open_page(:no_gpu, save: text_of(week_13()))
  open_page(:no_gpu).click("New plain")
  follow_from_card(tab, "Sutby", "Agnes Cooper")
  send(tab, "Dunwick")
  later = open_page(:no_gpu)
  follow_from_card(later, "Sutby", "Agnes Cooper")
  expect waiting(later) == "Will go to Dunwick today."
}

test "every listed market is offered, those that are known first, and a farmer gets no offer" {
  set_time_limit(240s)
  world = week_13()
  tab = open_page(:no_gpu, save: text_of(world))
  follow_from_card(tab, "Sutby", "Agnes Cooper")
  tab.click("Send to")
  known: List<Text> = ["Brambury", "Dunwick", "Sutby"]
  others = tab.texts(css(".markets b")).filter(name => not known.has(name)).sorted()
  expect tab.texts(css(".destinations button"))
    == known + others.map(name => "{name} unknown to them")
  tab.press("escape")
  send(tab, "Harbury unknown to them")
  expect waiting(tab)
    == "Is to go to Harbury today, but can't as things stand: they don't remember being there, or hearing of it."
  tab.click("Pudthorpe")
  tab.click(tab.texts(css(".farmers button"))[0])
  expect tab.has_text(css("#chosen-title"), "farmer") and not tab.is_visible("Send to")
}

test "on a blank plain, there's no market to send a peddler to" {
  set_time_limit(240s)
  tab = open_page(:gpu_not_drawing, save: text_of(World(Land(), 1)))
  use_keys(tab, "Peddler", "enter")
  use_keys(tab, "Look", "enter")
  wait(600ms)
  expect waiting(tab) == "There's no market to send them to." and not tab.is_visible("Send to")
}

test "on a phone, a peddler is sent and called off by taps" {
  set_time_limit(480s)
  (width, height) = each((390, 664), (844, 390))
  tab = open_phone(:no_gpu, week_13(), width, height).tab
  follow_from_card(tab, "Sutby", "Agnes Cooper")
  for choice in ["Yarbury unknown to them", "Dunwick"] {
    tab.tap("Send to")
    wait(250ms)
    box = tab.bounding_box(css(".destinations"))
    expect box.x >= 0.0 and box.x + box.width <= F64(width)
    expect box.y >= 0.0 and box.y + box.height <= F64(height)
    tab.tap(css(".destinations button", text: choice))
  }

  expect waiting(tab) == "Will go to Dunwick today." and not tab.overflows_horizontally(css("html"))
  tab.tap("Call off")
  expect waiting(tab) == ""
  tab.tap("Stop following")
  expect title(tab) == []
}
