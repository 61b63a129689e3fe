import test_tabs { BrowserTab, css, wait }
import ./rules/grid
import ./scene/geometry { center }
import ./testing/panel { follow_from_card, messages, send, title }
import ./testing/picture { color_on, draw_after, is_water, road_of, shows }
import ./testing/plains { market_named, week_13 }
import ./testing/saves { text_of }
import ./testing/tabs { open_page }
import ./testing/viewer {
  Spot, click_on, clock, drag, is_pressed, saved_plain, skip, start_new_plain, use_keys,
}

with test_tabs

// Undoes all that it can, and counts the edits.
fn undo_all(tab: BrowserTab) -> Int {
  var edits = 0
  while tab.is_enabled("Undo") {
    tab.click("Undo")
    edits += 1
  }

  edits
}

test "Undo takes the clock back, pauses and says which week it is" {
  set_time_limit(240s)
  tab = open_page(:no_gpu)
  expect tab.is_disabled("Undo")
  skip(tab, 1)
  markets = tab.texts(css(".markets li"))
  use_keys(tab, "River", "enter")
  skip(tab, 1)
  expect clock(tab) == "Week 9, 05:00" and not is_pressed(tab, "Pause")
  match each("button", "ctrl+z", "meta+z") {
    "button" => tab.click("Undo")
    keys => tab.press(keys)
  }

  expect clock(tab) == "Week 5, 05:00" and is_pressed(tab, "Pause")
  expect tab.is_visible("Went back to week 5.") and tab.is_disabled("Undo")
  expect tab.texts(css(".markets li")) == markets
}

test "Undo stops a skip, and brings back the plain from before New plain" {
  set_time_limit(240s)
  tab = open_page(:no_gpu)
  skip(tab, 1)
  chronicle = tab.texts(css(".chronicle li"))
  tab.click("New plain")
  tab.click("Skip 4 weeks")
  wait(200ms)
  expect clock(tab) == "Week 2, 05:00"
  tab.click("Undo")
  wait(1s)
  expect clock(tab) == "Week 5, 05:00" and tab.texts(css(".chronicle li")) == chronicle
}

test "with nothing to undo, its keys do nothing" {
  tab = open_page(:no_gpu)
  tab.press("ctrl+z")
  expect is_pressed(tab, "Play") and tab.count(css(".toast")) == 0
}

test "holding Ctrl+Z takes back just one stroke" {
  tab = open_page(:no_gpu)
  start_new_plain(tab, "Blank plain")
  use_keys(tab, "Peddler", "enter enter")
  tab.key_down("ctrl")
  tab.key_down("z")
  tab.key_repeat("z")
  tab.key_up("z")
  tab.key_up("ctrl")
  expect undo_all(tab) == 2
}

// The first edit is always "New plain".
test "each Enter is a stroke, unless it changes nothing" {
  (tool, keys, strokes) = each(
    ("Peddler", "enter enter", 2),
    ("Village", "enter enter", 1),
    ("River", "enter enter right enter", 2),
    ("Woods", "enter enter", 1),
    ("Ford", "enter shift+right", 0),
    ("Clear", "enter shift+right", 0),
    ("Look", "enter shift+right", 0),
    ("Peddler", "enter enter enter enter enter enter enter enter enter enter enter", 9),
  )
  tab = open_page(:no_gpu)
  start_new_plain(tab, "Blank plain")
  use_keys(tab, tool, keys)
  expect undo_all(tab) == 1 + strokes
}

test "a run of Shift with arrows is one stroke, until Shift is let go or something else is done" {
  tab = open_page(:no_gpu)
  start_new_plain(tab, "Blank plain")
  use_keys(tab, "River", "left")
  tab.key_down("shift")
  for key in ["right", "right", "down"] { tab.press(key) }
  tab.key_repeat("shift")
  tab.press("down")
  interruption = each("none", "release", "key", "focus")
  match interruption {
    "release" => {
      tab.key_up("shift")
      tab.key_down("shift")
    }
    "key" => tab.press("x")
    "focus" => {
      tab.focus("New plain")
      tab.focus(css("canvas"))
    }
    else => {}
  }

  for key in ["down", "left"] { tab.press(key) }
  tab.key_up("shift")
  expect undo_all(tab) == (if interruption == "none" { 2 } else { 3 })
}

fn followed(tab: BrowserTab) -> List<Text> { tab.texts(css(".portrait h2")) }

test "of eleven peddlers, Undo takes back ten and leaves the first" {
  set_time_limit(960s)
  tab = open_page(:gpu_not_drawing)
  start_new_plain(tab, "Blank plain")
  sites = List.filled_by(11, k => grid.nearest(3 + 4 * k, 20))
  for site in sites { click_on(tab, "Peddler", :cell(site)) }
  click_on(tab, "Look", :cell(sites[10]))
  expect followed(tab) == ["Alys Gosling, peddler"]
  expect undo_all(tab) == 10
  click_on(tab, "Look", :cell(sites[1]))
  expect followed(tab).is_empty()
  click_on(tab, "Look", :cell(sites[0]))
  expect followed(tab) == ["Agnes Webb, peddler"]
}

test "Undo stops following whoever is gone, and follows nobody else in their place" {
  set_time_limit(960s)
  (tab, site) = (open_page(:gpu_not_drawing), grid.nearest(25, 20))
  start_new_plain(tab, "Blank plain")
  click_on(tab, "Peddler", :cell(site))
  click_on(tab, "Look", :cell(site))
  click_on(tab, "River", :cell(site + 5))
  tab.click("Undo")
  expect followed(tab) == ["Agnes Webb, peddler"]
  tab.click("Undo")
  click_on(tab, "Peddler", :cell(site + 5))
  expect followed(tab).is_empty()

  // Two valleys have the same ids, for different people.
  start_new_plain(tab, "River valley")
  tab.click("New plain")
  for column in 5..45 by 2 {
    if followed(tab).is_empty() { click_on(tab, "Look", :cell(grid.nearest(column, 20))) }
  }

  expect followed(tab).size == 1
  tab.click("Undo")
  expect followed(tab).is_empty()
}

test "a river that's dragged through Yarbury is undone a month later, with the roads as they were" {
  set_time_limit(1920s)
  tab = open_page(:gpu_drawing)
  draw_after(tab, () => skip(tab, 3))
  world = week_13()
  yarbury = market_named(world, "Yarbury")
  course: List<grid.Cell> = [-10, -3, 4, 10].map(rows => yarbury.place + rows * grid.columns)
  (bank, road) = (center(course[0]), road_of(world, :saturday))
  (markets, lanes) = (tab.texts(css(".markets li")), road.map(lane => color_on(tab, lane)))
  draw_after(tab, () => drag(tab, "River", course.map(place => Spot.cell(place))))
  expect is_water(color_on(tab, bank))
  draw_after(tab, () => skip(tab, 1))
  expect tab.texts(css(".markets li")) != markets

  draw_after(tab, () => tab.click("Undo"))
  expect clock(tab) == "Week 13, 05:00" and is_pressed(tab, "Pause")
  expect tab.texts(css(".markets li")) == markets and tab.is_disabled("Undo")
  expect not is_water(color_on(tab, bank))
  for k, lane in road {
    expect shows(tab, lane, (lanes[k].r << 16) | (lanes[k].g << 8) | lanes[k].b)
  }
}

test "a cleared farmer's portrait comes back by Undo, but their village's card stays closed" {
  set_time_limit(480s)
  (tab, upwell) = (open_page(:gpu_not_drawing, save: text_of(week_13())), grid.nearest(22, 2))
  click_on(tab, "Look", :cell(upwell))
  tab.click("Agnes Moss")
  expect title(tab) == ["Agnes Moss, farmer"]
  click_on(tab, "Clear", :cell(upwell))
  expect title(tab) == []
  tab.click("Undo")
  expect title(tab) == ["Agnes Moss, farmer"]

  click_on(tab, "Look", :cell(upwell))
  expect title(tab) == ["Upwell, village"]
  click_on(tab, "Clear", :cell(upwell))
  tab.click("Undo")
  expect title(tab) == [] and tab.is_disabled("Undo")
}

test "sending, painting, calling off and New plain are undone one at a time" {
  set_time_limit(480s)
  tab = open_page(:gpu_not_drawing, save: text_of(week_13()))
  follow_from_card(tab, "Sutby", "Agnes Cooper")
  send(tab, "Dunwick")
  click_on(tab, "Peddler", :cell(grid.nearest(8, 38)))
  tab.click("Call off")
  tab.click("New plain")
  for (people, is_waiting) in [(327, false), (327, true), (326, true), (326, false)] {
    tab.click("Undo")
    world = saved_plain(tab)
    expect clock(tab) == "Week 13, 05:00" and world.people.size == people
    expect world.trips.values() == (if is_waiting { ["Dunwick"] } else { List<Text>() })
  }

  expect tab.is_disabled("Undo") and saved_plain(tab).painted_weeks == []
}

test "a refusal and the viewer's choices outlast Undo and New plain, but not a reload" {
  set_time_limit(240s)
  tab = open_page(:no_gpu, save: text_of(week_13()))
  choices = ["Rounds", "Friday's roads", "Woods"]
  for choice in choices { tab.click(choice) }
  follow_from_card(tab, "Sutby", "Agnes Cooper")
  send(tab, "Harbury unknown to them")
  skip(tab, 1)
  tab.click("Undo")
  tab.click("New plain")
  wait(20s)
  expect messages(tab)
    == ["Agnes Cooper won't go to Harbury: they don't remember being there, or hearing of it."]
  expect choices.all(choice => is_pressed(tab, choice))
  tab.reload()
  expect messages(tab) == [] and is_pressed(tab, "Look")
  expect not choices.any(choice => is_pressed(tab, choice))
}
