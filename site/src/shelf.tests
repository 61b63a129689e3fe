import random
import test_tabs { BrowserTab, css, wait }
import ./rules/grid
import ./rules/landscapes { Landscape }
import ./rules/world { World }
import ./testing/plains { are_alike, first_valley }
import ./testing/saves { text_of, with_a_leap }
import ./testing/tabs { open_page }
import ./testing/viewer {
  click_on, clock, drag, is_pressed, play_for, saved_plain, skip, start_new_plain, use_keys,
}

with test_tabs

const unreadable = "The saved plain couldn't be read, so this is the first valley."
const unsaved = "This browser won't save the plain, so a reload will lose what's new."

fn sales_of(tab: BrowserTab, market: Str) -> Text {
  tab.texts(css(".markets li", showing: market))[0]
}

test "a first visit opens the first valley, playing, and has nothing to say" {
  tab = open_page(:no_gpu)
  expect are_alike(saved_plain(tab), first_valley())
  expect is_pressed(tab, "Play") and tab.count(css(".toast")) == 0
}

test "after a reload at week 13, the valley goes on as it would have" {
  set_time_limit(480s)
  tab = open_page(:gpu_not_drawing)
  skip(tab, 3)
  panel = tab.texts(css("aside li"))
  tab.reload()
  wait(1s)
  expect clock(tab) == "Week 13, 05:00" and is_pressed(tab, "Pause")
  expect tab.texts(css("aside li")) == panel and tab.texts(css(".markets b"))[0] == "Harbury"
  expect sales_of(tab, "Harbury").contains(" 137 sales a week")
  skip(tab, 1)
  expect sales_of(tab, "Harbury").contains(" 134 sales a week")
  expect sales_of(tab, "Yarbury").contains(" 115 sales a week")
  expect are_alike(saved_plain(tab), first_valley(after_days: 4 * 28))
}

test "a village that's cleared while its farmers are out comes back by Undo, and outlasts a reload" {
  set_time_limit(480s)
  tab = open_page(:gpu_not_drawing)
  skip(tab, 1)
  var world = first_valley(after_days: 28)
  play_for(tab, edit world, 2s)
  farmer = world.people.first_where(p => p.role == :farmer and p.journey.is_abroad())
    else panic("nobody is out")
  click_on(tab, "Clear", :cell(farmer.lodging()))
  expect saved_plain(tab).people.size == world.people.size - 11
  tab.click("Undo")
  expect are_alike(saved_plain(tab), world)

  tab.reload()
  wait(1s)
  sales_so_far = world.sales.size
  play_for(tab, edit world, 3s)
  expect world.sales.size > sales_so_far and are_alike(saved_plain(tab), world)
}

test "each kind of stroke is saved as soon as it's finished" {
  set_time_limit(240s)
  (tab, middle) = (open_page(:gpu_not_drawing), grid.nearest(25, 20))
  start_new_plain(tab, "Blank plain")
  expect saved_plain(tab).people.is_empty()
  use_keys(tab, "Peddler", "enter")
  expect saved_plain(tab).people.size == 1
  use_keys(tab, "River", "shift+right")
  expect saved_plain(tab).land.ground[middle + 1] == :river
  drag(tab, "Woods", [:cell(middle + 5), :cell(middle + 9)])
  expect saved_plain(tab).land.ground[middle + 9] == :woods
  drag(tab, "Village", [:cell(middle - 9)])
  expect saved_plain(tab).villages.size == 1
}

test "what's watched is saved within five seconds, and the pace comes back too" {
  set_time_limit(240s)
  tab = open_page(:gpu_not_drawing)
  tab.click("Stroll")
  for second in 1..=12 {
    wait(1s)
    expect saved_plain(tab).minute >= 5 * 60 + 40 * (second - 5)
  }

  tab.reload()
  expect is_pressed(tab, "Stroll")
}

test "a paused page loses nothing, even in the middle of a skip" {
  set_time_limit(240s)
  tab = open_page(:no_gpu)
  tab.click("Pause")
  tab.click("Skip 4 weeks")
  wait(200ms)
  tab.reload()
  expect clock(tab) == "Week 2, 05:00"
}

test "a save that's cut off, or has a route that leaps, gives way to the first valley" {
  set_time_limit(240s)
  world = first_valley(after_days: 10)
  text = text_of(world)
  damage = each("none", "cut", "leap")
  save = match damage {
    "cut" => "{text.first_bytes(text.size / 2)}"
    "leap" => with_a_leap(text, world)
    else => text
  }

  tab = open_page(:no_gpu, save: save)
  expect tab.is_visible(unreadable) == (damage != "none")
  expect clock(tab) == (if damage == "none" { "Week 2, 05:00" } else { "Week 1, 05:00" })
  expect are_alike(saved_plain(tab), if damage == "none" { world } else { first_valley() })
}

test "a browser that won't save is told so once, plays on, and saves when it can" {
  tab = open_page(:no_gpu)
  start_new_plain(tab, "Blank plain")
  tab.set_storage_full(true)
  use_keys(tab, "Peddler", "enter enter")
  expect tab.count(css(".toast")) == 1 and tab.is_visible(unsaved)
  wait(30s)
  use_keys(tab, "Peddler", "enter")
  skip(tab, 1)
  expect tab.count(css(".toast")) == 0 and clock(tab) == "Week 5, 05:00"
  tab.set_storage_full(false)
  wait(5s)
  expect saved_plain(tab).people.size == 3
}

// How many people and days a tab's plain has had, which tells these tests' plains apart.
fn likeness(tab: BrowserTab) -> (Int, Text) { (saved_plain(tab).people.size, clock(tab)) }

test "a later visit opens the plain that was revised last, however long another is watched" {
  idler = open_page(:no_gpu)
  start_new_plain(idler, "Blank plain")
  painter = open_page(:no_gpu)
  use_keys(painter, "Peddler", "enter")
  skip(painter, 1)
  painter.close()
  skip(idler, 2)
  use_keys(idler, "Clear", "enter")
  wait(10s)
  idler.reload()
  expect likeness(idler) == (0, "Week 9, 05:00")
  idler.close()
  expect likeness(open_page(:no_gpu)) == (1, "Week 5, 05:00")
}

type Deed = paint | watch | undo | reload | reopen

// A model of one tab's plain. `revision` numbers the last edit or Undo that was made on it.
data Sketch { peddlers: Int = 0, week: Int = 1, revision: Int = 0 }

test "whatever two tabs do, each keeps its own plain, and a new one gets the last revised" {
  set_time_limit(240s)
  var rng = random.new(each(1, 2, 3))
  first = open_page(:no_gpu)
  start_new_plain(first, "Blank plain")
  var tabs = [first, open_page(:no_gpu)], sketches = [Sketch {}, Sketch {}], kept = Sketch {}
  var earlier = [List<Sketch>(), List<Sketch>()]
  for step in 0..40 {
    (at, deed) = (rng.below(2), Deed.all[rng.below(Deed.all.size)])
    edit sketch = sketches[at]
    match deed {
      :paint => {
        use_keys(tabs[at], "Peddler", "enter")
        earlier[at].push(sketch)
        sketch = Sketch { ..sketch, peddlers: sketch.peddlers + 1, revision: step + 1 }
      }
      :watch => {
        skip(tabs[at], 1)
        sketch.week += 4
      }
      :undo => {
        sketch = Sketch { ..earlier[at].pop() else continue, revision: step + 1 }
        tabs[at].click("Undo")
      }
      :reload => {
        tabs[at].reload()
        earlier[at].clear()
      }
      :reopen => {
        tabs[at].close()
        tabs[at] = open_page(:no_gpu)
        sketch = kept
        earlier[at].clear()
      }
    }

    if sketch.revision >= kept.revision { kept = sketch }
    for k, tab in tabs {
      expect likeness(tab) == (sketches[k].peddlers, "Week {sketches[k].week}, 05:00")
    }
  }
}

test "a tab whose own save is damaged says so, and leaves the last revised plain alone" {
  tab = open_page(:no_gpu)
  start_new_plain(tab, "Blank plain")
  use_keys(tab, "Peddler", "enter")
  tab.store(:session, plain_key, "\{")
  tab.reload()
  expect tab.is_visible(unreadable) and likeness(tab) == (326, "Week 1, 05:00")
  expect likeness(open_page(:no_gpu)) == (1, "Week 1, 05:00")
}

test "a damaged save is only reported to the first visit that finds it" {
  tab = open_page(:no_gpu)
  start_new_plain(tab, "Blank plain")
  tab.store(:local, plain_key, "\{")
  expect open_page(:no_gpu).is_visible(unreadable)
  expect not open_page(:no_gpu).is_visible(unreadable)
}

// Villages as close as they can be, and peddlers for the rest, with five weeks of memories.
fn crowded_plain() -> World {
  var world = Landscape.blank.create(1)
  for cell in 0..grid.cell_count { _ = world.found_village(cell) }
  while world.people.size < 1999 { expect world.add_peddler(world.people.size) }
  world.pass_days(35)
  while world.minute < 14 * 60 { world.tick() }
  world
}

test "a plain of 2,000 people fits in a real browser's storage, and nobody changes on a reload" {
  set_time_limit(480s)
  var world = crowded_plain()
  tab = open_page(:gpu_not_drawing, save: text_of(world))
  use_keys(tab, "Peddler", "enter")
  expect world.add_peddler(grid.nearest(25, 20)) and world.people.size == 2000
  world.note_painting()
  tab.reload()
  expect tab.count(css(".toast")) == 0 and are_alike(saved_plain(tab), world)
  expect tab.stored(:local, plain_key) == tab.stored(:session, plain_key)
}
