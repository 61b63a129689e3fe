import shading { vec2 }
import test_tabs { css, wait }
import ./rules/accounts
import ./rules/land { Land }
import ./rules/names
import ./scene/geometry { center }
import ./testing/panel { chart, open_market, rows, title }
import ./testing/plains { market_named, village_name, week_13 }
import ./testing/saves { text_of }
import ./testing/tabs { open_page, open_phone }
import ./testing/viewer { Spot, click_on, drag, pixel_of, skip }

with test_tabs

fn crowd_of(world: World) -> Crowd {
  var crowd = Crowd()
  crowd.update(world, F32(world.minute))
  crowd
}

test "a click on a village opens it, unless it's right on someone who is outdoors" {
  var world = World(Land(), 1)
  (site, camp) = (grid.nearest(20, 20), grid.nearest(21, 20))
  expect world.found_village(site) and world.add_peddler(camp)
  crowd = crowd_of(world)
  expect subject_at(center(site) - vec2(0, 0.4), crowd, world) == :village(0)
  expect subject_at(center(camp) - vec2(0, 0.4), crowd, world) == :person(11)
  expect subject_at(center(camp) + vec2(0, 0.5), crowd, world) == :village(0)
  expect subject_at(center(camp) + vec2(1, 0), crowd, world) == :person(11)
  expect subject_at(center(site) - vec2(1, 1.3), crowd, world) is none
}

test "at noon, everyone outdoors can be clicked, and so can every village and square" {
  set_time_limit(120s)
  var world = week_13()
  while world.minute < 12 * 60 { world.tick() }
  crowd = crowd_of(world)
  for someone in world.people.filter(p => p.journey.is_abroad()) {
    feet = crowd.position_of(someone.id) else panic("everyone has a figure")
    expect subject_at(feet - vec2(0, 0.4), crowd, world) == :person(someone.id)
  }

  for record in world.register.all {
    expect subject_at(center(record.place), Crowd(), world) == :village(record.id)
  }

  for market in world.markets.all {
    opens = subject_at(center(market.place), Crowd(), world) == Subject.of(market)
    expect opens == (market.rank() != :meeting_place)
  }
}

test "a label, a square and a village open their cards, and looking changes nothing" {
  set_time_limit(480s)
  var world = week_13()
  under_label = market_named(world, "Harbury").place + 3 * grid.columns
  expect world.add_peddler(under_label)
  expect subject_at(center(under_label), crowd_of(world), world) == :person(326)
  tab = open_page(:gpu_not_drawing, save: text_of(world))
  click_on(tab, "Look", :cell(under_label))
  expect title(tab) == ["Harbury"]
  for name in tab.texts(css(".labels span")) {
    click_on(tab, "Look", :label(name))
    expect title(tab) == [name]
  }

  click_on(tab, "Look", :cell(market_named(world, "Yarbury").place))
  expect title(tab) == ["Yarbury"]
  click_on(tab, "Look", :cell(grid.nearest(8, 34)))
  expect rows(tab, "By market and weekday") == ["the wayside Sun 6"]
  click_on(tab, "Look", :cell(grid.nearest(14, 37)))
  expect title(tab) == []

  buyer = world.register.all.first_where(record => {
    accounts.purchases(world.markets, record.id)
      .any(it => it.venue.name(world.markets) == "Wilhurst")
  }) else panic("nobody bought at Wilhurst")

  click_on(tab, "Look", :cell(buyer.place))
  expect tab.has_text(css("#chosen"), "Wilhurst (not listed)")
  expect not tab.texts(css("#chosen button")).has("Wilhurst")

  // The keys' cursor is left on whatever was last opened from the panel.
  tab.click(village_name(world, 21, 37))
  tab.press("escape")
  tab.press("enter")
  wait(600ms)
  expect title(tab) == ["{village_name(world, 21, 37)}, village"]
  expect tab.is_disabled("Undo") and tab.stored(:session, "plain") == text_of(world)
}

test "a river that cuts Yarbury off shows on its card and its village's, until it's undone" {
  set_time_limit(480s)
  tab = open_page(:gpu_not_drawing, save: text_of(week_13()))
  drag(tab, "River", List.filled_by(9, k => Spot.cell(grid.nearest(11, 21 + k))))
  skip(tab, 1)
  click_on(tab, "Look", :cell(grid.nearest(6, 24)))
  expect rows(tab, "By market and weekday") == ["Thornham (not listed) Sun 15", "Haybourne Sun 12"]
  open_market(tab, "Yarbury")
  expect tab.has_text(css("#row-Yarbury"), " 8 houses")
  expect tab.is_visible("There were no sales last week.")
  weeks = chart(tab)
  expect weeks[weeks.size - 6..].join(" ") == "11:87 12:79 13:0* 14:0 15:0 16:0"
  expect weeks.count(week => week.ends_with("*")) == 1
  tab.click("Undo")
  expect chart(tab).last() == "12:79" and tab.count(css(".painted")) == 0
  click_on(tab, "Look", :cell(grid.nearest(6, 24)))
  expect rows(tab, "By market and weekday") == ["Yarbury Sat 25", "Yarbury Wed 10"]
  skip(tab, 1)
  open_market(tab, "Yarbury")
  expect chart(tab).all(week => not week.ends_with("*"))
}

test "a village that's cleared stays in the figures, and one on its site starts afresh" {
  set_time_limit(480s)
  world = week_13()
  (tab, site, name) = (
    open_page(:gpu_not_drawing, save: text_of(world)),
    grid.nearest(22, 2),
    village_name(world, 22, 2),
  )
  click_on(tab, "Look", :cell(site))
  expect title(tab) == ["{name}, village"]
  click_on(tab, "Clear", :cell(site))
  expect title(tab) == []
  click_on(tab, "Village", :cell(site))
  open_market(tab, "Harbury")
  expect tab.is_visible("137 sales last week") and rows(tab, "By village")[0] == "{name} (gone) 47"
  expect tab.has_text(css(".beginning"), "{name} (gone)")
  click_on(tab, "Look", :cell(site))
  expect title(tab) == ["{names.of_village(28)}, village"]
  expect tab.is_visible("There were no purchases last week.")
  expect tab.count(css(".unserved button")) == 2
  tab.click("Undo")
  expect title(tab) == []
  tab.click("Undo")
  click_on(tab, "Look", :cell(site))
  expect title(tab) == ["{name}, village"] and tab.is_visible("50 purchases last week")
}

test "on a phone, a tap on a label or a row shows the market and the top of its card together" {
  set_time_limit(480s)
  tab = open_phone(:gpu_not_drawing, week_13(), 390, 664).tab
  for name in ["Harbury", "Millstow"] {
    if name == "Harbury" {
      (x, y) = pixel_of(tab, :label(name))
      tab.finger_down(css("canvas"), x, y)
      tab.finger_up()
    } else {
      for _ in 0..2 { tab.tap("Zoom in") }
      tab.tap(css("#row-{name}"))
    }

    wait(600ms)
    expect title(tab) == [name] and not tab.overflows_horizontally(css("html"))
    for part in [css(".labels span", text: name), css(".beginning")] {
      box = tab.bounding_box(part)
      expect box.x >= 0.0
        and box.x + box.width <= 390.0
        and box.y >= 0.0
        and box.y + box.height <= 664.0
    }

    tab.tap("Close card")
    expect title(tab) == []
  }
}
