import test_tabs { css, wait }
import ./testing/plains { market_named, week_13 }
import ./testing/saves { text_of }
import ./testing/tabs { open_page }
import ./testing/viewer { click_on }

test "the peddler camped at Sutby hasn't set out at Monday's dawn, and then does" with test_tabs {
  set_time_limit(240s)
  world = week_13()
  tab = open_page(:gpu_not_drawing, save: text_of(world))
  click_on(tab, "Look", :cell(market_named(world, "Sutby").place))
  expect tab.has_text(css(".portrait h2"), "peddler")
  expect tab.texts(css(".portrait p"))[1] == "Hasn't set out yet."
  tab.click("Play")
  wait(1s)
  expect tab.texts(css(".portrait p"))[1] == "Set out for Brambury, known for its Mondays."
}
