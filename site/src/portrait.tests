import test_tabs { css, wait }
import ./testing/plains { week_13 }
import ./testing/saves { text_of }
import ./testing/tabs { open_page }
import ./viewer { click_on }

test "the peddler camped at Sutby hasn't set out at Monday's dawn, and then does" with test_tabs {
  set_time_limit(240s)
  world = week_13()
  sutby =
    world.markets.all.first_where(market => market.name == "Sutby") else panic("there is no Sutby")
  tab = open_page(:gpu_not_drawing, save: text_of(world))
  click_on(tab, "Look", sutby.place)
  expect tab.has_text(css(".portrait h2"), "peddler")
  expect tab.texts(css(".portrait p"))[1] == "Hasn't set out yet."
  tab.click("Play")
  wait(1s)
  expect tab.texts(css(".portrait p"))[1] == "Set out for Brambury, known for its Mondays."
}
