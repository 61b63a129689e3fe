import test_tabs { css }
import ./viewer { open_blank, use_keys }

with test_tabs

test "a click with Ford on grass says that a ford needs a river" {
  tab = open_blank()
  use_keys(tab, "Ford", "enter")
  expect tab.is_visible("A ford needs a river.")
}
