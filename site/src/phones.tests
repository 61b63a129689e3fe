import test_tabs { css }
import ./cards { title }
import ./viewer { week_13 }
import ./window { Phone }

with test_tabs

test "on a small phone on its side, a finger gets to Clear, to Harbury's card and to Play" {
  set_time_limit(480s)
  (width, height) = each((667, 375), (780, 360), (568, 320))
  phone = Phone(week_13(), width, height)
  for swipes in [0, 2, 40] {
    while phone.swipe(:to_the_top) {}
    for _ in 0..swipes { _ = phone.swipe(:to_the_foot) }
    expect phone.swipe_and_tap("Clear") and phone.tab.attribute("Clear", "aria-pressed") == "true"
    expect phone.swipe_and_tap(css("#row-Harbury")) and title(phone.tab) == ["Harbury"]
    expect phone.swipe_and_tap("Play") and phone.tab.attribute("Play", "aria-pressed") == "true"
    for control in ["Pause", "Close card", "Look"] { expect phone.swipe_and_tap(control) }
  }
}
