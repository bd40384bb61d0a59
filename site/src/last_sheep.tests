// A run ends at the first instant at which every animal is in the right pen.
import test_tabs { css, wait }
import ./driving { figures, moments, open_yards, sort_by_the_warning }

with test_tabs

test "her run ends by itself at the last sheep, so the same moves give the same time" {
  set_time_limit(5m)
  tab = open_yards()
  sort_by_the_warning(tab)
  expect figures(tab) == ["9 of 9", "0", "1:03"] and tab.value("Replay position") == "1267"
  expect tab.is_visible("Your first record for this mob.")

  tab.click("Back to the yards")
  sort_by_the_warning(tab)
  expect figures(tab) == ["9 of 9", "0", "1:03"] and not tab.is_visible("Finish and count")
  expect tab.is_visible("That equals your record of 1:03.")
}

test "the old hand's clock stops at her last sheep" {
  tab = open_yards()
  driving.watch_the_old_hand(tab)
  expect figures(tab) == ["9 of 9", "0", "0:29"]
  wait(5s)
  expect figures(tab) == ["9 of 9", "0", "0:29"]
}

test "a practice that's calm until the last sheep is in stays calm, wherever she's standing" {
  set_time_limit(120s)
  tab = open_yards()
  driving.watch_the_old_hand(tab)
  driving.take_over_at(tab, 24 * 20)
  driving.press_the_ground(tab, 2500, 300)
  for _ in 0..100 {
    if tab.count(css(".wrong-way")) > 0 { tab.press("space") }
    wait(100ms)
  }

  expect tab.is_visible("Calm and clean") and tab.value("Replay position") == "613"
  expect tab.texts(css(".comparison td:nth-child(2)")) == ["9 of 9", "0", "31%", "0:30"]
  expect not moments(tab).has("Over the limit")
}
