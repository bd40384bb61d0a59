// A run ends by itself as soon as every animal is in the right pen, or after 20 minutes.
import test_tabs { css, wait }
import ./driving { figures, moments, open_yards, sort_by_the_warning }

with test_tabs

test "her run ends by itself at the last sheep, so the same moves give the same time" {
  set_time_limit(5m)
  tab = open_yards()
  sort_by_the_warning(tab)
  expect figures(tab) == ["9 of 9", "0", "1:03"] and tab.value("Replay position") == "1267"
  expect tab.is_visible("Your first record for this mob.")

  tab.click("Back to the yards")
  sort_by_the_warning(tab)
  expect figures(tab) == ["9 of 9", "0", "1:03"] and not tab.is_visible("Finish and count")
  expect tab.is_visible("That equals your record of 1:03.")
}

test "the old hand's clock stops at her last sheep" {
  tab = open_yards()
  driving.watch_the_old_hand(tab)
  expect figures(tab) == ["9 of 9", "0", "0:29"]
  wait(5s)
  expect figures(tab) == ["9 of 9", "0", "0:29"]
}

test "a practice that's calm until the last sheep is in stays calm, wherever she's standing" {
  set_time_limit(120s)
  tab = open_yards()
  driving.watch_the_old_hand(tab)
  driving.take_over_at(tab, 24 * 20)
  driving.press_the_ground(tab, 2500, 300)
  for _ in 0..100 {
    if tab.count(css(".wrong-way")) > 0 { tab.press("space") }
    wait(100ms)
  }

  expect tab.is_visible("Calm and clean") and tab.value("Replay position") == "613"
  expect tab.texts(css(".comparison td:nth-child(2)")) == ["9 of 9", "0", "31%", "0:30"]
  expect not moments(tab).has("Over the limit")
}

test "a run that's left alone ends at 20 minutes, and isn't saved" {
  set_time_limit(5m)
  tab = open_yards()

  // This is the lowest rate at which the clock keeps up.
  tab.set_frame_rate(4)
  tab.click("Start work")
  wait(20m + 1s)
  expect tab.value("Replay position") == "24000" and figures(tab) == ["0 of 9", "0", "20:00"]
  expect tab.is_visible("Calm, but unfinished") and tab.is_visible("No mistakes to replay.")
  expect tab.is_disabled("Take over from here") and tab.stored_keys(:local).is_empty()
}
