// Watching the old hand show how it's done.
import test_tabs { css, wait }
import ./driving { figures, moments, open_yards, pen_counts, watch_the_old_hand }
import ./sim/jobs { Job }

with test_tabs

test "the old hand sorts the flock, and takes no orders" {
  tab = open_yards()
  tab.click("Watch the old hand")
  tab.press("3")
  expect tab.attribute("Ewe return", "aria-pressed") == "false"
  driving.wait_for_the_old_hand(tab)
  expect pen_counts(tab) == ["0", "0", "0", "5", "4"]
}

test "she sorts Weaning day without frightening one of them" {
  tab = open_yards()
  tab.click("Weaning day")
  watch_the_old_hand(tab)
  expect tab.value("Replay position") == "849" and figures(tab) == ["17 of 17", "0", "0:42"]
  expect tab.is_visible("Not one of them was frightened.")
  expect tab.is_visible("No mistakes to replay.")
}

test "she sorts the hill mob, and turns one of them back on the way" {
  set_time_limit(120s)
  tab = open_yards()
  tab.click("Hill mob")
  watch_the_old_hand(tab)
  expect tab.value("Replay position") == "957" and figures(tab) == ["26 of 26", "0", "0:47"]
  expect tab.texts(css(".peak button")) == ["6% at 0:09"] and moments(tab).size == 1
  driving.replay_moment(tab, 1)
  expect tab.value("Replay position") == "182"
  expect tab.texts(css(".spotlight text")) == ["3.6 m, ahead of her shoulder"]
}

test "her run can be paused, and My turn drops it for the same mob's briefing" {
  tab = open_yards()
  tab.click("Weaning day")
  tab.click("Watch the old hand")
  wait(10.5s)
  tab.press("p")
  expect tab.is_visible("Paused") and figures(tab)[2] == "0:10"
  wait(5s)
  expect figures(tab)[2] == "0:10"

  tab.click("My turn")
  expect tab.is_visible("Start work") and tab.attribute("Weaning day", "aria-pressed") == "true"
  expect pen_counts(tab) == ["17", "0", "0", "0", "0"]
  expect tab.stored_keys(:local).is_empty()
}

test "nothing that the old hand did is put down to the player who watched it" {
  set_time_limit(120s)
  tab = open_yards()
  var told = List<Text>()
  for job in Job.all {
    tab.click(job.title)
    watch_the_old_hand(tab)
    for number in 1..=tab.count(css(".moments li")) {
      tab.click(css(".moments li:nth-child({number}) button"))
      told.append(tab.texts(css(".moments p")))
      expect not tab.has_text(css("main"), "You ")
    }

    tab.click("Back to the yards")
  }

  // She turns one of the hill mob back.
  expect not told.is_empty() and told.all(it => it.starts_with("The old hand stood "))
}
