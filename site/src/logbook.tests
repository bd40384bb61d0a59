import test_tabs { css, wait }
import ./driving {
  ease_them_through, entry, figures, fill_logbook, hold, make_a_short_run, notice, open_yards, rows,
  sort_by_the_warning,
}

with test_tabs

const nothing_yet = "Sort some sheep, and your run will be entered here."

test "a calm, slow run is listed above a fast one that went over the limit" {
  tab = open_yards()
  fill_logbook(tab, [entry("house", 9, 20, 71), entry("hill", 9, 5, 0), entry("house", 8, 600, 70)])
  expect rows(tab) == ["1 | 70% | 8 of 9 | 10:00", "2 | 71% Over | 9 of 9 | 0:20"]
  tab.click("Weaning day")
  expect tab.is_visible(nothing_yet)
}

test "a stray and an unsorted sheep rank alike, and neither they nor a rough run make a record" {
  tab = open_yards()
  fill_logbook(tab, [
    entry("house", 7, 60, 5),
    entry("house", 7, 70, 5, unsorted: 2),
    entry("house", 7, 50, 60, unsorted: 2),
    entry("house", 8, 20, 71),
    entry("house", 9, 90, 100),
  ])
  expect tab.texts(css(".standings td:last-child")) == ["0:50", "1:00", "1:10", "1:30", "0:20"]
  expect tab.is_visible("No record yet")
}

test "a run is entered once, beside another tab's, and outlasts a reload" {
  tab = open_yards()
  ease_them_through(tab)
  fill_logbook(tab, [entry("house", 9, 20, 95), entry("house", 6, 200, 10)])
  tab.click("Finish and count")
  expect tab.is_visible("It’s number 2 of 3 in your logbook.")
  expect rows(tab)[1].starts_with("2 This run") and rows(tab)[1].ends_with("5 of 9 | 1:26")
  tab.reload()
  expect rows(tab).size == 3 and rows(tab)[1].starts_with("2 | ")
}

test "a run that's outside the best five is still shown" {
  tab = open_yards()
  fill_logbook(tab, List.filled(7, entry("house", 9, 40, 10)))
  ease_them_through(tab)
  tab.click("Finish and count")
  expect tab.texts(css(".standings td:first-child")) == ["1", "2", "3", "4", "5", "8 This run"]
}

test "the old hand's run isn't entered, and nor is one that sorted nothing" {
  tab = open_yards()
  driving.watch_the_old_hand(tab)
  tab.click("Back to the yards")
  tab.click("Start work")
  tab.click("Finish and count")
  expect tab.is_visible(nothing_yet)
}

test "frightening sheep who are already sorted puts her run below a slower, poorer, calm one" {
  set_time_limit(120s)
  tab = open_yards()
  fill_logbook(tab, [entry("house", 1, 1200, 70)])
  ease_them_through(tab)
  expect tab.count(css(".stress .danger")) == 0

  // She follows them into the ewe pen, and holds them on its east fence.
  hold(tab, "up", 1.9s)
  hold(tab, "right", 3.2s)
  wait(15s)
  expect tab.count(css(".stress .danger")) == 1
  tab.click("Finish and count")
  expect tab.is_visible("Too rough") and tab.is_visible("It’s number 2 of 2 in your logbook.")
  tab.reload()
  expect rows(tab) == ["1 | 70% | 1 of 9 | 20:00", "2 | 100% Over | 5 of 9 | 1:46"]
}

test "two tabs that work at the same time both have their runs entered" {
  set_time_limit(120s)
  (first, second) = (open_yards(), open_yards())
  ease_them_through(first)
  ease_them_through(second)
  first.click("Finish and count")
  second.click("Finish and count")
  expect first.is_visible("It’s number 2 of 2 in your logbook.")
  expect second.is_visible("It’s number 1 of 2 in your logbook.")
}

test "a logbook that can't be read is set aside, and a new one is begun" {
  tab = open_yards()
  fill_logbook(tab, [entry("house", 9, 20, 101)])
  unread = tab.stored(:local, "logbook")
  expect tab.is_visible(nothing_yet)
  ease_them_through(tab)
  tab.click("Finish and count")
  expect rows(tab).size == 1 and tab.stored(:local, "logbook.unread") == unread
}

test "a run of hers that ends by itself is entered, below an earlier one that it ties with" {
  set_time_limit(5m)
  tab = open_yards()
  sort_by_the_warning(tab)
  expect tab.is_visible("Calm and clean") and tab.is_visible("It’s number 1 of 1 in your logbook.")
  tab.reload()
  [first] = rows(tab) else panic("there should be just one")
  sort_by_the_warning(tab)
  expect rows(tab) == [first, "2 This run" + (first.strip_prefix("1") else "")]
}

test "a run that's only partly sorted is entered, under its own job" {
  set_time_limit(120s)
  tab = open_yards()
  tab.click("Weaning day")
  sort_by_the_warning(tab, seconds: 45)
  at_work = figures(tab)
  tab.click("Finish and count")
  expect tab.is_visible("Calm, but unfinished") and figures(tab) == at_work
  expect rows(tab).size == 1 and rows(tab)[0].ends_with("{at_work[0]} | 0:47")
  tab.click("Back to the yards")
  tab.click("House mob")
  expect tab.is_visible(nothing_yet)
}

test "a good run is shown, ranked and kept beside an entry that can't be read" {
  set_time_limit(120s)
  tab = open_yards()
  fill_logbook(tab, [
    entry("house", 9, 50, 5),
    each(entry("house", 9, 20, 101), entry("goats", 9, 20, 5)),
  ])
  damaged = tab.stored(:local, "logbook")
  tab.reload()
  expect tab.is_visible("Your record: 0:50") and tab.is_visible(notice)
  expect rows(tab) == ["1 | 5% | 9 of 9 | 0:50"]

  sort_by_the_warning(tab)
  expect tab.is_visible("It’s number 2 of 2 in your logbook.") and not tab.is_visible(notice)
  expect tab.is_visible("0:13 off your record of 0:50.")
  tab.reload()
  expect rows(tab) == ["1 | 5% | 9 of 9 | 0:50", "2 | 0% | 9 of 9 | 1:03"]
  expect not tab.is_visible(notice) and tab.stored(:local, "logbook.unread") == damaged
}

test "the logbook says when none of it can be read, but not when it's sound or was never saved" {
  tab = open_yards()
  expect not tab.is_visible(notice)
  tab.store(:local, "logbook", "not json")
  expect tab.is_visible(notice) and tab.is_visible(nothing_yet)
  for entries in [[entry("house", 9, 50, 5)], List<Text>()] {
    fill_logbook(tab, entries)
    expect not tab.is_visible(notice)
  }
}

test "a JSON object with no entries is an empty logbook, but a JSON list is a damaged one" {
  (text, is_damaged) = each(("\{}", false), ("[]", true))
  tab = open_yards()
  tab.store(:local, "logbook", text)
  if each(false, true) { tab.reload() }
  expect tab.is_visible(nothing_yet) and tab.is_visible(notice) == is_damaged
}

test "whatever is wrong with an entry, and wherever it is, every other run is kept" {
  set_time_limit(120s)
  sound = entry("house", 9, 20, 5)
  bad: Text = each(
    entry("house", 10, 20, 5),
    sound.replace("20", "\"20\""),
    sound.replace("score", "scone"),
    sound.replace("}}", "}"),
    sound.replace("\"job", "job"),
    sound[..25],
    "null",
    "",
  )
  good = [entry("house", 9, 70, 5), entry("hill", 26, 55, 5, flock: 26), entry("house", 9, 50, 5)]
  listed: List<Text> = ["1 | 5% | 9 of 9 | 0:50", "2 | 5% | 9 of 9 | 1:10"]
  tab = open_yards()
  for at in reverse 0..=good.size {
    fill_logbook(tab, good[..at] + [bad] + good[at..])
    expect rows(tab) == listed and tab.is_visible(notice)
  }

  damaged = tab.stored(:local, "logbook")
  make_a_short_run(tab)
  tab.reload()
  expect rows(tab).size == 3 and rows(tab)[..2] == listed and not tab.is_visible(notice)
  expect tab.stored(:local, "logbook.unread") == damaged
  tab.click("Hill mob")
  expect rows(tab) == ["1 | 5% | 26 of 26 | 0:55"]
}

test "the runs that can be read are kept if the damage came unheard, or a save fails first" {
  set_time_limit(120s)
  tab = open_yards()
  damaged = "\{\"entries\":[7,{entry("house", 9, 50, 5)}]}"
  tab.store(:local, "logbook", damaged, is_heard: false)
  tab.set_storage_full(true)
  failed_saves = each(0..=2)
  for runs in 1..=failed_saves {
    make_a_short_run(tab)
    expect rows(tab).size == 1 + runs and tab.is_visible(notice)
    expect tab.stored(:local, "logbook") == damaged
    tab.click("Back to the yards")
  }

  tab.set_storage_full(false)
  make_a_short_run(tab)
  expect not tab.is_visible(notice)
  tab.reload()
  expect rows(tab).size == 2 + failed_saves and rows(tab)[0] == "1 | 5% | 9 of 9 | 0:50"
  expect tab.stored(:local, "logbook.unread") == damaged
}

test "two tabs that both open a damaged logbook keep its runs once, and each other's" {
  set_time_limit(120s)
  (first, second) = (open_yards(), open_yards())
  fill_logbook(first, [entry("house", 9, 50, 5), "7"])
  second.reload()
  expect second.is_visible(notice)
  make_a_short_run(first)
  expect not second.is_visible(notice)
  make_a_short_run(second)
  first.reload()
  expect rows(first).size == 3 and rows(first)[0] == "1 | 5% | 9 of 9 | 0:50"
}

test "a run is added to whatever is saved by then, and not to runs that were rescued earlier" {
  set_time_limit(5m)
  tab = open_yards()
  fill_logbook(tab, [entry("house", 9, 40, 5), "7"])
  tab.reload()
  expect rows(tab) == ["1 | 5% | 9 of 9 | 0:40"]

  // Another tab damages it differently, mends it, empties it or removes it.
  other = entry("house", 9, 50, 5)
  (text, kept): (Text?, Int) =
    each(("[{other}", 1), ("\{\"entries\":[{other}]}", 1), ("\{}", 0), (none, 0))
  is_heard = each(true, false)
  tab.store(:local, "logbook", text, is_heard: is_heard)
  if is_heard { expect tab.count(css(".standings td", text: "0:50")) == kept }
  make_a_short_run(tab)
  tab.reload()
  expect rows(tab).size == kept + 1 and not tab.has_text(css(".standings"), "0:40")
  expect tab.count(css(".standings td", text: "0:50")) == kept
}
