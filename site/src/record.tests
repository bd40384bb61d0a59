// Each mob's record, in the briefing and in the debrief.
import test_tabs { BrowserTab, css, wait }
import ./driving { entry, figures, fill_logbook, open_yards, record_lines }

with test_tabs

// What the briefing says of the house mob, Weaning day and the hill mob.
fn records(tab: BrowserTab) -> List<Text> {
  var lines = List<Text>()
  for mob in ["House mob", "Weaning day", "Hill mob"] {
    tab.click(mob)
    lines.append(record_lines(tab))
  }

  tab.click("House mob")
  lines
}

const no_record = "No record yet"

test "each mob's briefing has its own record, from the runs that put every animal in the right pen" {
  tab = open_yards()
  expect records(tab) == [no_record, no_record, no_record]
  fill_logbook(tab, [entry("house", 8, 30, 5), entry("hill", 26, 55, 5, flock: 26)])
  expect records(tab) == [no_record, no_record, "Your record: 0:55"]
}

test "the briefing's record is a calm run's, however quick a rough one was" {
  tab = open_yards()
  fill_logbook(tab, [entry("house", 9, 20, 71), entry("house", 9, 600, 70)])
  expect record_lines(tab) == ["Your record: 10:00"]
}

test "the record isn't shown while she works, pauses or waits to practice" {
  tab = open_yards()
  fill_logbook(tab, [entry("house", 9, 63, 5)])
  expect tab.has_text(css("main"), "Your record: 1:03")
  for button in ["Start work", "Pause", "Finish and count", "Take over from here"] {
    tab.click(button)
    wait(1s)
    expect not tab.has_text(css("main"), "record")
  }
}

fn sort_in_1_03(tab: BrowserTab) {
  driving.sort_by_the_warning(tab)
  expect figures(tab) == ["9 of 9", "0", "1:03"]
}

test "her first run with every animal in the right pen sets that mob's record, which is kept" {
  set_time_limit(120s)
  tab = open_yards()
  sort_in_1_03(tab)
  expect record_lines(tab) == ["Your first record for this mob."]
  tab.click("Back to the yards")
  expect records(tab) == ["Your record: 1:03", no_record, no_record]
  tab.reload()
  expect records(tab) == ["Your record: 1:03", no_record, no_record]
}

test "a quicker run takes the record, and says so again when she comes back from a practice" {
  set_time_limit(120s)
  tab = open_yards()
  fill_logbook(tab, [entry("house", 9, 95, 5), entry("house", 9, 80, 5), entry("house", 9, 130, 5)])
  expect record_lines(tab) == ["Your record: 1:20"]
  sort_in_1_03(tab)
  told: List<Text> = [
    "It’s number 1 of 4 in your logbook.",
    "New record, 0:17 quicker than your 1:20.",
  ]
  expect tab.texts(css(".peak ~ p:not(.all-clear)")) == told

  tab.type("Replay position", "1000")
  tab.click("Take over from here")
  tab.click("Start the clock")
  driving.go_on_sorting(tab)
  expect tab.is_visible("Calm and clean") and tab.has_text(css("aside"), "Practice from 0:50.")
  expect not tab.has_text(css("main"), "record")

  tab.click("Back to the original run")
  expect tab.texts(css(".peak ~ p:not(.all-clear)")) == told
  tab.click("Back to the yards")
  expect record_lines(tab) == ["Your record: 1:03"]
}

test "a run may tie with the record, fall short of it, or be the first after a quicker rough run" {
  set_time_limit(5m)
  (seconds, peak, line, record) = each(
    (63, 5, "That equals your record of 1:03.", "1:03"),
    (50, 5, "0:13 off your record of 0:50.", "0:50"),
    (50, 71, "Your first record for this mob.", "1:03"),
  )
  tab = open_yards()
  fill_logbook(tab, [entry("house", 9, seconds, peak)])
  sort_in_1_03(tab)
  expect record_lines(tab) == [line]
  tab.click("Back to the yards")
  expect record_lines(tab) == ["Your record: {record}"]
}

test "a run with strays has no line about a record, and sets none" {
  set_time_limit(120s)
  tab = open_yards()
  fill_logbook(tab, [entry("house", 8, 30, 5), entry("hill", 26, 55, 5, flock: 26)])
  driving.ease_them_through(tab)
  tab.click("Finish and count")
  expect figures(tab)[..2] == ["5 of 9", "4"] and not tab.has_text(css("main"), "record")
  tab.click("Back to the yards")
  expect records(tab) == [no_record, no_record, "Your record: 0:55"]
}

test "the old hand's run has no line about a record, even after one of hers that had" {
  set_time_limit(120s)
  tab = open_yards()
  fill_logbook(tab, [entry("house", 9, 63, 5)])
  sort_in_1_03(tab)
  tab.click("Back to the yards")
  driving.watch_the_old_hand(tab)
  expect figures(tab) == ["9 of 9", "0", "0:29"] and not tab.has_text(css("main"), "record")
  expect tab.is_visible("No mistakes to replay.")
  tab.click("Back to the yards")
  expect record_lines(tab) == ["Your record: 1:03"]
}

test "a run is set against one that another tab finished meanwhile, but not against a later one" {
  set_time_limit(5m)
  (first, second) = (open_yards(), open_yards())
  driving.sort_by_the_warning(first, seconds: 60)
  first.press("p")
  sort_in_1_03(second)
  first.press("p")
  driving.go_on_sorting(first)
  expect record_lines(second) == ["Your first record for this mob."]
  expect record_lines(first) == ["That equals your record of 1:03."]

  fill_logbook(first, [
    entry("house", 9, 63, 0), entry("house", 9, 63, 0), entry("house", 9, 40, 0),
  ])
  expect record_lines(first) == ["That equals your record of 1:03."]
  first.click("Back to the yards")
  expect record_lines(first) == ["Your record: 0:40"]
}

// Partway through, she presses them onto the shut race gate.
fn sort_roughly_in_1_09(tab: BrowserTab) {
  driving.sort_by_the_warning(tab, seconds: 42)
  tab.press("2")
  driving.walk_route(tab, "rr........ll")
  tab.press("2")
  driving.go_on_sorting(tab)
  expect tab.is_visible("Too rough") and figures(tab) == ["9 of 9", "0", "1:09"]
}

test "a rough run has no line about the record, whether it's quicker, as quick or slower" {
  set_time_limit(5m)
  (seconds, record) = each((600, "10:00"), (69, "1:09"), (50, "0:50"))
  tab = open_yards()
  fill_logbook(tab, [entry("house", 9, seconds, 70)])
  sort_roughly_in_1_09(tab)
  expect not tab.has_text(css("main"), "record")
  tab.click("Back to the yards")
  expect record_lines(tab) == ["Your record: {record}"]
}

test "a mob whose only complete runs are rough has no record, until a calm one sorts it" {
  set_time_limit(5m)
  tab = open_yards()
  fill_logbook(tab, [entry("house", 9, 40, 100), entry("house", 8, 90, 5)])
  expect record_lines(tab) == [no_record]
  sort_roughly_in_1_09(tab)
  expect tab.has_text(css(".peak"), "72%") and tab.is_visible("It’s number 3 of 3 in your logbook.")
  expect not tab.has_text(css("main"), "record")
  tab.click("Back to the yards")
  expect record_lines(tab) == [no_record]

  sort_in_1_03(tab)
  expect record_lines(tab) == ["Your first record for this mob."]
  tab.click("Back to the yards")
  expect record_lines(tab) == ["Your record: 1:03"]
}

test "the debrief and the briefing agree even if the run can't be saved" {
  set_time_limit(120s)
  tab = open_yards()
  tab.set_storage_full(true)
  sort_in_1_03(tab)
  expect tab.stored(:local, "logbook") is none
  expect record_lines(tab) == ["Your first record for this mob."]
  tab.click("Back to the yards")
  expect record_lines(tab) == ["Your record: 1:03"]
}
