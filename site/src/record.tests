// Each mob's record, in the briefing and in the debrief.
import test_tabs { BrowserTab, css, wait }
import ./driving { entry, fill_logbook, open_yards }

with test_tabs

fn record_lines(tab: BrowserTab) -> List<Text> { tab.texts(css(".record")) }

// What the briefing says of the house mob, Weaning day and the hill mob.
fn records(tab: BrowserTab) -> List<Text> {
  var lines = List<Text>()
  for mob in ["House mob", "Weaning day", "Hill mob"] {
    tab.click(mob)
    lines.append(record_lines(tab))
  }

  tab.click("House mob")
  lines
}

const no_record = "No record yet"

test "each mob's briefing has its own record, from the runs that put every animal in the right pen" {
  tab = open_yards()
  expect records(tab) == [no_record, no_record, no_record]
  fill_logbook(tab, [entry("house", 8, 30, 5), entry("hill", 26, 55, 5, flock: 26)])
  expect records(tab) == [no_record, no_record, "Your record: 0:55"]
}

test "the briefing's record is a calm run's, however quick a rough one was" {
  tab = open_yards()
  fill_logbook(tab, [entry("house", 9, 20, 71), entry("house", 9, 600, 70)])
  expect record_lines(tab) == ["Your record: 10:00"]
}

test "the record isn't shown while she works, pauses or waits to practice" {
  tab = open_yards()
  fill_logbook(tab, [entry("house", 9, 64, 5)])
  expect tab.has_text(css("main"), "Your record: 1:04")
  for button in ["Start work", "Pause", "Finish and count", "Take over from here"] {
    tab.click(button)
    wait(1s)
    expect not tab.has_text(css("main"), "record")
  }
}
