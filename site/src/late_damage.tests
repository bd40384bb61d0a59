// A logbook that's sound as the page opens, and is damaged later.
import json
import test_tabs { BrowserTab, css }
import ./logbook/entries { Logbook }
import ./driving {
  entry, fill_logbook, logbook_of, make_a_short_run, notice, open_yards, record_lines,
  sort_by_the_warning,
}
import ./words/numbers { clock }

with test_tabs

fn house(seconds: Int) -> Text { entry("house", 9, seconds, 5) }

fn open_on(text: Text?) -> BrowserTab {
  tab = open_yards()
  tab.store(:local, "logbook", text)
  tab.reload()
  tab.set_frame_rate(10)
  tab
}

fn times(tab: BrowserTab) -> List<Text> { tab.texts(css(".standings td:last-child")) }

test "a run that comes with the damage to an empty logbook is shown, and kept" {
  set_time_limit(120s)
  tab = open_on(logbook_of([]))
  damaged = logbook_of([house(50), "null"])
  tab.store(:local, "logbook", damaged)
  expect times(tab) == ["0:50"] and record_lines(tab) == ["Your record: 0:50"]
  expect tab.is_visible(notice)
  sort_by_the_warning(tab)
  expect record_lines(tab) == ["0:13 off your record of 0:50."]
  tab.reload()
  expect times(tab) == ["0:50", "1:03"] and not tab.is_visible(notice)
  expect tab.stored(:local, "logbook.unread") == damaged
}

test "a run that comes with the damage is kept even if the page never heard of it" {
  set_time_limit(120s)
  tab = open_on("\{}")
  tab.store(:local, "logbook", logbook_of([house(50), "null"]), is_heard: false)
  sort_by_the_warning(tab)
  expect record_lines(tab) == ["0:13 off your record of 0:50."]
  tab.reload()
  expect times(tab) == ["0:50", "1:03"]
}

fn with_goats_between_1_10_and_0_50() -> BrowserTab {
  tab = open_on(logbook_of([house(70)]))
  fill_logbook(tab, [house(70), entry("goats", 9, 20, 5), house(50)])
  expect times(tab) == ["0:50", "1:10"] and record_lines(tab) == ["Your record: 0:50"]
  expect tab.is_visible(notice)
  tab
}

test "a run that's in both the sound logbook and the damaged one is listed once" {
  set_time_limit(120s)
  tab = with_goats_between_1_10_and_0_50()
  sort_by_the_warning(tab)
  expect tab.is_visible("It’s number 2 of 3 in your logbook.")
  expect record_lines(tab) == ["0:13 off your record of 0:50."]
  tab.reload()
  expect times(tab) == ["0:50", "1:03", "1:10"]
}

test "of runs that are exactly alike, there are as many as in whichever logbook has more" {
  set_time_limit(120s)
  tab = open_on(logbook_of([house(70), house(70)]))
  fill_logbook(tab, [house(70), house(70), "null", house(70)])
  expect times(tab) == ["1:10", "1:10", "1:10"]
  sort_by_the_warning(tab)
  expect record_lines(tab) == ["New record, 0:07 quicker than your 1:10."]
  tab.reload()
  expect times(tab) == ["1:03", "1:10", "1:10", "1:10"]
}

test "the sound logbook's runs stay when nothing can be read from the damaged one" {
  set_time_limit(120s)
  tab = open_on(logbook_of([house(40)]))
  tab.store(:local, "logbook", "not json")
  expect times(tab) == ["0:40"] and tab.is_visible(notice)
  sort_by_the_warning(tab)
  expect record_lines(tab) == ["0:23 off your record of 0:40."]
  tab.reload()
  expect times(tab) == ["0:40", "1:03"]
}

test "rescued runs are kept once if storage is full for one run, and has room for the next" {
  set_time_limit(5m)
  tab = with_goats_between_1_10_and_0_50()
  for is_full in [true, false] {
    tab.set_storage_full(is_full)
    sort_by_the_warning(tab)
    expect record_lines(tab) == ["0:13 off your record of 0:50."]
    tab.click("Back to the yards")
  }

  tab.reload()
  expect times(tab) == ["0:50", "1:03", "1:03", "1:10"]
}

test "a run that comes with the damage is shown and counted after a save has failed" {
  set_time_limit(5m)
  tab = open_on(logbook_of([house(70)]))
  tab.set_storage_full(true)
  sort_by_the_warning(tab)
  tab.click("Back to the yards")
  tab.set_storage_full(false)
  fill_logbook(tab, [house(70), "null", house(50)])
  expect times(tab) == ["0:50", "1:03", "1:10"] and record_lines(tab) == ["Your record: 0:50"]
  sort_by_the_warning(tab)
  expect record_lines(tab) == ["0:13 off your record of 0:50."]
  expect times(tab) == ["0:50", "1:03", "1:03", "1:10"]

  // Another tab has saved since the failure, so this one no longer does.
  tab.reload()
  expect times(tab) == ["0:50", "1:10"]
}

// What another tab leaves in storage. It has only two kinds of run, of 0:50 and of 1:10, so that
// one logbook often has some of the same runs as the next.
type Few = Int where 0 <= it <= 3
type State = sound | with_a_bad_entry | cut_short | removed
data Saved { state: State, quick: Few, slow: Few }

const nothing = Saved { state: :removed, quick: 0, slow: 0 }

fn Saved.is_damaged(self) -> Bool { @state is :with_a_bad_entry | :cut_short }

fn Saved.text(self) -> Text? {
  (quick, slow) = (List.filled(@quick, house(50)), List.filled(@slow, house(70)))
  match @state {
    :sound => logbook_of(slow + quick)
    :with_a_bad_entry => logbook_of(quick + ["null"] + slow)
    :cut_short => logbook_of(slow + quick).replace("]}", "")
    :removed => none
  }
}

// The times that she should have, best first, once the page has read each of these in turn.
fn due(seen: [Saved]) -> List<Text> {
  (sound, latest) =
    (seen.last_where(it => not it.is_damaged()) else nothing, seen.last() else nothing)
  both = [sound, latest].filter(it => it.state != :removed)
  List.filled(both.map(it => it.quick).max() else 0, Text("0:50"))
    + List.filled(both.map(it => it.slow).max() else 0, Text("1:10"))
}

data Change { saved: Saved, is_heard: Bool }

test "whatever other tabs save, each run that can be read is listed and kept just once" (
  first: Saved,
  changes: [Change; 3],
) {
  set_time_limit(120s)
  tab = open_on(first.text())
  var seen: List<Saved> = [first]
  for change in changes {
    // A browser tells no one of a save that changes nothing.
    is_heard = change.is_heard and change.saved.text() != tab.stored(:local, "logbook")
    tab.store(:local, "logbook", change.saved.text(), is_heard: is_heard)
    if not is_heard { continue }
    seen.push(change.saved)
    listed = due(seen)
    expect times(tab) == listed[..min(5, listed.size)]
    expect tab.is_visible(notice) == change.saved.is_damaged()
  }

  // Her run of 0:11 sorts one sheep, so it ranks last.
  last = changes[2].saved
  kept = due(seen + [last]) + ["0:11"]
  make_a_short_run(tab)
  expect tab.is_visible("It’s number {kept.size} of {kept.size} in your logbook.")
  saved = json.decode<Logbook>(tab.stored(:local, "logbook") else "")
  expect saved.entries.map(it => clock(it.score.seconds)).sorted() == kept.sorted()
  expect tab.stored(:local, "logbook.unread") == if last.is_damaged() { last.text() } else { none }
}
