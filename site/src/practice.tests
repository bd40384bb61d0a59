// Taking over a finished run, and going back to it.
import test_tabs { BrowserTab, css, wait }
import ./driving {
  after_a_chase, figures, hold, moments, open_yards, place_of, replay_moment, take_over_at,
  walk_route,
}

with test_tabs

fn position(tab: BrowserTab) -> Int {
  tab.value("Replay position").to_int() else panic("it isn't a number")
}

fn is_labeled_practice(tab: BrowserTab) -> Bool {
  tab.is_visible(css(".practice", text: "Practice"))
}

// Where every sheep and gate is drawn, how each sheep looks, and where the hand is.
fn picture(tab: BrowserTab, flock: Int) -> List<Text?> {
  var parts = List<Text?>()
  for tag in 1..=flock {
    for selector in [".sheep[data-tag='{tag}']", ".sheep[data-tag='{tag}'] > g"] {
      parts.push(tab.attribute(css(selector), "transform"))
    }
  }

  for gate in ["yard", "race", "ewe_return", "lamb_return", "sorting"] {
    parts.push(tab.attribute(css("[data-gate={gate}] .leaf-bar"), "d"))
  }

  parts.push(tab.attribute(css(".hand"), "transform"))
  parts.push("{tab.count(css(".fright"))} frightened, {tab.count(css(".bubble"))} in trouble")
  parts
}

test "trying a moment again starts five seconds before it, and a calm practice loses it" {
  tab = after_a_chase()
  expect not is_labeled_practice(tab) and not tab.is_visible("Try it again")
  replay_moment(tab, 1)
  began = position(tab)
  tab.click("Try it again")
  expect is_labeled_practice(tab) and tab.is_visible("Practice: House mob")
  expect began / 20 == 6 and figures(tab)[2] == "0:01"

  walk_route(tab, "uuu")
  expect place_of(tab, ".hand").1 < 230
  tab.click("Finish and count")
  expect is_labeled_practice(tab) and tab.is_visible("Calm, but unfinished")
  expect moments(tab).is_empty() and tab.is_visible("No mistakes to replay.")
  expect position(tab) == began - 100 + 30
}

test "a moment in the first five seconds is tried again from the start" {
  tab = open_yards()

  // She cuts across the gateway, and turns some of them back.
  tab.press("1")
  tab.key_down("down")
  hold(tab, "right", 3s)
  tab.key_up("down")
  tab.click("Finish and count")
  replay_moment(tab, 1)
  expect 0 < position(tab) < 100
  tab.click("Try it again")
  expect figures(tab)[2] == "0:00" and place_of(tab, ".hand") == (180.0, 200.0)
}

test "a practice that's taken over after the stress went over the limit is still too rough" {
  tab = after_a_chase()
  take_over_at(tab, position(tab))
  expect tab.is_visible("Peak 72%, limit 70%")
  hold(tab, "up", 4s)
  wait(15s)
  expect tab.is_visible("Stress 0%")
  tab.click("Finish and count")
  expect tab.is_visible("Too rough")
  expect tab.texts(css(".moments :is(time, b)")) == ["0:06", "Over the limit"]
}

test "a practice waits, with the hand standing still, until she starts it, walks or works a gate" {
  tab = after_a_chase()

  // She was walking at this tick.
  tab.type("Replay position", "105")
  (before, stress) = (picture(tab, 9), tab.texts(css(".readout span")))
  tab.click("Take over from here")
  wait(10s)
  expect picture(tab, 9) == before and figures(tab)[2] == "0:05"
  expect tab.texts(css(".stress b")) == stress and stress != ["Stress 0%"]

  hand = place_of(tab, ".hand")
  way = each("button", "left", "1", "space")
  if way == "button" { tab.click("Start the clock") } else { hold(tab, way, 200ms) }
  wait(2s)
  expect figures(tab)[2] == "0:07" and (place_of(tab, ".hand") == hand) == (way != "left")
}

// What the replay of Weaning day shows at this tick.
fn replayed(tab: BrowserTab, tick: Int) -> (List<Text?>, List<Text>) {
  tab.type("Replay position", "{tick}")
  (picture(tab, 17), tab.texts(css(".readout > *")))
}

// This reads back every eleventh tick. Every tick is compared in sim/attempt.tests.
test "left alone from the middle of a gate's swing, a practice goes just as the original did" {
  set_time_limit(5m)
  tab = open_yards()
  tab.click("Weaning day")
  tab.press("1")
  tab.press("2")
  walk_route(tab, "ddddd..r.....r.....r.....r..rr")
  tab.press("1")
  wait(15s)
  tab.click("Finish and count")

  ticks = List.filled_by(28, i => 303 + 11 * i)
  original = ticks.map(it => replayed(tab, it))
  expect original[0].0[34] != original[1].0[34] and original[1].0[0] != original[27].0[0]

  take_over_at(tab, 303)
  expect picture(tab, 17) == original[0].0
  tab.click("Start the clock")
  wait(15s)
  tab.click("Finish and count")
  expect ticks.map(it => replayed(tab, it)) == original
}

test "a jam that was under way is only as long and as big as it was when she took over" {
  tab = open_yards()
  driving.charge_the_flock(tab)
  wait(8s)
  tab.click("Finish and count")
  expect tab.texts(css(".moments small")) == ["3 sheep, 11 s", "A ewe was jammed"]
  replay_moment(tab, 1)
  tab.click("Take over from here")
  tab.click("Finish and count")
  expect tab.texts(css(".moments small")) == ["1 sheep, 1 s"]
  expect tab.is_visible("Calm, but unfinished")
}

test "she can't take over the last instant of a run that ended by itself" {
  tab = open_yards()
  driving.watch_the_old_hand(tab)
  expect tab.is_disabled("Take over from here")
  take_over_at(tab, position(tab) - 1)
  tab.click("Start the clock")
  wait(1s)
  expect tab.is_visible("Calm and clean") and is_labeled_practice(tab)
  expect tab.is_disabled("Take over from here") and not tab.has_text(css("aside"), "old hand’s run")

  tab.click("Back to the original run")
  expect tab.has_text(css("aside"), "That was the old hand’s run.") and not is_labeled_practice(tab)
  expect tab.stored(:local, "logbook") is none
}

test "in a practice of the old hand's run, each moment names whoever had the controls" {
  set_time_limit(5m)
  tab = open_yards()
  tab.click("Hill mob")
  driving.watch_the_old_hand(tab)
  expect moments(tab) == ["Turnback in the holding yard"]
  replay_moment(tab, 1)
  take_over_at(tab, position(tab) + 20)
  tab.press("2")
  walk_route(tab, "r.r.r.r.r.....")
  tab.click("Finish and count")

  expect moments(tab)[0] == "Turnback in the holding yard" and moments(tab)[1].starts_with("Jam")
  for (number, worker) in [(1, "The old hand stood "), (2, "You stood ")] {
    replay_moment(tab, number)
    expect tab.texts(css(".moments p")).join("").starts_with(worker)
  }

  expect tab.stored(:local, "logbook") is none
}

fn comparison(tab: BrowserTab) -> List<Text> {
  expect tab.texts(css(".comparison th")) == ["Result", "Practice", "Original"]
  tab.texts(css(".comparison td")).chunks(3).map(cells => cells.join(" | "))
}

test "a practice is set beside the run that was started fresh, and leaves the logbook as it was" {
  set_time_limit(5m)
  tab = open_yards()
  driving.ease_them_through(tab)
  tab.click("Finish and count")
  (debrief, logbook) = (tab.screen(), tab.stored(:local, "logbook"))
  expect tab.count(css(".takeover, .comparison")) == 0

  replay_moment(tab, 1)
  tab.click("Try it again")
  tab.click("Start the clock")
  driving.go_on_sorting(tab)
  expect tab.is_visible("Calm and clean") and moments(tab).is_empty()
  expect tab.is_visible("Practice from 0:46. It isn’t entered in your logbook.")
  expect comparison(tab) == [
    "Right pen | 9 of 9 | 5 of 9",
    "Wrong pen | 0 | 4",
    "Peak stress | 0% | 0%",
    "Time | {tab.texts(css(".readout b"))[0]} | 1:26",
  ]
  expect not tab.has_text(css("main"), "It’s number") and not tab.is_visible("This run")
  expect tab.stored(:local, "logbook") == logbook

  if each(false, true) {
    take_over_at(tab, 0)
    expect tab.texts(css(".gate strong")) == ["Shut", "Shut", "Shut", "Shut", "To the ewe pen"]
    tab.click("Finish and count")
    expect comparison(tab)[..2] == ["Right pen | 0 of 9 | 5 of 9", "Wrong pen | 0 | 4"]
    expect tab.count(css(".takeover[style*='left: 0%']")) == 1
  }

  tab.click("Back to the original run")
  expect tab.screen() == debrief and moments(tab).size == 4
  expect tab.is_visible("It’s number 1 of 1 in your logbook.")
  tab.reload()
  expect tab.stored(:local, "logbook") == logbook
  expect tab.texts(css(".standings td")) == ["1", "0%", "5 of 9", "1:26"]
}

test "the chart marks where she took over, and the stress and time are set beside the original's" {
  tab = after_a_chase()
  take_over_at(tab, 40)
  walk_route(tab, "uuuuuu")
  tab.click("Finish and count")

  // That's tick 40, of the 101 from 0 to 100.
  expect tab.count(css(".takeover[style*='left: 39.6%']")) == 1
  expect tab.texts(css(".takeover")) == ["Took over"]
    and tab.has_text(css("aside"), "Practice from 0:02.")
  expect comparison(tab)[2..] == ["Peak stress | 0% | 72%", "Time | 0:05 | 0:06"]
}

test "going back shows the original's debrief, from a practice that's at any stage" {
  tab = after_a_chase()
  (debrief, last) = (tab.screen(), picture(tab, 9))
  take_over_at(tab, 40)
  stage = each(0..4)
  if stage > 0 { walk_route(tab, "uu") }
  if stage > 1 { tab.press("p") }
  if stage > 2 { tab.click("Finish and count") }
  tab.click("Back to the original run")
  wait(2s)
  expect tab.screen() == debrief
    and picture(tab, 9) == last
    and tab.is_focused(css("h2", text: "Too rough"))
}

test "going back while a practice's moment is replayed leaves nothing playing or chosen" {
  tab = after_a_chase()
  (debrief, end) = (tab.screen(), position(tab))
  take_over_at(tab, end)
  wait(1s)
  tab.click("Start the clock")
  wait(1s)
  tab.click("Finish and count")
  tab.click(css(".moments li > button"))
  wait(1s)
  expect tab.is_visible("Pause the replay") and tab.is_visible("Try it again")
  tab.click("Back to the original run")
  expect tab.screen() == debrief and position(tab) == end
  wait(2s)
  expect tab.is_visible("Play the replay") and position(tab) == end
}

test "going back to the yards, or a reload, drops the practice and its original" {
  tab = open_yards()
  fresh = tab.screen()
  driving.chase_one(tab)
  tab.click("Finish and count")
  take_over_at(tab, 40)
  tab.click("Finish and count")
  if each(false, true) { tab.click("Back to the yards") } else { tab.reload() }
  expect tab.screen() == fresh
  tab.click("Start work")
  expect not tab.is_visible("Back to the original run") and not is_labeled_practice(tab)
}

// Presses Tab until this control has the focus.
fn tab_to(tab: BrowserTab, target: Str) {
  for _ in 0..25 {
    if tab.is_focused(target) { return }
    tab.press("tab")
  }

  panic("Tab doesn't reach it")
}

test "a practice can be had by the keyboard alone" {
  tab = after_a_chase()
  for control in [css(".moments li > button"), "Try it again", "Start the clock"] {
    tab_to(tab, control)
    tab.press("enter")
  }

  wait(1s)
  tab_to(tab, "Finish and count")
  tab.press("enter")
  expect is_labeled_practice(tab) and tab.is_focused(css("h2", text: "Calm, but unfinished"))

  ended = position(tab)
  for _ in 0..2 { tab.press("shift+tab") }
  tab.press("left")
  expect position(tab) == ended - 1
  tab_to(tab, "Take over from here")
  tab.press("space")
  expect tab.is_visible("Start the clock") and tab.is_visible("To the ewe pen")

  // Swinging the sorting gate may well be the first thing that she has to do.
  tab.press("space")
  expect tab.is_visible("Pause") and tab.is_visible("To the lamb pen")
  tab_to(tab, "Back to the original run")
  tab.press("enter")
  expect tab.is_focused(css("h2", text: "Too rough"))
}
