import test_tabs { BrowserTab, css, wait }
import ./driving {
  charge_the_flock, figures, open_yards, pen_counts, place_of, ringed_place, turn_of,
}

with test_tabs

test "a clean run ends by itself, and its replay goes from the first pen to the last" {
  tab = open_yards()
  driving.watch_the_old_hand(tab)
  expect tab.is_visible("Calm and clean") and figures(tab)[..2] == ["9 of 9", "0"]
  expect tab.texts(css(".tally td")).join(",")
    == "Holding yard,0,0,Forcing pen,0,0,Race,0,0,Ewe pen,5,0,Lamb pen,0,4"

  tab.click("Play the replay")
  expect pen_counts(tab) == ["9", "0", "0", "0", "0"]

  // It plays at the pace of the run, which took 0:29.
  wait(29s)
  expect tab.is_visible("Pause the replay")
  wait(1.5s)
  expect pen_counts(tab) == ["0", "0", "0", "5", "4"] and tab.is_visible("Play the replay")
}

test "lambs who are let into the ewe pen are counted as wrong" {
  tab = open_yards()
  driving.ease_them_through(tab)
  expect tab.has_text(css(".boss"), "stray in the wrong pen") and tab.count(css(".stray")) == 4
  expect figures(tab) == ["5 of 9", "4", "1:26"] and tab.texts(css(".figures .danger")) == ["4"]
  tab.click("Finish and count")
  expect tab.count(css(".figures .danger")) == 0
  expect tab.is_visible("Calm, with strays") and figures(tab) == ["5 of 9", "4", "1:26"]
  expect tab.texts(css(".tally td"))[9..].join(",") == "Ewe pen,5,4,Lamb pen,0,0"
}

test "ewes who are let into the lamb pen are counted as wrong" {
  tab = open_yards()
  tab.press("space")
  driving.ease_them_through(tab)
  expect tab.count(css(".ewe .stray")) == 5 and tab.count(css(".lamb .stray")) == 0
  tab.click("Finish and count")
  expect figures(tab) == ["4 of 9", "5", "1:26"]
  expect tab.texts(css(".tally td"))[9..].join(",") == "Ewe pen,0,0,Lamb pen,5,4"
}

test "a run that's finished before anything happens still has a debrief" {
  tab = open_yards()
  tab.click("Start work")
  tab.click("Finish and count")
  expect tab.is_visible("Calm, but unfinished") and figures(tab) == ["0 of 9", "0", "0:00"]
  tab.click("Play the replay")
  wait(1s)
  tab.click("Back to the yards")
  expect tab.is_visible("Start work")
}

test "the timeline shows the stress as it was, and scrubs to any instant" {
  tab = open_yards()
  charge_the_flock(tab)
  wait(15s)
  tab.click("Finish and count")
  expect tab.is_visible("Too rough")
  expect tab.texts(css(".readout > *")) == ["0:28", "Stress 100%"]
  outline = tab.attribute(css(".stress-area"), "d") else ""
  expect outline.starts_with("M0 100V100h1") and outline.ends_with("V0h1V100")

  tab.type("Replay position", "60")
  expect tab.texts(css(".readout > *")) == ["0:03", "Stress 0%"]
  tab.type("Replay position", "0")
  expect place_of(tab, ".hand") == (180.0, 200.0)
}

test "a jam is replayed up to the instant that she pressed them on a shut gate" {
  tab = open_yards()
  charge_the_flock(tab)
  tab.click("Finish and count")
  expect tab.texts(css(".tally td")).join(",")
    == "Holding yard,0,0,Forcing pen,5,4,Race,0,0,Ewe pen,0,0,Lamb pen,0,0"
  expect tab.texts(css(".moments :is(time, b)")) == ["0:10", "Jam in the forcing pen"]
  tab.click(css(".moments button"))
  expect tab.texts(css(".readout b")) == ["0:07"] and tab.count(css(".spotlight")) == 0
  wait(10s)
  expect tab.texts(css(".readout b")) == ["0:10"]
  expect tab.attribute(css(".span"), "x") == tab.value("Replay position")
  expect tab.has_text(css(".moments p"), "with a shut gate ahead of her")
  expect tab.has_text(css(".spotlight"), "with nowhere to go")
  expect tab.attribute(css(".shut-gate"), "d") == "M1900 705L1900 795"

  tab.click("Play the replay")
  wait(2s)
  expect tab.texts(css(".readout b")) == ["0:12"] and tab.count(css(".spotlight")) == 0
}

test "a replay that's paused on its way to a moment keeps it, and one that's moved drops it" {
  tab = open_yards()
  charge_the_flock(tab)
  tab.click("Finish and count")
  tab.click(css(".moments button", showing: "Jam"))
  wait(1s)
  tab.click("Pause the replay")
  paused_at = tab.value("Replay position")
  wait(5s)
  expect tab.value("Replay position") == paused_at
  expect tab.count(css(".subject")) == 0 and tab.is_visible("Try it again")

  tab.click("Play the replay")
  wait(5s)
  expect tab.value("Replay position") == "219" and tab.is_visible("Play the replay")
  expect tab.count(css(".subject")) == 1 and tab.is_visible("Try it again")

  tab.type("Replay position", "60")
  expect tab.count(css(".subject")) == 0 and not tab.is_visible("Try it again")
}

// Replays a moment, and returns what she's told after how far off she stood.
fn cause_told(tab: BrowserTab, number: Int) -> Text {
  driving.replay_moment(tab, number)
  (x, y) = ringed_place(tab)
  hand = place_of(tab, ".hand")
  meters = (hand.0 - x).hypot(hand.1 - y) / 100
  [kind] = ["ewe", "lamb"].filter(
    it => tab.count(css(".sheep.{it}[transform='translate({x} {y})']")) == 1
  ) else panic("the ring isn't on a sheep")
  told = tab.texts(css(".moments p")).join("")
  stood = "You stood {meters.to_fixed(1)} m from this {kind}, "
  expect told.starts_with(stood)
  told.replace(stood, "")
}

test "a jam at a shut gate and the queue once it's opened are each given their own cause" {
  tab = open_yards()
  charge_the_flock(tab)
  expect tab.has_text(css(".boss"), "That gate’s shut")
  tab.press("2")
  wait(3s)
  expect tab.has_text(css(".boss"), "They only fit one at a time")

  tab.click("Finish and count")
  expect cause_told(tab, 1) == "with a shut gate ahead of her. Open the way before you press."
  expect tab.count(css(".shut-gate")) == 1
  expect cause_told(tab, 2) == "while others blocked her way. Step back, and let the leaders clear."
  expect tab.count(css(".shut-gate")) == 0 and tab.texts(css(".readout b")) == ["0:13"]
}

test "a jam on a fence isn't blamed on a gate or a queue" {
  tab = open_yards()
  driving.corner_the_flock(tab)
  expect tab.has_text(css(".boss"), "pinned on the fence")
  tab.click("Finish and count")
  expect cause_told(tab, 1) == "and she was hemmed in. Back off, and come in from another side."
  expect tab.count(css(".shut-gate, .shoulder")) == 0

  // The arrow shows her being sent straight away from the hand.
  ((x, y), hand) = (ringed_place(tab), place_of(tab, ".hand"))
  expect turn_of(tab, ".spotlight > g").is_near((y - hand.1).atan2(x - hand.0).to_degrees(), 0.2)
}

test "a turnback shows her ahead of the shoulder, and is gone from the next run" {
  tab = open_yards()
  driving.head_off_the_race(tab)
  tab.click("Finish and count")
  expect tab.texts(css(".moments b")) == ["Turnback in the race"]
  expect cause_told(tab, 1)
    == "ahead of her shoulder, so she turned back. Stay behind that line to send her on."
  (hand, ewe) = (place_of(tab, ".hand"), place_of(tab, ".sheep[data-tag='9']"))
  meters = (hand.0 - ewe.0).hypot(hand.1 - ewe.1) / 100
  expect hand.0 > ewe.0 + 25
  expect tab.attribute(css(".shoulder"), "transform") == "translate({ewe.0 + 25} {ewe.1}) rotate(0)"

  // She faces east, give or take her waddle, and the half that's marked as ahead is the east one.
  expect turn_of(tab, ".sheep[data-tag='9'] > g").abs() <= 6
  expect tab.attribute(css(".ahead"), "d") == "M0-370A370 370 0 0 1 0 370"
  expect tab.attribute(css(".behind"), "d") == "M0-370A370 370 0 0 0 0 370"
  expect tab.texts(css(".spotlight text")) == ["{meters.to_fixed(1)} m, ahead of her shoulder"]

  tab.click(css(".moments li > button"))
  tab.click("Back to the yards")
  tab.click("Start work")
  wait(1s)
  tab.click("Finish and count")
  expect tab.is_visible("No mistakes to replay.") and tab.count(css(".spotlight")) == 0
}

test "a double click on Finish doesn't throw the debrief away" {
  tab = open_yards()
  tab.click("Start work")
  finish = tab.bounding_box("Finish and count")
  tab.double_click("Finish and count")
  expect tab.bounding_box("Back to the yards").overlaps(finish)
  expect tab.is_visible("Calm, but unfinished")
}

test "a flock that has settled again still counts its peak" {
  tab = open_yards()
  charge_the_flock(tab)
  wait(15s)
  driving.hold(tab, "left", 3s)
  wait(20s)
  expect tab.is_visible("Stress 0%") and tab.is_visible("Peak 100%, limit 70%")
  expect tab.count(css(".level[style*='width: 0%'], .peak[style*='width: 100%']")) == 2

  tab.click("Finish and count")
  expect tab.is_visible("Too rough")
  expect tab.count(css(".stress-limit[d^='M0 30h']")) == 1

  // The jam lasts from 0:11 until she has backed away at 0:29, and adds 10% a second.
  expect tab.texts(css(".moments small")) == ["3 sheep, 18 s", "A ewe was jammed"]
  tab.click("100% at 0:19")
  expect tab.texts(css(".readout > *")) == ["0:19", "Stress 100%"]
}
