// The debrief's moments for a sheep in the wrong pen, and for stress that's over the limit.
import test_tabs { BrowserTab, css, wait }
import ./driving { figures, moments, open_yards, replay_moment, ringed_place, walk_route }

with test_tabs

// The tag of the sheep of this kind who's ringed in the replay.
fn ringed_tag(tab: BrowserTab, kind: Str) -> Text {
  (x, y) = ringed_place(tab)
  tab.attribute(css(".sheep.{kind}[transform='translate({x} {y})']"), "data-tag")
    else panic("it has no tag")
}

test "each sheep who's sent the wrong way at the sorting gate has a moment of her own" {
  set_time_limit(120s)
  (kind, title, count) = each(("lamb", "Lamb in the ewe pen", 4), ("ewe", "Ewe in the lamb pen", 5))
  tab = open_yards()
  if kind == "ewe" { tab.press("space") }
  driving.ease_them_through(tab)
  tab.click("Finish and count")
  expect figures(tab)[..2] == ["{9 - count} of 9", "{count}"]
  expect moments(tab) == List.filled(count, Text(title))
  expect tab.texts(css(".moments small")).all(it => it == "By the sorting gate")
  expect tab.count(css(".all-clear")) == 0 and tab.count(css(".span.wrong-pen")) == count

  // Each mark is the same width, however long she was in there.
  expect tab.count(css(".span.wrong-pen[width='12']")) == count

  var tags = Set<Text>()
  for number in 1..=count {
    replay_moment(tab, number)
    expect tags.add(ringed_tag(tab, kind))
    expect tab.count(css(".stray")) == number
    expect tab.attribute(css(".span:nth-child({number})"), "x") == tab.value("Replay position")
    expect tab.texts(css(".moments p")).join("")
      == "You let this {kind} in by the sorting gate. "
        + "Next time, swing it to the {kind} pen before she reaches it."
    expect tab.texts(css(".spotlight text")) == ["In by the sorting gate"]
  }
}

test "a lamb who wavers at the sorting gate has just one moment" {
  set_time_limit(120s)
  tab = open_yards()
  tab.click("Weaning day")
  driving.watch_the_old_hand(tab)
  driving.take_over_at(tab, 10 * 20)
  driving.press_the_ground(tab, 2200, 600)
  wait(20.2s)
  tab.click("Finish and count")
  expect tab.texts(css(".readout b")) == ["0:30"]
  expect tab.texts(css(".moments .wrong-pen")) == ["0:15 Lamb in the ewe pen By the sorting gate"]
}

fn drive_through_the_ewe_return(tab: BrowserTab) {
  tab.press("3")
  walk_route(tab, "ddddddddrruruuuruu.lrululrrdrr.rdru.ddlddllllluuuuu.rdu")
}

test "lambs who are driven through the ewe return are put down to that gate" {
  tab = open_yards()
  drive_through_the_ewe_return(tab)
  tab.click("Finish and count")
  expect figures(tab)[..2] == ["5 of 9", "4"]

  // One of the mob jams on the way, between the first lamb and the second.
  expect tab.texts(css(".moments li")) == [
    "0:10 Lamb in the ewe pen By the ewe return",
    "0:11 Jam in the holding yard 1 sheep, 1 s",
    "0:14 Lamb in the ewe pen By the ewe return",
    "0:26 Lamb in the ewe pen By the ewe return",
    "0:27 Lamb in the ewe pen By the ewe return",
  ]

  replay_moment(tab, 1)
  expect tab.texts(css(".moments p")).join("")
    == "You let this lamb in by the ewe return. "
      + "Next time, open it only to bring a stray out, and shut it behind her."
  expect tab.texts(css(".spotlight text")) == ["In by the ewe return"]
}

test "ewes who come in by the lamb return have their moments, in a run that's left unfinished" {
  tab = open_yards()
  tab.press("4")
  walk_route(tab, "rrrd.d.d.d.d.d.d.l.d.r.d.r.r.r.....")
  tab.click("Finish and count")
  expect tab.is_visible("Calm, but unfinished") and figures(tab) == ["4 of 9", "2", "0:17"]
  expect tab.texts(css(".moments .wrong-pen")) == [
    "0:11 Ewe in the lamb pen By the lamb return",
    "0:13 Ewe in the lamb pen By the lamb return",
  ]

  replay_moment(tab, 1)
  expect tab.texts(css(".moments p")).join("")
    == "You let this ewe in by the lamb return. "
      + "Next time, open it only to bring a stray out, and shut it behind her."
}

test "a lamb who's brought round to her own pen keeps her moment, which is marked as put right" {
  set_time_limit(120s)
  tab = open_yards()
  drive_through_the_ewe_return(tab)
  walk_route(tab, "ddrrrrrlluuull.")
  for key in ["3", "1", "2", "space"] { tab.press(key) }
  walk_route(tab, "ldddddrrrdrr.r..r.rr.rr.")
  tab.click("Finish and count")
  expect figures(tab)[..2] == ["6 of 9", "3"]
  expect tab.texts(css(".wrong-pen small")) == [
    "By the ewe return",
    "By the ewe return",
    "By the ewe return",
    "By the ewe return Put right",
  ]

  (x, y) = driving.place_of(tab, ".sheep[data-tag='7']")
  expect x > 2000 and y > 750
  tab.click(css(".moments button", showing: "Put right"))
  wait(4s)
  expect ringed_tag(tab, "lamb") == "7"
}

// Replays the one time that the stress went over, and returns what she's told of the sheep.
fn plight_told(tab: BrowserTab) -> Text {
  tab.click(css(".over-limit > button"))
  wait(4s)
  expect tab.attribute(css(".span.over-limit"), "x") == tab.value("Replay position")
  expect tab.is_visible("Stress 71%")

  // The ring is on the sheep who's drawn as the most frightened.
  ((x, y), hand) = (ringed_place(tab), driving.place_of(tab, ".hand"))
  ringed = "[transform='translate({x} {y})']"
  expect tab.count(css("{ringed} .fright:is([opacity='0.42'], [opacity='0.43'])")) == 1

  kind = if tab.count(css(".ewe{ringed}")) == 1 { "ewe" } else { "lamb" }
  meters = ((hand.0 - x).hypot(hand.1 - y) / 100).to_fixed(1)
  plight = tab.texts(css(".spotlight text")).join("").replace("{meters} m, and ", "")
  expect tab.texts(css(".over-limit small")) == ["A {kind} was {plight}"]
  expect tab.texts(css(".moments p")).join("")
    == "You stood {meters} m from this {kind}, the most frightened of them, and she was {plight}. "
      + "Step back before the stress passes 70%."
  plight
}

test "a chase that jams nobody still has a moment, for going over the limit" {
  tab = open_yards()
  driving.chase_one(tab)
  tab.click("Finish and count")
  expect tab.is_visible("Too rough") and tab.count(css(".all-clear")) == 0
  expect tab.texts(css(".moments :is(time, b)")) == ["0:06", "Over the limit"]
  expect plight_told(tab) == "simply crowded"
}

test "going over the limit is put down to a jam or a turnback, if the sheep was in one" {
  tab = open_yards()
  plight = each("jammed", "turning back")
  if plight == "jammed" {
    driving.charge_the_flock(tab)
    wait(8s)
  } else {
    driving.head_off_the_race(tab)
    walk_route(tab, "lul.l.l.l.")
  }

  tab.click("Finish and count")
  expect plight_told(tab) == plight
}
