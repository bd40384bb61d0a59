// The picture has to show the fences, gates and sheep where the rules have them.
import test_tabs { BrowserTab, css, wait }
import vectors { vec2 }
import ./driving { open_yards, pen_counts, place_of }
import ./rules/gates { Gate }
import ./rules/geometry { Point }
import ./rules/plan { Pen, pen_at }
import ./rules/yards { Yards }
import ./sim/ground { Vec, distance, to_point }
import ./sim/old_hand
import ./sim/run { Run }

with test_tabs

// The yards at each tick of the old hand's run, worked out without the page or its frames.
fn old_hands_run() -> List<Yards> {
  var run = Run(:house)
  var history: List<Yards> = [run.yards]
  while not run.is_over() {
    expect run.seconds() < 45
    old_hand.work(edit run)
    run.tick()
    history.push(run.yards)
  }

  history
}

fn in_centimeters(spot: Point) -> Vec { vec2(F64(spot.x) / 10, F64(spot.y) / 10) }

// This is in centimeters too, but after every transform and style has had its effect.
fn center_on_screen(tab: BrowserTab, selector: Str) -> Vec {
  (picture, box) = (tab.bounding_box(css(".yards")), tab.bounding_box(css(selector)))
  center = vec2(box.x + box.width / 2 - picture.x, box.y + box.height / 2 - picture.y)
  center * (2700 / picture.width)
}

fn drawn_flock(tab: BrowserTab, yards: Yards) -> List<Vec> {
  List.filled_by(yards.animals.size, i => {
    (x, y) = place_of(tab, ".sheep.{yards.animals[i].kind.name}[data-tag='{i + 1}']")
    vec2(x, y)
  })
}

// Whether the whole flock is drawn the same part of the way from one tick to the next. The picture
// rounds to a millimeter.
fn is_between(drawn: [Vec], from: Yards, to: Yards) -> Bool {
  List.filled_by(201, i => F64(i) / 200).any(part => {
    for i, at in drawn {
      (start, end) = (in_centimeters(from.animals[i].spot), in_centimeters(to.animals[i].spot))
      if distance(at, start + (end - start) * part) > 0.11 { return false }
    }

    true
  })
}

test "every fence has its rails drawn, and no others are, at work and in the replay" {
  tab = open_yards()
  tab.click("Start work")
  if each(false, true) { tab.click("Finish and count") }
  fences = plan.fences.map(it => "{it.from.x} {it.from.y}L{it.to.x} {it.to.y}").sorted()
  for layer in [".fence", ".fence-top", ".fence-shadow"] {
    path = tab.attribute(css(layer), "d") else panic("it has no path")
    expect tab.is_visible(css(layer))
    expect path.split('M').list()[1..].map(it => Text(it)).sorted() == fences
  }
}

test "on the screen, the fences, the gates and the sheep are all to one scale" {
  tab = open_yards()
  first = in_centimeters(Run(:house).yards.animals[0].spot)
  for (selector, center) in [
    (".fence", vec2(1350.0, 750.0)),
    ("[data-gate=race] .leaf-bar", vec2(1900.0, 750.0)),
    ("[data-gate=lamb_return] .leaf-bar", vec2(900.0, 1300.0)),
    ("[data-tag='1'] .fleece", first),
  ] {
    expect distance(center_on_screen(tab, selector), center) < 3
  }
}

test "each sheep wears her own kind's mark, and each pen's sign is inside it or points there" {
  tab = open_yards()
  tab.click("Hill mob")
  expect tab.count(css(".sheep.ewe .stripe")) == 13 and tab.count(css(".sheep.lamb .spot")) == 13
  for pen in Pen.all {
    (x, y) = place_of(tab, ".sign.{pen.name}")
    expect pen_at(to_point(vec2(x, y) / 100)) == pen
    expect tab.texts(css(".sign.{pen.name} .pen-name")) == [pen.title]
  }
}

test "each count is beside its own pen's name, and big enough to read, even on a phone" {
  tab = open_yards()
  tab.resize(each(320, 390, 1280), 800)
  tab.click("Hill mob")
  for pen in Pen.all {
    expect tab.texts(css(".count.{pen.name}")) == [if pen == :holding { "26" } else { "0" }]
    count = tab.bounding_box(css(".count.{pen.name}"))
    expect count.height >= 13

    // A count is on its board, or just under its name.
    reach = test_tabs.BoundingBox { ..count, y: count.y - 3, height: count.height + 3 }
    for other in Pen.all {
      expect reach.overlaps(tab.bounding_box(css(".sign.{other.name}"))) == (other == pen)
    }
  }
}

test "the counts are drawn over the hand, the sheep and the replay's shade" {
  tab = open_yards()
  expect tab.count(css(".latch ~ .count")) == 5
  driving.chase_one(tab)
  tab.click("Finish and count")
  driving.replay_moment(tab, 1)
  expect tab.count(css(".sheep ~ .hand ~ .spotlight ~ .count")) == 5
  expect tab.count(css(".count ~ :not(.count)")) == 0
}

test "while a moment is picked out, each pen's name is over the shade and clear of the caption" {
  set_time_limit(5m)
  tab = open_yards()
  title = each("Ewe in the lamb pen", "Turnback in the race")
  if title == "Turnback in the race" {
    driving.head_off_the_race(tab)
  } else {
    tab.press("space")
    driving.ease_them_through(tab)
  }

  tab.click("Finish and count")
  places = Pen.all.map(pen => place_of(tab, ".sign.{pen.name}"))
  driving.replay_moment(tab, 1 + (driving.moments(tab).find(title) else panic("it didn't happen")))
  expect tab.texts(css(".spotlight ~ .lifted .pen-name")) == Pen.all.map(it => Text(it.title))
  expect Pen.all.map(pen => place_of(tab, ".lifted.{pen.name}")) == places
  for width in [375, 1280] {
    tab.resize(width, 800)
    caption = tab.bounding_box(css(".spotlight text"))
    expect not tab.bounding_boxes(css(".pen-name, .pen-count")).any(it => it.overlaps(caption))
  }

  // Once the shade has gone, the names lie under the sheep again.
  tab.type("Replay position", "0")
  expect tab.count(css(".lifted")) == 0 and tab.count(css(".sign .pen-name")) == 5
}

test "neither the Paused label nor the Practice one covers a count" {
  tab = open_yards()
  (width, height) = each((320, 640), (390, 750), (844, 390), (1280, 800))
  tab.resize(width, height)
  for button in ["Start work", "Finish and count", "Take over from here", "Start the clock"] {
    tab.click(button)
    wait(1s)
  }

  tab.press("p")
  for label in [".paused", ".practice"] {
    box = tab.bounding_box(css(label))
    expect not tab.bounding_boxes(css(".count")).any(it => it.overlaps(box))
  }
}

test "her circle is the flight zone of the mob that she's working" {
  tab = open_yards()
  tab.click("Hill mob")
  expect ["cx", "cy", "r"].filter_map(it => tab.attribute(css(".zone"), it))
    == ["180", "200", "480"]
}

test "the arrow points into the pen that the sorting gate is set for" {
  tab = open_yards()
  (pen, presses) = each((Pen.ewes, 0), (Pen.lambs, 1))
  for _ in 0..presses { tab.press("space") }
  wait(1s)
  expect pen_at(to_point(center_on_screen(tab, ".arrow") / 100)) == pen
}

test "as the run goes on, each sheep is drawn on the step that she has just taken" {
  set_time_limit(120s)
  history = old_hands_run()
  tab = open_yards()

  // At this rate, frames fall all over the time between two ticks.
  tab.set_frame_rate(37)
  tab.click("Watch the old hand")
  for tick in 7..history.size by 7 {
    wait(350ms)
    drawn = drawn_flock(tab, history[0])

    // The picture trails the run by up to a tick, and the run trails the clock by up to two frames.
    expect [0, 1, 2].any(lag => is_between(drawn, history[tick - lag - 1], history[tick - lag]))
  }
}

test "the replay has each sheep, gate and count just as the rules had them at that tick" {
  set_time_limit(120s)
  history = old_hands_run()
  tab = open_yards()
  driving.watch_the_old_hand(tab)
  expect tab.value("Replay position") == "{history.size - 1}"
  for tick in 0..history.size by 13 {
    tab.type("Replay position", "{tick}")
    yards = history[tick]
    expect drawn_flock(tab, yards) == yards.animals.map(it => in_centimeters(it.spot))
    expect pen_counts(tab)
      == Pen.all.map(pen => "{yards.animals.count(it => pen_at(it.spot) == pen)}")
    for gate in Gate.all {
      (post, tip) = (in_centimeters(yards.leaf(gate).from), in_centimeters(yards.leaf(gate).to))
      expect tab.attribute(css("[data-gate={gate.name}] .leaf-bar"), "d")
        == "M{post.x} {post.y}L{tip.x} {tip.y}"
    }
  }
}
