// What she can see without scrolling, in windows of every shape, phones among them.
import test_tabs { BoundingBox, BrowserTab, css, wait }
import ./driving { after_a_chase, charge_the_flock, open_on_a_phone, open_yards, press_in_turn }

with test_tabs

const yards = css(".yards")
const meter = css(".stress")
const sorting_gate = css(".sorting")

fn is_inside(box: BoundingBox, outer: BoundingBox) -> Bool {
  outer.x <= box.x
    and outer.y <= box.y
    and box.x + box.width <= outer.x + outer.width
    and box.y + box.height <= outer.y + outer.height
}

// A box may be a fraction of a pixel out, since the page scrolls by whole ones.
fn with_slack(box: BoundingBox) -> BoundingBox {
  BoundingBox { x: box.x - 0.5, y: box.y - 0.5, width: box.width + 1, height: box.height + 1 }
}

fn whole_window(size: (Int, Int)) -> BoundingBox {
  with_slack(BoundingBox { x: 0, y: 0, width: F64(size.0), height: F64(size.1) })
}

// In an upright window, the yards and their controls stay at the top and hide what's behind them.
fn below_the_stage(tab: BrowserTab, size: (Int, Int)) -> BoundingBox {
  stage = tab.bounding_box(css(".stage"))
  top = stage.y + stage.height
  BoundingBox { x: 0, y: top, width: F64(size.0), height: F64(size.1) - top }
}

// The area is on both sides of the comparison so that a failure shows it.
fn expect_in_sight(tab: BrowserTab, area: BoundingBox, targets: [Str]) {
  hidden = targets.filter(it => not is_inside(tab.bounding_box(it), area))
  expect (area, hidden) == (area, [])
}

test "a short window shows the meter while she works, and the yards while a moment plays" {
  set_time_limit(120s)
  size = each((1000, 600), (960, 540), (1023, 640), (700, 600))
  tab = open_yards()
  tab.resize(size.0, size.1)
  tab.click("Start work")
  wait(1s)
  expect_in_sight(tab, whole_window(size), [yards, meter, sorting_gate])

  charge_the_flock(tab)
  tab.click("Finish and count")
  wait(1s)
  tab.click(css(".moments button", showing: "Jam in the forcing pen"))
  wait(1s)
  expect_in_sight(tab, whole_window(size), [yards])
  wait(3s)
  expect_in_sight(tab, whole_window(size), [yards, css(".subject")])
}

// The smallest windows, some common ones, those on each side of a change of layout, and squares.
// app.css lists the layouts.
const widths = [320, 390, 568, 703, 704, 844, 1023, 1024, 1152, 1920]

fn window_sizes(width: Int) -> List<(Int, Int)> {
  heights = [320, 390, 511, 512, 640, 1024, max(568, width), width - 1]
  heights.filter(height => max(width, height) >= 568).map(height => (width, height))
}

test "in any window, the yards, the meter and the sorting gate show whenever the clock starts" {
  set_time_limit(10m)
  tab = open_yards()
  for size in window_sizes(each(widths)) {
    tab.resize(size.0, size.1)
    for button in [
      "Start work", "Pause", "Carry on", "Finish and count", "Take over from here",
      "Start the clock", "Finish and count", "Back to the yards",
    ] {
      press_in_turn(tab, [button])
      if button is "Start work" | "Carry on" | "Start the clock" {
        expect_in_sight(tab, whole_window(size), [yards, meter, sorting_gate])
      }
    }
  }
}

test "in any window, picking a moment shows all of the yards, however far she has scrolled" {
  set_time_limit(10m)
  tab = open_yards()
  charge_the_flock(tab)
  wait(8s)
  press_in_turn(tab, ["Finish and count"])
  for size in window_sizes(each(widths)) {
    tab.resize(size.0, size.1)

    // The second moment is picked twice, the last time with the page scrolled to its foot.
    for number in [1, 2] {
      tab.press_in(css(".moments li:nth-child({number}) > button"), "enter")
      wait(600ms)
      expect_in_sight(tab, whole_window(size), [yards, "Try it again"])
    }

    tab.scroll_by(css(".standings h2"), 0, 5000)
    if size.0 > size.1 {
      expect not tab.bounding_box(yards).overlaps(tab.bounding_box(css(".records")))
    }

    tab.press("enter")
    wait(600ms)
    expect_in_sight(tab, whole_window(size), [yards])
  }
}

fn expect_the_briefing_to_fit(tab: BrowserTab, size: (Int, Int)) {
  for mob in ["Hill mob", "Weaning day", "House mob"] {
    tab.press_in(mob, "enter")
    panel = with_slack(tab.bounding_box(css("aside")))
    parts = tab.bounding_boxes(css(".segmented button, .mob li"))
    expect (size, parts.count(it => is_inside(it, panel))) == (size, 5)
    expect not tab.overflows_horizontally(css("html, .segmented, .segmented button, .mob li"))
  }
}

test "a phone on its side shows all three mobs and both head counts" {
  set_time_limit(120s)
  size = each((568, 320), (844, 390), (915, 412))
  tab = open_yards()
  tab.resize(size.0, size.1)
  expect_the_briefing_to_fit(tab, size)
}

// A browser with a mouse may take this much of the width for its scroll bar.
const scroll_bar = 17

test "in any window, nothing spills out of its panel, and the page never scrolls sideways" {
  set_time_limit(10m)
  width = each(widths)
  sizes = window_sizes(width) + [(width - scroll_bar, max(568, width))]
  tab = open_yards()
  driving.fill_logbook(tab, [driving.entry("house", 9, 1200, 100)])
  for size in sizes {
    tab.resize(size.0, size.1)
    expect_the_briefing_to_fit(tab, size)
  }

  tab.resize(1280, 800)
  driving.chase_one(tab)
  for button in ["Pause", "Finish and count", "Take over from here", "Finish and count"] {
    tab.press_in(button, "enter")
    wait(600ms)
    for size in sizes {
      tab.resize(size.0, size.1)
      spills = tab.overflows_horizontally(css("html, .panel, .controls, .gate, .timeline"))
      expect (size, spills) == (size, false)
    }
  }
}

test "on a phone, starting work brings the stress meter into sight" {
  size = (390, 700)
  tab = open_yards()
  tab.resize(size.0, size.1)
  tab.click("Start work")
  wait(1s)
  expect_in_sight(tab, below_the_stage(tab, size), [meter])
}

test "on an upright phone, each step of a practice comes into sight and fits the screen" {
  set_time_limit(120s)
  size = (390, 750)
  tab = after_a_chase()
  tab.resize(size.0, size.1)
  tab.tap(css(".moments li > button"))
  wait(1s)
  expect_in_sight(tab, below_the_stage(tab, size), ["Try it again"])
  tab.tap("Try it again")
  wait(1s)
  expect_in_sight(tab, below_the_stage(tab, size), ["Start the clock"])
  expect tab.bounding_box(css(".practice")).y >= 0
  expect not tab.overflows_horizontally(css("html"))

  tab.tap("Finish and count")
  wait(1s)
  expect_in_sight(tab, below_the_stage(tab, size), [css(".comparison")])
  expect not tab.overflows_horizontally(css("html"))
  expect tab.bounding_box(css(".comparison td:last-child", text: "72%")).x < 340

  tab.tap("Back to the original run")
  wait(1s)
  expect_in_sight(tab, below_the_stage(tab, size), [css("h2", text: "Too rough")])
  tab.tap("Take over from here")
  wait(1s)
  expect_in_sight(tab, below_the_stage(tab, size), ["Start the clock"])
}

test "on a 375 by 667 phone, a waiting practice has the yards and all of Start the clock in sight" {
  set_time_limit(120s)
  size = (375, 667)
  tab = open_on_a_phone(width: size.0, height: size.1)
  driving.chase_one(tab)
  tab.tap("Finish and count")
  wait(1s)
  driving.replay_moment(tab, 1)
  tab.tap(each("Try it again", "Take over from here"))
  wait(1s)
  expect tab.bounding_box(yards).y >= 0
  expect_in_sight(tab, below_the_stage(tab, size), ["Start the clock", meter, css(".boss")])
}

test "on the smallest phones, the original's figures and the takeover's mark aren't cut off" {
  tab = after_a_chase()
  driving.take_over_at(tab, 40)
  driving.walk_route(tab, "uuuu")
  tab.click("Finish and count")
  (width, height) = each((320, 640), (844, 390))
  tab.resize(width, height)
  for (inner, outer) in [
    (".comparison th:last-child", ".comparison"),
    (".takeover span", ".chart"),
  ] {
    (part, whole) = (tab.bounding_box(css(inner)), tab.bounding_box(css(outer)))
    expect whole.x <= part.x and part.x + part.width <= whole.x + whole.width + 0.5
  }
}
