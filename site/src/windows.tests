// What she can see without scrolling, in windows of every shape.
import test_tabs { BoundingBox, BrowserTab, css, wait }
import ./driving { charge_the_flock, open_yards }

with test_tabs

// A box may be a fraction of a pixel out, since the page scrolls by whole ones.
fn is_inside(box: BoundingBox, outer: BoundingBox) -> Bool {
  outer.x - 0.5 <= box.x
    and outer.y - 0.5 <= box.y
    and box.x + box.width <= outer.x + outer.width + 0.5
    and box.y + box.height <= outer.y + outer.height + 0.5
}

fn expect_in_sight(tab: BrowserTab, size: (Int, Int), selectors: [Str]) {
  window = BoundingBox { x: 0, y: 0, width: F64(size.0), height: F64(size.1) }
  hidden = selectors.filter(it => not is_inside(tab.bounding_box(css(it)), window))
  expect (size, hidden) == (size, [])
}

test "a short window shows the meter while she works, and the yards while a moment plays" {
  set_time_limit(120s)
  size = each((1000, 600), (960, 540), (1023, 640), (700, 600))
  tab = open_yards()
  tab.resize(size.0, size.1)
  tab.click("Start work")
  wait(1s)
  expect_in_sight(tab, size, [".yards", ".stress", ".sorting"])

  charge_the_flock(tab)
  tab.click("Finish and count")
  wait(1s)
  tab.click(css(".incidents button", showing: "Jam in the forcing pen"))
  wait(1s)
  expect_in_sight(tab, size, [".yards"])
  wait(3s)
  expect_in_sight(tab, size, [".yards", ".subject"])
}

// The smallest windows, some common ones, those on each side of a change of layout, and squares.
const widths = [320, 390, 568, 703, 704, 844, 1023, 1024, 1152, 1920]

fn window_sizes(width: Int) -> List<(Int, Int)> {
  heights = [320, 390, 511, 512, 640, 1024, max(568, width), width - 1]
  heights.filter(height => max(width, height) >= 568).map(height => (width, height))
}

// She waits after each, so that the next isn't taken for a double click.
fn press(tab: BrowserTab, target: Str) {
  tab.click(target)
  wait(600ms)
}

test "in any window, the yards, the meter and the sorting gate show whenever the clock starts" {
  set_time_limit(10m)
  tab = open_yards()
  for size in window_sizes(each(widths)) {
    tab.resize(size.0, size.1)
    for button in [
      "Start work", "Pause", "Carry on", "Finish and count", "Take over from here",
      "Start the clock", "Finish and count", "Back to the yards",
    ] {
      press(tab, button)
      if button is "Start work" | "Carry on" | "Start the clock" {
        expect_in_sight(tab, size, [".yards", ".stress", ".sorting"])
      }
    }
  }
}

test "in any window, picking a moment shows all of the yards, however far she has scrolled" {
  set_time_limit(10m)
  tab = open_yards()
  charge_the_flock(tab)
  wait(8s)
  press(tab, "Finish and count")
  for size in window_sizes(each(widths)) {
    tab.resize(size.0, size.1)

    // The second moment is picked twice, the last time with the page scrolled to its foot.
    for number in [1, 2] {
      tab.press_in(css(".incidents li:nth-child({number}) > button"), "enter")
      wait(600ms)
      expect_in_sight(tab, size, [".yards", "#try-again"])
    }

    tab.scroll_by(css(".standings h2"), 0, 5000)
    if size.0 > size.1 {
      expect not tab.bounding_box(css(".yards")).overlaps(tab.bounding_box(css(".records")))
    }

    tab.press("enter")
    wait(600ms)
    expect_in_sight(tab, size, [".yards"])
  }
}

fn expect_the_briefing_to_fit(tab: BrowserTab, size: (Int, Int)) {
  for mob in ["Hill mob", "Weaning day", "House mob"] {
    tab.press_in(mob, "enter")
    panel = tab.bounding_box(css("aside"))
    parts = tab.bounding_boxes(css(".segmented button, .mob li"))
    expect (size, parts.count(it => is_inside(it, panel))) == (size, 5)
    expect not tab.overflows_horizontally(css("html, .segmented, .segmented button, .mob li"))
  }
}

test "a phone on its side shows all three mobs and both head counts" {
  set_time_limit(120s)
  size = each((568, 320), (844, 390), (915, 412))
  tab = open_yards()
  tab.resize(size.0, size.1)
  expect_the_briefing_to_fit(tab, size)
}

// A browser with a mouse may take this much of the width for its scroll bar.
const scroll_bar = 17

test "in any window, nothing spills out of its panel, and the page never scrolls sideways" {
  set_time_limit(10m)
  width = each(widths)
  sizes = window_sizes(width) + [(width - scroll_bar, max(568, width))]
  tab = open_yards()
  driving.fill_logbook(tab, [driving.entry("house", 9, 1200, 100)])
  for size in sizes {
    tab.resize(size.0, size.1)
    expect_the_briefing_to_fit(tab, size)
  }

  tab.resize(1280, 800)
  driving.chase_one(tab)
  for button in ["Pause", "Finish and count", "Take over from here", "Finish and count"] {
    tab.press_in(button, "enter")
    wait(600ms)
    for size in sizes {
      tab.resize(size.0, size.1)
      spills = tab.overflows_horizontally(css("html, .panel, .controls, .gate, .timeline"))
      expect (size, spills) == (size, false)
    }
  }
}
