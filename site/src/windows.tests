// What she can see without scrolling, in windows of every shape.
import test_tabs { BoundingBox, BrowserTab, css, wait }
import ./driving { charge_the_flock, open_yards }

with test_tabs

// A box may be a fraction of a pixel out, since the page scrolls by whole ones.
fn is_inside(box: BoundingBox, outer: BoundingBox) -> Bool {
  outer.x - 0.5 <= box.x
    and outer.y - 0.5 <= box.y
    and box.x + box.width <= outer.x + outer.width + 0.5
    and box.y + box.height <= outer.y + outer.height + 0.5
}

fn expect_in_sight(tab: BrowserTab, size: (Int, Int), selectors: [Str]) {
  window = BoundingBox { x: 0, y: 0, width: F64(size.0), height: F64(size.1) }
  hidden = selectors.filter(it => not is_inside(tab.bounding_box(css(it)), window))
  expect (size, hidden) == (size, [])
}

test "a short window shows the meter while she works, and the yards while a moment plays" {
  set_time_limit(120s)
  size = each((1000, 600), (960, 540), (1023, 640), (700, 600))
  tab = open_yards()
  tab.resize(size.0, size.1)
  tab.click("Start work")
  wait(1s)
  expect_in_sight(tab, size, [".yards", ".stress", ".sorting"])

  charge_the_flock(tab)
  tab.click("Finish and count")
  wait(1s)
  tab.click(css(".incidents button", showing: "Jam in the forcing pen"))
  wait(1s)
  expect_in_sight(tab, size, [".yards"])
  wait(3s)
  expect_in_sight(tab, size, [".yards", ".subject"])
}
