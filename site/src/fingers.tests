// She walks with one finger, and presses buttons with another.
import test_tabs { BrowserTab, css, wait }
import ./driving { place_of }

with test_tabs

fn open_on_a_phone() -> BrowserTab {
  tab = test_tabs.open_blank_tab()
  tab.add_touch_screen()
  tab.resize(390, 800)
  tab.visit("/")
  tab.set_frame_rate(10)
  tab
}

fn tap_with_another_finger(tab: BrowserTab, target: Str) {
  tab.finger_down(target, 20, 15, finger: 2)
  tab.finger_up(finger: 2)
}

test "a second finger works the gates and pauses, while the first goes on walking her" {
  set_time_limit(120s)
  tab = open_on_a_phone()
  tab.tap("Start work")
  wait(1s)
  tab.finger_down(css(".yards"), 300, 200)
  for setting in ["To the lamb pen", "To the ewe pen"] {
    tap_with_another_finger(tab, "Sorting gate")
    expect tab.texts(css(".sorting strong")) == [setting]
  }

  tap_with_another_finger(tab, "Race gate")
  expect tab.texts(css(".gate strong")) == ["Shut", "Open", "Shut", "Shut", "To the ewe pen"]
  tab.finger_move(css(".yards"), 600, 250)
  wait(3s)
  expect place_of(tab, ".hand").0.is_near(600, 10)
  tap_with_another_finger(tab, "Pause")
  expect tab.is_visible("Paused")

  tab.finger_up()
  tab.tap("Carry on")
  tab.tap("Sorting gate")
  expect tab.is_visible("To the lamb pen")
  tab.click("Sorting gate")
  expect tab.is_visible("To the ewe pen")
  tab.press(each("space", "enter"))
  expect tab.is_visible("To the lamb pen")
}

// Loads the page afresh, and presses these buttons in turn.
fn get_to(tab: BrowserTab, buttons: [Str]) {
  tab.reload()
  for button in buttons {
    tab.click(button)
    wait(600ms)
  }
}

test "every button that shows while she works does for a second finger what one click does" {
  set_time_limit(10m)
  way: List<Str> = each(
    ["Start work"],
    ["Watch the old hand"],
    ["Start work", "Finish and count", "Take over from here", "Start the clock"],
    ["Start work", "Finish and count", "Take over from here", "Start the clock", "Pause"],
  )
  tab = open_on_a_phone()
  get_to(tab, way)
  buttons = tab.texts(css("button:enabled")).map(words => css("button", text: words))
  expect buttons.size >= 2
  for button in buttons {
    get_to(tab, way)
    before = tab.screen()
    tab.click(button)
    clicked = tab.screen()

    get_to(tab, way)
    tab.finger_down(css(".yards"), 180, 200)
    tap_with_another_finger(tab, button)
    tab.finger_up()
    expect tab.screen() == clicked and clicked != before
  }
}

test "a tap counts once, whenever another finger comes and goes" {
  set_time_limit(120s)
  tab = open_on_a_phone()
  get_to(tab, ["Start work"])

  // B puts a finger on the button and b lifts it, and G and g do the same on the ground.
  for order in ["Bb", "GBbg", "GBgb", "BGbg", "BGgb", "GgBb", "BbGg"] {
    before = tab.texts(css(".sorting strong"))
    for step in order.chars {
      match step {
        'B' => tab.finger_down("Sorting gate", 20, 15, finger: 2)
        'b' => tab.finger_up(finger: 2)
        'G' => tab.finger_down(css(".yards"), 180, 200)
        else => tab.finger_up()
      }
    }

    wait(1s)
    expect (order, tab.texts(css(".sorting strong"))) != (order, before)
  }
}

test "a second finger that slides off a button, or is interrupted, doesn't press it" {
  set_time_limit(120s)
  tab = open_on_a_phone()
  get_to(tab, ["Start work"])
  tab.finger_down(css(".yards"), 180, 200)
  tab.finger_down("Sorting gate", 20, 15, finger: 2)
  tab.finger_move("Race gate", 20, 15, finger: 2)
  tab.finger_up(finger: 2)
  tab.finger_down("Sorting gate", 20, 15, finger: 2)
  tab.cancel_touch()
  expect tab.texts(css(".gate strong")) == ["Shut", "Shut", "Shut", "Shut", "To the ewe pen"]
}

test "a double tap on Finish doesn't throw the debrief away" {
  tab = open_on_a_phone()
  tab.resize(1280, 800)
  get_to(tab, ["Start work"])
  finish = tab.bounding_box("Finish and count")
  tab.finger_down("Finish and count", 20, 15)
  tab.finger_up()
  again = tab.bounding_box("Back to the yards")
  expect again.overlaps(finish)
  tab.finger_down("Back to the yards", finish.x + 20 - again.x, finish.y + 15 - again.y)
  tab.finger_up()
  expect tab.is_visible("Calm, but unfinished")
}
