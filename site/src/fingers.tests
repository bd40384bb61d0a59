// Touch: she walks with one finger, and presses buttons with another. What fits on a phone's screen
// is in windows.tests.
import test_tabs { BrowserTab, css, wait }
import ./driving { open_on_a_phone, open_yards, place_of, press_in_turn }

with test_tabs

fn tap_with_another_finger(tab: BrowserTab, target: Str) {
  tab.finger_down(target, 20, 15, finger: 2)
  tab.finger_up(finger: 2)
}

test "on a phone, one finger steers while another works a gate" {
  tab = open_yards()
  tab.resize(390, 750)
  tab.finger_down(css(".yards"), 300, 300)
  tab.finger_down(css(".yards"), 2290, 750, finger: 2)
  tab.finger_up(finger: 2)
  tab.finger_move(css(".yards"), 600, 250)
  tab.cancel_touch()
  wait(3s)
  expect tab.is_visible("To the lamb pen") and place_of(tab, ".hand").0.is_near(600, 10)
  expect not tab.overflows_horizontally(css("html"))
  tab.click("Finish and count")
  expect not tab.overflows_horizontally(css("html"))
}

test "a second finger works the gates and pauses, while the first goes on walking her" {
  set_time_limit(120s)
  tab = open_on_a_phone()
  tab.tap("Start work")
  wait(1s)
  tab.finger_down(css(".yards"), 300, 200)
  for setting in ["To the lamb pen", "To the ewe pen"] {
    tap_with_another_finger(tab, "Sorting gate")
    expect tab.texts(css(".sorting strong")) == [setting]
  }

  tap_with_another_finger(tab, "Race gate")
  expect tab.texts(css(".gate strong")) == ["Shut", "Open", "Shut", "Shut", "To the ewe pen"]
  tab.finger_move(css(".yards"), 600, 250)
  wait(3s)
  expect place_of(tab, ".hand").0.is_near(600, 10)
  tap_with_another_finger(tab, "Pause")
  expect tab.is_visible("Paused")

  tab.finger_up()
  tab.tap("Carry on")
  tab.tap("Sorting gate")
  expect tab.is_visible("To the lamb pen")
  tab.click("Sorting gate")
  expect tab.is_visible("To the ewe pen")
  tab.press(each("space", "enter"))
  expect tab.is_visible("To the lamb pen")
}

test "every button that shows while she works does for a second finger what one click does" {
  set_time_limit(10m)
  way: List<Str> = each(
    ["Start work"],
    ["Watch the old hand"],
    ["Start work", "Finish and count", "Take over from here", "Start the clock"],
    ["Start work", "Finish and count", "Take over from here", "Start the clock", "Pause"],
  )
  tab = open_on_a_phone()
  press_in_turn(tab, way)
  buttons = tab.texts(css("button:enabled")).map(words => css("button", text: words))
  expect buttons.size >= 2
  for button in buttons {
    tab.reload()
    press_in_turn(tab, way)
    before = tab.screen()
    tab.click(button)
    clicked = tab.screen()

    tab.reload()
    press_in_turn(tab, way)
    tab.finger_down(css(".yards"), 180, 200)
    tap_with_another_finger(tab, button)
    tab.finger_up()
    expect tab.screen() == clicked and clicked != before
  }
}

test "a tap counts once, whenever another finger comes and goes" {
  set_time_limit(120s)
  tab = open_on_a_phone()
  press_in_turn(tab, ["Start work"])

  // B puts a finger on the button and b lifts it, and G and g do the same on the ground.
  for order in ["Bb", "GBbg", "GBgb", "BGbg", "BGgb", "GgBb", "BbGg"] {
    before = tab.texts(css(".sorting strong"))
    for step in order.chars {
      match step {
        'B' => tab.finger_down("Sorting gate", 20, 15, finger: 2)
        'b' => tab.finger_up(finger: 2)
        'G' => tab.finger_down(css(".yards"), 180, 200)
        else => tab.finger_up()
      }
    }

    wait(1s)
    expect (order, tab.texts(css(".sorting strong"))) != (order, before)
  }
}

test "a second finger that slides off a button, or is interrupted, doesn't press it" {
  set_time_limit(120s)
  tab = open_on_a_phone()
  press_in_turn(tab, ["Start work"])
  tab.finger_down(css(".yards"), 180, 200)
  tab.finger_down("Sorting gate", 20, 15, finger: 2)
  tab.finger_move("Race gate", 20, 15, finger: 2)
  tab.finger_up(finger: 2)
  tab.finger_down("Sorting gate", 20, 15, finger: 2)
  tab.cancel_touch()
  expect tab.texts(css(".gate strong")) == ["Shut", "Shut", "Shut", "Shut", "To the ewe pen"]
}

test "a double tap on Finish doesn't throw the debrief away" {
  tab = open_on_a_phone()
  tab.resize(1280, 800)
  press_in_turn(tab, ["Start work"])
  finish = tab.bounding_box("Finish and count")
  tab.finger_down("Finish and count", 20, 15)
  tab.finger_up()
  again = tab.bounding_box("Back to the yards")
  expect again.overlaps(finish)
  tab.finger_down("Back to the yards", finish.x + 20 - again.x, finish.y + 15 - again.y)
  tab.finger_up()
  expect tab.is_visible("Calm, but unfinished")
}
