import test_tabs { css, wait }
import ./driving { charge_the_flock, figures, open_yards, pen_counts, place_of }

with test_tabs

test "each job's flock is drawn, and counted in the holding yard" {
  tab = open_yards()
  expect tab.count(css(".sheep.ewe")) == 5 and tab.count(css(".sheep.lamb")) == 4
  expect pen_counts(tab) == ["9", "0", "0", "0", "0"]
  tab.click("Weaning day")
  expect tab.texts(css(".mob li")) == ["9 ewes", "8 lambs"]
  expect tab.count(css(".sheep.ewe")) == 9 and tab.count(css(".sheep.lamb")) == 8
  expect pen_counts(tab) == ["17", "0", "0", "0", "0"]
}

test "the clock waits for her first move, and stops for a pause" {
  tab = open_yards()
  wait(30s)
  tab.press("1")
  wait(3.5s)
  expect figures(tab) == ["0 of 9", "0", "0:03"]
  tab.press("p")
  wait(30s)
  expect tab.is_disabled("Race gate")
  tab.press("2")
  tab.click("Carry on")
  wait(1s)
  expect figures(tab)[2] == "0:04"
  expect tab.attribute("Race gate", "aria-pressed") == "false"
}

test "gates are worked by their keys and their buttons" {
  tab = open_yards()
  tab.click("Race gate")
  tab.press("4")
  tab.press("space")
  wait(2s)
  expect tab.texts(css(".gate strong")) == ["Shut", "Open", "Shut", "Open", "To the lamb pen"]

  // The tip is on the race's north rail, which shuts off the ewe pen.
  expect tab.attribute(css("[data-gate=sorting] .leaf-bar"), "d") == "M2170 750L2050 705"
}

test "holding Space swings the gate once" {
  tab = open_yards()
  tab.click("Start work")
  tab.key_down("space")
  tab.key_repeat("space")
  tab.key_up("space")
  expect tab.is_visible("To the lamb pen")
}

test "she walks while a key is held, even if it's let go during a pause" {
  tab = open_yards()
  key = each("right", "d")
  tab.key_down(key)
  wait(1s)
  tab.press("p")
  tab.key_up(key)
  tab.press("p")
  wait(1s)
  (x, y) = place_of(tab, ".hand")
  expect 330 < x < 440 and y == 200
  wait(2s)
  expect place_of(tab, ".hand") == (x, y)
}

test "WASD walks her as far as the verge, but not with Ctrl or Alt" {
  tab = open_yards()
  for (modifier, key) in [("ctrl", "d"), ("alt", "s")] {
    tab.key_down(modifier)
    driving.hold(tab, key, 1s)
    tab.key_up(modifier)
  }

  expect place_of(tab, ".hand") == (180.0, 200.0) and tab.is_visible("Start work")

  driving.hold(tab, "s", 1s)
  (x, y) = place_of(tab, ".hand")
  expect x == 180 and y > 330 and not tab.is_visible("Start work")
  driving.hold(tab, "a", 2s)
  driving.hold(tab, "w", 3s)
  expect place_of(tab, ".hand") == (40.0, 40.0)
}

test "a key that's pressed during a pause takes her away as soon as it ends" {
  tab = open_yards()
  tab.click("Start work")
  tab.press("p")
  tab.key_down("left")
  wait(1s)
  expect tab.is_visible("Paused") and place_of(tab, ".hand") == (180.0, 200.0)
  tab.press("p")
  wait(1s)
  expect place_of(tab, ".hand") == (40.0, 200.0)
}

type Arrow = up | down | left | right
type Fingering = press_or_let_go(Arrow) | pause_or_carry_on

test "she goes the way of the keys that are held, whenever she paused" (steps: List<Fingering>) {
  tab = open_yards()
  tab.click("Start work")
  var held = Set<Arrow>()
  for step in steps {
    match step {
      :press_or_let_go(arrow) if held.has(arrow) => {
        _ = held.swap_remove(arrow)
        tab.key_up(arrow.name)
      }
      :press_or_let_go(arrow) => {
        _ = held.add(arrow)
        tab.key_down(arrow.name)
      }
      :pause_or_carry_on => tab.press("p")
    }
  }

  if tab.is_visible("Paused") { tab.press("p") }
  (x, y) = place_of(tab, ".hand")
  wait(400ms)
  (new_x, new_y) = place_of(tab, ".hand")
  expect (new_x > x) == (held.has(:right) and not held.has(:left))
  expect (new_x < x) == (held.has(:left) and not held.has(:right))
  expect (new_y > y) == (held.has(:down) and not held.has(:up))
  expect (new_y < y) == (held.has(:up) and not held.has(:down))
}

test "she follows a drag, and not a pointer that has been let go" {
  tab = open_yards()
  tab.point_at(css(".yards"), 300, 200)
  tab.pointer_down()
  tab.point_at(css(".yards"), 600, 250)
  tab.pointer_up()
  tab.point_at(css(".yards"), 1500, 300)
  wait(3s)
  (x, y) = place_of(tab, ".hand")
  expect x.is_near(600, 4) and y.is_near(250, 4)
}

test "a press on the ground during a pause doesn't send her there" {
  tab = open_yards()
  tab.click("Start work")
  tab.press("p")
  tab.click(css(".yards"))
  expect tab.is_visible("Paused")
  tab.press("p")
  wait(1s)
  expect place_of(tab, ".hand") == (180.0, 200.0)
}

test "a gate's tag or a right click works a gate, and doesn't move her" {
  tab = open_yards()
  tab.click(css(".latch[data-gate=yard]"))
  tab.right_click(css(".yards"))
  wait(1s)
  expect tab.texts(css(".gate strong")) == ["Open", "Shut", "Shut", "Shut", "To the lamb pen"]
  expect place_of(tab, ".hand") == (180.0, 200.0)
}

test "the boss, the meter and the sheep all show a jam" {
  tab = open_yards()
  tab.click("Start work")
  expect tab.has_text(css(".boss"), "Open the yard gate") and tab.count(css(".bubble.alarmed")) == 0
  charge_the_flock(tab)
  expect tab.has_text(css(".boss"), "Step back!") and tab.count(css(".bubble.alarmed")) > 0
  wait(15s)
  expect tab.is_visible("Stress 100%") and tab.is_visible("Peak 100%, limit 70%")
}

test "the boss's advice stays up for two seconds, unless there's something more pressing" {
  tab = open_yards()
  tab.press("1")
  wait(1.5s)
  expect tab.has_text(css(".boss"), "Set your gates first")
  wait(1s)
  expect tab.texts(css(".boss p")) == ["The race is a dead end until you open the race gate."]
  tab.press("1")
  wait(300ms)
  expect tab.has_text(css(".boss"), "Set your gates first")
}

test "the sorting button warns when the next sheep is going the wrong way" {
  tab = open_yards()
  driving.head_off_the_race(tab)
  expect tab.is_visible("Next: ewe") and tab.count(css(".wrong-way, .to-lambs")) == 0
  tab.click("Sorting gate")
  wait(500ms)
  expect tab.count(css(".wrong-way")) == 1 and tab.count(css(".arrow.to-lambs")) == 1
}

test "Space works as her first move too" {
  tab = open_yards()
  tab.press("space")
  expect tab.is_visible("To the lamb pen") and tab.is_visible("Pause")
}

test "leaving the page pauses the run, and lets go of the keys" {
  tab = open_yards()
  tab.key_down("right")
  wait(1s)
  tab.hide()
  tab.show()
  tab.click("Carry on")
  wait(1s)
  stopped = place_of(tab, ".hand")
  wait(1s)
  expect place_of(tab, ".hand") == stopped
}

test "random clicks and keys don't break the page" {
  set_time_limit(120s)
  open_yards().run_random_steps(80)
}
