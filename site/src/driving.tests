// Helpers for page tests.
import test_tabs { BrowserTab, css, open_tab, wait }

// A low frame rate makes a long run quick to play. The run still ticks twenty times a second.
pub fn open_yards() -> BrowserTab {
  tab = open_tab("/")
  tab.set_frame_rate(10)
  tab
}

// The page is loaded with a touch screen already there.
pub fn open_on_a_phone(width: Int = 390, height: Int = 800) -> BrowserTab {
  tab = test_tabs.open_blank_tab()
  tab.add_touch_screen()
  tab.resize(width, height)
  tab.visit("/")
  tab.set_frame_rate(10)
  tab
}

// She waits after each, so that the next isn't taken for a double click.
pub fn press_in_turn(tab: BrowserTab, buttons: [Str]) {
  for button in buttons {
    tab.click(button)
    wait(600ms)
  }
}

// A run as it's saved. Those of the flock who aren't right or unsorted are in the wrong pen.
pub fn entry(
  job: Str,
  right: Int,
  seconds: Int,
  peak: Int,
  flock: Int = 9,
  unsorted: Int = 0,
) -> Text {
  counts = "\"right\":{right},\"wrong\":{flock - right - unsorted},\"unsorted\":{unsorted}"
  "\{\"job\":\"{job}\",\"score\":\{{counts},\"seconds\":{seconds},\"peak_stress\":{peak}}}"
}

pub fn logbook_of(entries: [Text]) -> Text { "\{\"entries\":[{entries.join(",")}]}" }

pub fn fill_logbook(tab: BrowserTab, entries: [Text]) {
  tab.store(:local, "logbook", logbook_of(entries))
}

// The logbook's table.
pub fn rows(tab: BrowserTab) -> List<Text> {
  tab.texts(css(".standings td")).chunks(4).map(cells => cells.join(" | "))
}

pub const notice = "Some saved runs couldn’t be read."

pub fn record_lines(tab: BrowserTab) -> List<Text> { tab.texts(css(".record")) }

// Where something is drawn, in centimeters.
pub fn place_of(tab: BrowserTab, selector: Str) -> (F64, F64) {
  transform = tab.attribute(css(selector), "transform") else panic("it has no transform")
  numbers = transform.replace("translate(", "").replace(")", "").words().list()
  [x, y] = numbers.filter_map(it => it.to_float()) else panic("it isn't only translated")
  (x, y)
}

// How far something is turned from facing east, in degrees clockwise.
pub fn turn_of(tab: BrowserTab, selector: Str) -> F64 {
  transform = tab.attribute(css(selector), "transform") else panic("it has no transform")
  (_, some(angle)) = transform.cut_text("rotate(") else panic("it isn't turned")
  angle.replace(")", "").to_float() else panic("its turn isn't last")
}

pub fn figures(tab: BrowserTab) -> List<Text> { tab.texts(css(".figures dd")) }

pub fn pen_counts(tab: BrowserTab) -> List<Text> { tab.texts(css(".pen-count")) }

// The title of each moment in the debrief.
pub fn moments(tab: BrowserTab) -> List<Text> { tab.texts(css(".moments b")) }

fn is_at_the_debrief(tab: BrowserTab) -> Bool { tab.count(css(".timeline")) == 1 }

// The old hand sorts any mob in under a minute.
pub fn wait_for_the_old_hand(tab: BrowserTab) {
  for _ in 0..60 {
    wait(1s)
    if is_at_the_debrief(tab) { return }
  }

  panic("the old hand has stalled")
}

// Watches her whole run, as far as its debrief.
pub fn watch_the_old_hand(tab: BrowserTab) {
  tab.click("Watch the old hand")
  wait_for_the_old_hand(tab)
}

// Replays the moment that has this number, until the replay stops on it.
pub fn replay_moment(tab: BrowserTab, number: Int) {
  tab.click(css(".moments li:nth-child({number}) > button"))
  wait(4s)
}

pub fn ringed_place(tab: BrowserTab) -> (F64, F64) {
  [x, y] = ["cx", "cy"].filter_map(name => (try tab.attribute(css(".subject"), name)).to_float())
    else panic("no sheep is ringed")
  (x, y)
}

pub fn take_over_at(tab: BrowserTab, tick: Int) {
  tab.type("Replay position", "{tick}")
  tab.click("Take over from here")
}

// The spot is in centimeters.
pub fn press_the_ground(tab: BrowserTab, x: F64, y: F64) {
  tab.point_at(css(".yards"), x, y)
  tab.pointer_down()
  tab.pointer_up()
}

pub fn hold(tab: BrowserTab, key: Str, time: Duration) {
  tab.key_down(key)
  wait(time)
  tab.key_up(key)
}

// Each character is half a second of walking up, down, left or right, or a dot for standing.
pub fn walk_route(tab: BrowserTab, route: Str) {
  for step in route.chars {
    match step {
      'u' => hold(tab, "up", 500ms)
      'd' => hold(tab, "down", 500ms)
      'l' => hold(tab, "left", 500ms)
      'r' => hold(tab, "right", 500ms)
      else => wait(500ms)
    }
  }
}

// One of the house mob is in a pen after this, so the run is entered.
pub fn make_a_short_run(tab: BrowserTab) {
  tab.press("3")
  walk_route(tab, "ddddddddrruruuuruu.lru")
  tab.click("Finish and count")
}

// She runs the house mob into the forcing pen with the race gate shut, and stands over them.
pub fn charge_the_flock(tab: BrowserTab) {
  tab.press("1")
  hold(tab, "down", 2.5s)
  hold(tab, "right", 1s)
  wait(4s)
  hold(tab, "right", 2.5s)
  wait(3s)
}

// With every gate shut, she runs the house mob onto the holding yard's south fence.
pub fn corner_the_flock(tab: BrowserTab) {
  hold(tab, "right", 2s)
  for _ in 0..8 {
    hold(tab, "down", 500ms)
    wait(500ms)
  }

  wait(2s)
}

// With every gate shut, she keeps after one of the house mob until the stress is just over 70%.
pub fn chase_one(tab: BrowserTab) { walk_route(tab, "dddrdrrrrud.d") }

// A rough run of 0:06, whose one moment is for going over the limit.
pub fn after_a_chase() -> BrowserTab {
  tab = open_yards()
  chase_one(tab)
  tab.click("Finish and count")
  tab
}

// She fills the race against its shut gate, and then goes round to stand ahead of the leader.
pub fn head_off_the_race(tab: BrowserTab) {
  tab.press("1")
  tab.press("2")
  hold(tab, "down", 2.5s)
  for _ in 0..3 {
    hold(tab, "right", 1.05s)
    wait(3s)
  }

  tab.press("2")
  hold(tab, "down", 1.8s)
  hold(tab, "right", 3.4s)
  hold(tab, "up", 1.2s)
  wait(3s)
}

// She edges the house mob all the way through without touching the sorting gate. It takes 1:26.
pub fn ease_them_through(tab: BrowserTab) {
  tab.press("1")
  tab.press("2")
  hold(tab, "down", 2.5s)
  for _ in 0..28 {
    hold(tab, "right", 200ms)
    wait(2.8s)
  }
}

// She edges a mob through, and swings the sorting gate whenever its button warns her. Unless she
// stops after some seconds, she goes on until the run ends, which for the house mob is at 1:03.
pub fn sort_by_the_warning(tab: BrowserTab, seconds: Int? = none) {
  tab.press("1")
  tab.press("2")
  hold(tab, "down", 2.5s)
  go_on_sorting(tab, seconds: seconds)
}

// A sort that takes this long has stalled.
const longest_sort_seconds = 90

pub fn go_on_sorting(tab: BrowserTab, seconds: Int? = none) {
  for fifth in 0..5 * (seconds else longest_sort_seconds) {
    if fifth % 5 == 0 and is_at_the_debrief(tab) { break }
    if tab.count(css(".wrong-way")) > 0 { tab.press("space") }
    if fifth % 15 == 0 { hold(tab, "right", 200ms) } else { wait(200ms) }
  }

  expect is_at_the_debrief(tab) == (seconds is none)
}
