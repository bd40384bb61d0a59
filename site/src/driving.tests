// Helpers for page tests.
import test_tabs { BrowserTab, css, open_tab }

// A low frame rate makes a long run quick to play. The run still ticks twenty times a second.
pub fn open_yards() -> BrowserTab {
  tab = open_tab("/")
  tab.set_frame_rate(10)
  tab
}

// Where something is drawn, in centimeters.
pub fn place_of(tab: BrowserTab, selector: Str) -> (F64, F64) {
  transform = tab.attribute(css(selector), "transform") else panic("it has no transform")
  numbers = transform.replace("translate(", "").replace(")", "").words().list()
  [x, y] = numbers.filter_map(it => it.to_float()) else panic("it isn't only translated")
  (x, y)
}

pub fn figures(tab: BrowserTab) -> List<Text> { tab.texts(css(".figures dd")) }

pub fn pen_counts(tab: BrowserTab) -> List<Text> { tab.texts(css(".pen-count")) }
