import test_tabs { BrowserTab, TestColor, css, open_blank_tab }

// At this size a meter is ten pixels, and the ice runs from 210 to 240 pixels down.
pub fn open_menu() -> BrowserTab {
  tab = open_blank_tab()
  tab.resize(1280, 700)
  tab.set_frame_rate(10)
  tab.visit("/")
  tab
}

pub fn open_game(level: Str = "First Light") -> BrowserTab {
  tab = open_menu()
  tab.click(level)
  tab.click("Dive")
  tab
}

pub fn tally(tab: BrowserTab) -> Text { tab.texts(css(".tally li")).join(", ") }

pub fn blows(tab: BrowserTab) -> List<Text> { tab.texts(css("#blows")) }

pub fn daylight(tab: BrowserTab) -> List<Text> { tab.texts(css("#daylight")) }

// How far along `whole` the middle of `part` is.
pub fn share(tab: BrowserTab, part: Str, whole: Str) -> F64 {
  (inner, outer) = (tab.bounding_box(css(part)), tab.bounding_box(css(whole)))
  (inner.x + inner.width / 2.0 - outer.x) / outer.width
}
