// How the tests open the page and read it. days.tests plays a day on it.
import test_tabs { BoundingBox, BrowserTab, becomes_true, css, open_blank_tab, wait }

// What the page is opened on. Few frames and a small window make a day quick to play.
pub data Device { width: Int, height: Int, frame_rate: Int = 4, has_touch: Bool = false }

// At this size a meter is ten pixels, and the ice runs from 210 to 240 pixels down.
pub const desktop = Device { width: 1280, height: 700, frame_rate: 10 }

pub const small_window = Device { width: 400, height: 300 }

// This is just high enough for the cards.
pub const slim_window = Device { width: 390, height: 540 }

pub fn phone(width: Int, height: Int, frame_rate: Int = 4) -> Device {
  Device { width, height, frame_rate, has_touch: true }
}

pub fn open_menu(device: Device = desktop) -> BrowserTab {
  tab = open_blank_tab()
  if device.has_touch { tab.add_touch_screen() }
  tab.resize(device.width, device.height)
  tab.set_frame_rate(device.frame_rate)
  tab.visit("/")
  tab
}

pub fn level_button(title: Str) -> Text { css(".level b", text: title) }

// The page just after "Dive".
pub fn open_game(level: Str = "First Light", device: Device = desktop) -> BrowserTab {
  tab = open_menu(device)
  for button in [level_button(level), "Dive"] {
    if device.has_touch { tab.tap(button) } else { tab.click(button) }
  }

  tab
}

// The screens that the game has to fit.
const screens: List<(Int, Int)> = [
  (280, 653), (320, 568), (360, 640), (375, 553), (390, 664), (390, 844), (768, 1024), (568, 320),
  (667, 331), (740, 280), (844, 390), (1280, 700), (1366, 650), (1920, 950),
]

// Looks at one moment on every screen, and lists what `faults` finds on each. The sea needs a frame
// to be repainted, so the day is paused for that. The overlay needs none, and a pause would cover
// it and end a hurry.
pub fn on_every_screen(
  tab: BrowserTab,
  faults: fn() -> List<Text>,
  repaints: Bool = true,
) -> List<Text> {
  sea = tab.bounding_box(css("#sea"))
  var found = List<Text>()
  if repaints { tab.press("p") }
  for (width, height) in screens {
    tab.resize(width, height)
    if repaints { wait(250ms) }
    found.append(faults().map(fault => "{width} by {height}: {fault}"))
  }

  tab.resize(sea.width.to_int_clamped(), sea.height.to_int_clamped())
  if repaints { tab.press("p") }
  found
}

pub fn tally(tab: BrowserTab) -> Text { tab.texts(css(".tally li")).join(", ") }

pub fn blows(tab: BrowserTab) -> List<Text> { tab.texts(css("#blows")) }

pub fn daylight(tab: BrowserTab) -> List<Text> { tab.texts(css("#daylight")) }

// How far along `whole` the middle of `part` is.
pub fn share(tab: BrowserTab, part: Str, whole: Str) -> F64 {
  (inner, outer) = (tab.bounding_box(css(part)), tab.bounding_box(css(whole)))
  (inner.x + inner.width / 2.0 - outer.x) / outer.width
}

pub fn is_within(inner: BoundingBox, outer: BoundingBox) -> Bool {
  outer.x <= inner.x
    and inner.x + inner.width <= outer.x + outer.width
    and outer.y <= inner.y
    and inner.y + inner.height <= outer.y + outer.height
}

// Waits until the map has finished tracing.
pub fn wait_for_map(tab: BrowserTab) {
  expect becomes_true(130s, () => tab.is_visible("Try again"))
  wait(4s)
  tab.resize(1280, 700)
  wait(500ms)
}

pub const breath_lesson =
  "Watch their breath. The bar on each beluga's card is the breath that it has left."

pub fn advice_shown(tab: BrowserTab) -> List<Text> { tab.texts(css(".advice p")) }
