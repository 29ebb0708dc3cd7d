// How the tests open the page and read it. days.tests plays a day on it.
import test_tabs { BoundingBox, BrowserTab, TestColor, becomes_true, css, open_blank_tab, wait }
import ./draw/scene { Scene }

// What the page is opened on. Few frames and a small window make a day quick to play.
pub data Device { width: Int, height: Int, frame_rate: Int = 4, has_touch: Bool = false }

// At this size a meter is ten pixels, and the ice runs from 210 to 240 pixels down.
pub const desktop = Device { width: 1280, height: 700, frame_rate: 10 }

pub const small_window = Device { width: 400, height: 300 }

// This is just high enough for the cards.
pub const slim_window = Device { width: 390, height: 540 }

pub fn phone(width: Int, height: Int, frame_rate: Int = 4) -> Device {
  Device { width, height, frame_rate, has_touch: true }
}

pub fn open_menu(device: Device = desktop) -> BrowserTab {
  tab = open_blank_tab()
  if device.has_touch { tab.add_touch_screen() }
  tab.resize(device.width, device.height)
  tab.set_frame_rate(device.frame_rate)
  tab.visit("/")
  tab
}

pub fn level_button(title: Str) -> Text { css(".level b", text: title) }

// The page just after "Dive".
pub fn open_game(level: Str = "First Light", device: Device = desktop) -> BrowserTab {
  tab = open_menu(device)
  for button in [level_button(level), "Dive"] {
    if device.has_touch { tab.tap(button) } else { tab.click(button) }
  }

  tab
}

// The screens that the game has to fit.
pub const screens: List<(Int, Int)> = [
  (280, 653), (320, 568), (360, 640), (375, 553), (390, 664), (390, 844), (768, 1024), (568, 320),
  (667, 331), (740, 280), (844, 390), (1280, 700), (1366, 650), (1920, 950),
]

// Pauses the day to look at one moment on every screen, and lists what `faults` finds on each.
pub fn on_every_screen(tab: BrowserTab, faults: fn() -> List<Text>) -> List<Text> {
  sea = tab.bounding_box(css("#sea"))
  var found = List<Text>()
  tab.press("p")
  for (width, height) in screens {
    tab.resize(width, height)
    wait(250ms)
    found.append(faults().map(fault => "{width} by {height}: {fault}"))
  }

  tab.resize(sea.width.to_int_clamped(), sea.height.to_int_clamped())
  tab.press("p")
  found
}

// It says where the ice is on the tab's screen, and how long a meter is.
pub fn scene_on(tab: BrowserTab) -> Scene {
  sea = tab.bounding_box(css("#sea"))
  Scene { width: sea.width, height: sea.height, center: 0.0, time: 0.0, dusk: 0.0 }
}

pub fn steps(from: F64, to: F64, step: F64) -> List<F64> {
  List.filled_by(((to - from) / step).ceil().to_int_clamped(0, 2000), i => from + step * F64(i))
}

pub const pips_yellow = TestColor { r: 255, g: 212, b: 94, a: 255 }
pub const clocks_red = TestColor { r: 184, g: 64, b: 44, a: 255 }

fn rows_with(tab: BrowserTab, paper: TestColor, x: F64, near_y: F64) -> List<F64> {
  steps(near_y - 20.0, near_y + 20.0, 1.0).filter(y => tab.color_at(css("#sea"), x, y) == paper)
}

// As much as shows of a tag above the ice that has this color. It's sought from the middle outward.
pub fn tag_of(tab: BrowserTab, paper: TestColor) -> BoundingBox {
  scene = scene_on(tab)
  surface = scene.surface().floor()
  (near_x, near_y) = steps(10.0, scene.width - 10.0, 20.0)
      .sorted_by(x => (x - scene.width / 2.0).abs().to_int_clamped())
      .flat_map(x => steps(max(surface - 90.0, 20.0), surface - 21.0, 3.0).map(y => (x, y)))
      .first_where(((x, y)) => tab.color_at(css("#sea"), x, y) == paper)
    else panic("there's no tag")
  rough = rows_with(tab, paper, near_x, near_y)
  middle = ((rough[0] + rough[rough.size - 1]) / 2.0).floor()
  columns = steps(max(near_x - 110.0, 0.0), min(near_x + 110.0, scene.width), 1.0)
    .filter(x => tab.color_at(css("#sea"), x, middle) == paper)
  rows = rows_with(tab, paper, columns[0] + 12.0, near_y)
  BoundingBox {
    x: columns[0],
    y: rows[0],
    width: columns[columns.size - 1] + 1.0 - columns[0],
    height: rows[rows.size - 1] + 1.0 - rows[0],
  }
}

pub fn tally(tab: BrowserTab) -> Text { tab.texts(css(".tally li")).join(", ") }

pub fn blows(tab: BrowserTab) -> List<Text> { tab.texts(css("#blows")) }

pub fn daylight(tab: BrowserTab) -> List<Text> { tab.texts(css("#daylight")) }

// How far along `whole` the middle of `part` is.
pub fn share(tab: BrowserTab, part: Str, whole: Str) -> F64 {
  (inner, outer) = (tab.bounding_box(css(part)), tab.bounding_box(css(whole)))
  (inner.x + inner.width / 2.0 - outer.x) / outer.width
}

pub fn is_within(inner: BoundingBox, outer: BoundingBox) -> Bool {
  outer.x <= inner.x
    and inner.x + inner.width <= outer.x + outer.width
    and outer.y <= inner.y
    and inner.y + inner.height <= outer.y + outer.height
}

// Waits until the map has finished tracing.
pub fn wait_for_map(tab: BrowserTab) {
  expect becomes_true(130s, () => tab.is_visible("Try again"))
  wait(4s)
  tab.resize(1280, 700)
  wait(500ms)
}
