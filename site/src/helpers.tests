import test_tabs { BoundingBox, BrowserTab, TestColor, becomes_true, css, open_blank_tab, wait }
import ./draw/scene { Scene }
import ./rules/advice { advice_for }
import ./rules/crossing { Crossing }
import ./rules/forecast { Forecast }
import ./rules/levels { levels }
import ./rules/units { second }
import ./rules/whale { Facing }

// What the page is opened on. Few frames and a small window make a day quick to play.
pub data Device { width: Int, height: Int, frame_rate: Int = 4, has_touch: Bool = false }

// At this size a meter is ten pixels, and the ice runs from 210 to 240 pixels down.
pub const desktop = Device { width: 1280, height: 700, frame_rate: 10 }

pub fn phone(width: Int, height: Int, frame_rate: Int = 4) -> Device {
  Device { width, height, frame_rate, has_touch: true }
}

pub fn open_menu(device: Device = desktop) -> BrowserTab {
  tab = open_blank_tab()
  if device.has_touch { tab.add_touch_screen() }
  tab.resize(device.width, device.height)
  tab.set_frame_rate(device.frame_rate)
  tab.visit("/")
  tab
}

pub fn level_button(title: Str) -> Text { css(".level b", text: title) }

// The page just after "Dive".
pub fn open_game(level: Str = "First Light", device: Device = desktop) -> BrowserTab {
  tab = open_menu(device)
  for button in [level_button(level), "Dive"] {
    if device.has_touch { tab.tap(button) } else { tab.click(button) }
  }

  tab
}

// The screens that the game has to fit.
pub const screens: List<(Int, Int)> = [
  (280, 653), (320, 568), (360, 640), (375, 553), (390, 664), (390, 844), (768, 1024), (568, 320),
  (667, 331), (740, 280), (844, 390), (1280, 700), (1366, 650), (1920, 950),
]

// Pauses the day to look at one moment on every screen, and lists what `faults` finds on each.
pub fn on_every_screen(tab: BrowserTab, faults: fn() -> List<Text>) -> List<Text> {
  sea = tab.bounding_box(css("#sea"))
  var found = List<Text>()
  tab.press("p")
  for (width, height) in screens {
    tab.resize(width, height)
    wait(250ms)
    found.append(faults().map(fault => "{width} by {height}: {fault}"))
  }

  tab.resize(sea.width.to_int_clamped(), sea.height.to_int_clamped())
  tab.press("p")
  found
}

// It says where the ice is on the tab's screen, and how long a meter is.
pub fn scene_on(tab: BrowserTab) -> Scene {
  sea = tab.bounding_box(css("#sea"))
  Scene { width: sea.width, height: sea.height, center: 0.0, time: 0.0, dusk: 0.0 }
}

pub fn steps(from: F64, to: F64, step: F64) -> List<F64> {
  List.filled_by(((to - from) / step).ceil().to_int_clamped(0, 2000), i => from + step * F64(i))
}

pub const pips_yellow = TestColor { r: 255, g: 212, b: 94, a: 255 }
pub const clocks_red = TestColor { r: 184, g: 64, b: 44, a: 255 }

fn rows_with(tab: BrowserTab, paper: TestColor, x: F64, near_y: F64) -> List<F64> {
  steps(near_y - 20.0, near_y + 20.0, 1.0).filter(y => tab.color_at(css("#sea"), x, y) == paper)
}

// As much as shows of a tag above the ice that has this color. It's sought from the middle outward.
pub fn tag_of(tab: BrowserTab, paper: TestColor) -> BoundingBox {
  scene = scene_on(tab)
  surface = scene.surface().floor()
  (near_x, near_y) = steps(10.0, scene.width - 10.0, 20.0)
      .sorted_by(x => (x - scene.width / 2.0).abs().to_int_clamped())
      .flat_map(x => steps(max(surface - 90.0, 20.0), surface - 21.0, 3.0).map(y => (x, y)))
      .first_where(((x, y)) => tab.color_at(css("#sea"), x, y) == paper)
    else panic("there's no tag")
  rough = rows_with(tab, paper, near_x, near_y)
  middle = ((rough[0] + rough[rough.size - 1]) / 2.0).floor()
  columns = steps(max(near_x - 110.0, 0.0), min(near_x + 110.0, scene.width), 1.0)
    .filter(x => tab.color_at(css("#sea"), x, middle) == paper)
  rows = rows_with(tab, paper, columns[0] + 12.0, near_y)
  BoundingBox {
    x: columns[0],
    y: rows[0],
    width: columns[columns.size - 1] + 1.0 - columns[0],
    height: rows[rows.size - 1] + 1.0 - rows[0],
  }
}

pub fn tally(tab: BrowserTab) -> Text { tab.texts(css(".tally li")).join(", ") }

pub fn blows(tab: BrowserTab) -> List<Text> { tab.texts(css("#blows")) }

pub fn daylight(tab: BrowserTab) -> List<Text> { tab.texts(css("#daylight")) }

// How far along `whole` the middle of `part` is.
pub fn share(tab: BrowserTab, part: Str, whole: Str) -> F64 {
  (inner, outer) = (tab.bounding_box(css(part)), tab.bounding_box(css(whole)))
  (inner.x + inner.width / 2.0 - outer.x) / outer.width
}

pub fn is_within(inner: BoundingBox, outer: BoundingBox) -> Bool {
  outer.x <= inner.x
    and inner.x + inner.width <= outer.x + outer.width
    and outer.y <= inner.y
    and inner.y + inner.height <= outer.y + outer.height
}

// Lets the whale dive for a while, and then holds Space until it has struck.
pub fn dive_and_strike(tab: BrowserTab, dive: Duration, hold: Duration) {
  wait(dive)
  tab.key_down("space")
  wait(hold)
  tab.key_up("space")
}

// A small window and few frames make a whole crossing quick to play.
pub fn play_in_rhythm(tab: BrowserTab, dive: Duration, blows: Int) {
  tab.resize(400, 300)
  tab.set_frame_rate(4)
  dive_and_strike(tab, 4s, 2s)
  for _ in 1..blows { dive_and_strike(tab, dive, 2s) }
}

// Waits until the map has finished tracing.
pub fn wait_for_map(tab: BrowserTab) {
  expect becomes_true(130s, () => tab.is_visible("Try again"))
  wait(4s)
  tab.resize(1280, 700)
  wait(500ms)
}

// A game on the page, and the same game played by the rules alone, which says what the page
// should be showing.
pub data Twins { tab: BrowserTab, crossing: Crossing }

pub fn Twins.new(title: Str) -> Twins {
  level = levels.first_where(level => level.title == title) else panic("no such crossing")
  Twins { tab: open_game(title), crossing: Crossing(level) }
}

// `time` has to be a whole number of frames.
pub fn Twins.pass(edit self, time: Duration, is_held: Bool = false) {
  if is_held { @tab.key_down("space") }
  wait(time)
  if is_held { @tab.key_up("space") }
  for _ in 0..ticks_in(time) { @crossing.advance(is_held) }
}

pub fn Twins.face(edit self, facing: Facing) {
  @tab.press(if facing == :seaward { "right" } else { "left" })
  @crossing.face(facing)
}

pub fn ticks_in(time: Duration) -> Int { time.ms() * second / 1000 }

// The button is held for two seconds from each of `holds`. ← is pressed at `turn`, and → at
// `turn_again`. The crossing is First Light, unless `level` gives another's number.
pub data Moves {
  holds: List<Duration>,
  turn: Duration? = none,
  turn_again: Duration? = none,
  level: Int = 0,
}

// The crossing as it stands at `time`, by the rules alone.
pub fn Moves.play_until(self, time: Duration) -> Crossing {
  var crossing = Crossing(levels[@level])
  for tick in 0..ticks_in(time) {
    if @turn.map(ticks_in) == tick { crossing.face(:bayward) }
    if @turn_again.map(ticks_in) == tick { crossing.face(:seaward) }
    crossing.advance(@holds.any(from => ticks_in(from) <= tick < ticks_in(from + 2s)))
  }

  crossing
}

pub fn advised(crossing: Crossing) -> Text? { advice_for(crossing, Forecast(crossing))?.text }

// The same moves on the page. `now` is how far the day has got.
pub data Replay { tab: BrowserTab, moves: Moves, now: Duration = 0s }

// A small window and few frames make it quick, and it's just high enough for the cards.
pub fn Replay.new(moves: Moves) -> Replay {
  tab = open_game(levels[moves.level].title)
  tab.resize(390, 540)
  tab.set_frame_rate(4)
  Replay { tab, moves }
}

pub fn Replay.on_phone(moves: Moves, width: Int = 375, height: Int = 553) -> Replay {
  Replay { tab: open_game(levels[moves.level].title, phone(width, height)), moves }
}

// `time` and the moves have to be in whole seconds.
pub fn Replay.play_until(edit self, time: Duration) {
  while @now < time {
    if @moves.turn == @now { @tab.press("left") }
    if @moves.turn_again == @now { @tab.press("right") }
    if @moves.holds.has(@now) { @tab.key_down("space") }
    wait(1s)
    @now += 1s
    if @moves.holds.has(@now - 2s) { @tab.key_up("space") }
  }
}

// What the cards forecast at `time`.
pub fn Replay.cards_at(edit self, time: Duration) -> List<Text> {
  @play_until(time)
  @tab.texts(css(".forecast"))
}

// Days that several tests look at.
pub const three_holes = Moves { holds: [3s, 7s, 11s] }
pub const open_way = Moves { holds: [4s, 9s, 14s, 19s, 24s, 29s] }
pub const renewal = Moves { holds: [7s, 12s, 17s, 22s, 41s, 49s], turn: 24s, turn_again: 43s }
pub const stranding = Moves { holds: [5s, 14s, 18s, 23s, 27s, 46s], turn: 29s }
pub const late_start = Moves { holds: [92s, 97s, 102s, 107s, 112s, 117s] }
pub const relay = Moves { holds: [6s, 11s, 18s], turn: 13s, level: 5 }
pub const recall = Moves { holds: [5s, 10s, 15s, 20s, 46s, 51s], turn: 28s, turn_again: 39s }

pub const windy_recall = Moves {
  holds: [4s, 10s, 14s, 20s, 36s],
  turn: 22s,
  turn_again: 32s,
  level: 3,
}
