import test_tabs { BrowserTab, TestColor, css, role, wait }
import ./days { Day, Moves }
import ./helpers {
  Device, blows, daylight, desktop, level_button, open_game, open_menu, phone, share, tally,
}
import ./pixels { clocks_red, scan, steps }

with test_tabs

fn pixel(tab: BrowserTab, x: Int, y: Int) -> TestColor { tab.color_at(css("#sea"), F64(x), F64(y)) }

test "holding Space breaks a hole over the whale" {
  tab = open_game()
  wait(4s)
  whole = pixel(tab, 600, 209)
  tab.key_down("space")
  wait(1.8s)
  expect whole.r > 240 and pixel(tab, 590, 209).r < 200
}

test "thin ice is drawn brighter than a ridge" {
  tab = open_game("The Ridges")
  wait(3s)

  // The middle of the screen is now 11 meters in. The ice is 60 cm at 10, and 180 cm at 45.
  expect pixel(tab, 630, 226).g > 180 and pixel(tab, 980, 226).g < 60
}

test "the ring is over where the whale will strike, in the shade of the ice that it would break" {
  tab = open_game()
  wait(5s)

  // A rise from 30 meters takes 1.73 seconds, or 12 meters, and the camera is 2 meters ahead.
  // The shade is that of 150 cm of ice.
  expect pixel(tab, 742, 280) == TestColor { r: 19, g: 46, b: 89, a: 255 }
}

fn has_red_clock(tab: BrowserTab) -> Bool {
  scan(tab, :row(165.0), steps(440.0, 840.0, 8.0), color => color == clocks_red).size > 0
}

// The whale stays near where it is, by turning every two seconds.
fn circle(tab: BrowserTab, laps: Int) {
  for _ in 0..2 * laps {
    tab.click("Turn")
    wait(2s)
  }
}

test "a hole's clock turns red in its last seconds" {
  set_time_limit(120s)

  // A blow of 150 on 60 cm, out of anyone's reach, makes a hole that lasts 53 seconds.
  var day = Day(Moves { holds: [12s] }, Device { ..desktop, frame_rate: 4 })
  day.play_until(14s)
  tab = day.tab
  circle(tab, 11)
  expect not has_red_clock(tab)
  circle(tab, 1)
  expect has_red_clock(tab)
}

test "Pip's flag stands 36 meters from the edge of the ice" {
  tab = open_game()
  wait(2s)
  edge = scan(tab, :row(209.0), steps(580.0, 940.0, 1.0), color => color.r > 240)[0]
  flag = scan(tab, :row(225.0), steps(940.0, 1280.0, 1.0), color => color.b < 120)[0]

  // The wind adds 60 cm, and the pole is three pixels wide.
  expect 363.0 <= flag - edge <= 366.0
}

test "the party waits in the bay until the first hole is made, and then sets out" {
  set_time_limit(120s)
  tab = open_game()
  wait(4s)
  expect tally(tab) == "0 traveling, 2 waiting, 0 returned, 0 through"
  expect blows(tab) == ["0 blows, par 7"] and daylight(tab) == ["1:56 of light"]

  // The hole is at 27 meters, which takes Luma 3 seconds and Pip 4.5.
  tab.key_down("space")
  wait(2s)
  expect tally(tab) == "2 traveling, 0 waiting, 0 returned, 0 through"
  wait(3.5s)
  expect tally(tab) == "1 traveling, 1 waiting, 0 returned, 0 through"
  expect tab.texts(css(".followers b")) == ["Luma", "Pip"]
  expect tab.texts(css(".followers small")) == ["Waiting", "Traveling"]
  expect blows(tab) == ["1 blow, par 7"]

  // The ice is 210 meters long, and Pip has swum 23 of them on half a breath.
  expect share(tab, ".strip .hole", ".track").is_near(27.0 / 210.0, 0.005)
  expect share(tab, ".strip .follower:last-child", ".track").is_near(23.0 / 210.0, 0.005)
  breath = tab.bounding_box(css("li:last-child .breath div")).width
  expect (breath / tab.bounding_box(css("li:last-child .breath")).width).is_near(0.49, 0.02)
  expect tab.attribute(css("li:last-child .breath"), "aria-valuenow") == "48"
}

test "a press on the sea or on the button makes the whale rise, wherever it's let go" {
  set_time_limit(120s)
  tab = open_game()
  wait(4s)
  tab.hover(each(css("#sea"), "Hold to rise"))
  tab.pointer_down()
  wait(2s)
  tab.hover("Turn")
  tab.pointer_up()
  expect blows(tab) == ["1 blow, par 7"] and tab.count(css(".held")) == 0
}

test "the whale rises until the last of two keys is let go" {
  tab = open_game()
  wait(4s)
  tab.key_down("space")
  tab.key_down("up")
  tab.key_up("space")
  expect tab.count(css(".held")) == 1
  wait(2s)
  expect blows(tab) == ["1 blow, par 7"]
}

test "a touch that's interrupted doesn't strike" {
  tab = open_game()
  wait(4s)
  tab.finger_down(css("#sea"), 600.0, 400.0)
  wait(500ms)
  expect tab.count(css(".held")) == 1
  tab.cancel_touch()
  wait(3s)
  expect blows(tab) == ["0 blows, par 7"]
}

test "the whale turns back by the button or the arrow key" {
  set_time_limit(120s)
  tab = open_game()
  wait(8s)
  expect tab.texts(css(".advice .urgent"))
    == ["Pip can't get this far. Turn back and close the gap."]
  far = share(tab, ".strip .whale", ".track")
  if each(true, false) { tab.click("Turn") } else { tab.press("left") }
  wait(4s)
  expect share(tab, ".strip .whale", ".track") < far - 0.08
}

test "the page says that Luma is turning back until a hole moves her flag on, and she then comes" {
  set_time_limit(120s)
  moves = Moves { holds: [3s, 7s, 11s, 15s, 34s], lefts: [27s] }
  var day = Day(moves, Device { width: 400, height: 600 })
  tab = day.tab
  day.play_until(35.5s)
  expect tab.texts(css(".advice p"))
    == ["Luma is turning back. A new hole nearby would change that."]
  day.play_until(36s)
  expect not tab.has_text(css(".advice"), "turning back")
  day.play_until(54s)
  expect tally(tab) == "0 traveling, 2 waiting, 0 returned, 0 through"
}

test "one thumb can turn the whale while the other holds it rising" {
  set_time_limit(120s)
  tab = open_game()
  wait(8s)
  tab.finger_down("Hold to rise", 30.0, 20.0)
  tab.finger_down("Turn", 30.0, 20.0, finger: 2)
  tab.finger_up(finger: 2)
  expect tab.texts(css(".advice .urgent")) == ["Make a hole on Pip's dashed line."]
  expect tab.count(css(".held")) == 1
}

test "each press of Turn turns the whale once, however it's pressed and whatever else is held" {
  set_time_limit(120s)
  tab = open_game()
  tab.resize(400, 700)
  wait(8s)
  match each("nothing", "space", "sea", "button") {
    "space" => tab.key_down("space")
    "sea" => tab.finger_down(css("#sea"), 200.0, 400.0)
    "button" => tab.finger_down("Hold to rise", 30.0, 20.0)
    else => {}
  }

  for press, way in ["finger", "enter", "mouse", "finger"] {
    match way {
      "mouse" => tab.click("Turn")
      "enter" => tab.press_in("Turn", "enter")
      else => {
        tab.finger_down("Turn", 30.0, 20.0, finger: 2)
        tab.finger_up(finger: 2)
      }
    }

    // The advice depends on which way the whale is facing.
    expect tab.has_text(css(".advice"), if press % 2 == 0 { "Make a hole" } else { "Turn back" })
  }
}

// The page drops the rest of a double tap for half a second, which could hide a stray click.
const double_tap = 600ms

fn settled_phone() -> BrowserTab {
  tab = open_game(device: phone(390, 700, frame_rate: 10))
  wait(double_tap)
  tab
}

fn tap_with_second_finger(tab: BrowserTab, button: Str) {
  tab.finger_down(button, 15.0, 15.0, finger: 2)
  tab.finger_up(finger: 2)
}

fn is_muted(tab: BrowserTab) -> Bool { tab.attribute("Mute", "aria-pressed") == "true" }

test "a second finger can mute and pause while the first holds the whale rising" {
  tab = settled_phone()
  wait(2s)
  tab.finger_down("Hold to rise", 30.0, 20.0)
  tap_with_second_finger(tab, "Mute")
  expect is_muted(tab)
  tap_with_second_finger(tab, "Mute")
  expect not is_muted(tab) and tab.count(css(".held")) == 1
  tap_with_second_finger(tab, "Pause")
  expect tab.is_visible("Paused")
  tab.finger_up()
  wait(3s)
  expect tab.is_visible("Paused") and daylight(tab) == ["1:58 of light"]
  expect tab.texts(css(".how li")).has(breath_lesson)
}

type Held = nothing | space | enter | mouse | finger_on_sea | finger_on_button
type Press = finger | mouse | enter | shortcut

fn hold(tab: BrowserTab, held: Held) {
  match held {
    :nothing => {}
    :space => tab.key_down("space")
    :enter => {
      tab.focus("Hold to rise")
      tab.key_down("enter")
    }
    :mouse => {
      tab.point_at(css("#sea"), 200.0, 400.0)
      tab.pointer_down()
    }
    :finger_on_sea => tab.finger_down(css("#sea"), 200.0, 400.0)
    :finger_on_button => tab.finger_down("Hold to rise", 30.0, 20.0)
  }
}

fn let_go(tab: BrowserTab, held: Held) {
  match held {
    :nothing => {}
    :space | :enter => {
      tab.key_repeat(held.name)
      tab.key_up(held.name)
    }
    :mouse => tab.pointer_up()
    :finger_on_sea | :finger_on_button => tab.finger_up()
  }
}

// A key or a mouse that's held can't press anything else.
fn presses_beside(held: Held) -> List<Press> { Press.all.filter(press => press.name != held.name) }

fn press_tool(tab: BrowserTab, button: Str, shortcut: Str, press: Press) {
  match press {
    :finger => tap_with_second_finger(tab, button)
    :mouse => tab.click(button)
    :enter => tab.press_in(button, "enter")
    :shortcut => tab.press(shortcut)
  }
}

fn go_on(tab: BrowserTab) {
  tab.tap("Go on")
  expect not tab.is_visible("Paused")
  wait(double_tap)
}

test "each press of Mute acts once, however it's pressed and whatever else is held" {
  set_time_limit(120s)
  (tab, held) = (settled_phone(), each(Held.all))
  hold(tab, held)
  presses = presses_beside(held).flat_map(press => [Press.finger, press])
  for count, press in presses {
    press_tool(tab, "Mute", "m", press)
    expect is_muted(tab) == (count % 2 == 0)
  }

  let_go(tab, held)
  expect not is_muted(tab)
}

test "Pause holds, however it's pressed and whatever is held and then let go" {
  set_time_limit(120s)
  (tab, held) = (settled_phone(), each(Held.all))
  for press in presses_beside(held) {
    hold(tab, held)
    press_tool(tab, "Pause", "p", press)
    expect (press, tab.is_visible("Paused")) == (press, true)
    let_go(tab, held)
    expect (press, tab.is_visible("Paused")) == (press, true)
    go_on(tab)
  }
}

test "a finger that was on the sea presses nothing in the dialog that comes up under it" {
  set_time_limit(120s)
  (tab, press) = (settled_phone(), each(Press.finger, :mouse, :shortcut))
  tab.tap("Pause")
  for box in tab.bounding_boxes(css("dialog button")) {
    go_on(tab)
    tab.finger_down(css("#sea"), box.x + box.width / 2.0, box.y + box.height / 4.0)
    press_tool(tab, "Pause", "p", press)
    tab.finger_up()
    expect tab.is_visible("Paused")
  }
}

test "a finger on Turn or Hold to rise presses nothing in a dialog that covers them" {
  set_time_limit(120s)
  (tab, button) = (settled_phone(), each("Turn", "Hold to rise"))
  tab.resize(560, 340)
  box = tab.bounding_box(button)
  tab.finger_down(button, 60.0, 10.0)
  tab.press("p")
  expect tab.bounding_boxes(css("dialog button")).any(over => {
    0.0 < box.x + 60.0 - over.x < over.width and 0.0 < box.y + 10.0 - over.y < over.height
  })

  tab.finger_up()
  expect tab.is_visible("Paused")
}

test "the finger on Pause can be the last to lift" {
  tab = settled_phone()
  tab.finger_down("Hold to rise", 30.0, 20.0)
  tab.finger_down("Pause", 15.0, 15.0, finger: 2)
  tab.finger_up()
  tab.finger_up(finger: 2)
  expect tab.is_visible("Paused")
}

test "the briefing introduces the party, and the day waits for it" {
  tab = open_menu()
  tab.click(level_button("Skylights"))
  expect tab.texts(css(".roll b")) == ["Dart", "Luma", "Pip"]
  expect tab.texts(css(".roll small")) == ["48 m a breath", "54 m a breath", "36 m a breath"]
  wait(2s)
  tab.press("enter")
  expect daylight(tab) == ["2:10 of light"]
}

const breath_lesson =
  "Watch their breath. The bar on each beluga's card is the breath that it has left."

test "the briefing and the pause both say what the bar on a card is" {
  tab = open_menu()
  tab.click("Play First Light")
  expect tab.texts(css(".how li")).has(breath_lesson)
  tab.click("Dive")
  tab.press("p")
  expect tab.texts(css(".how li")).has(breath_lesson)
}

test "a screen reader finds each bar as its beluga's breath, and no label needs a pointer" {
  tab = open_game("Snowfall")
  expect tab.count(css(".hud [title], .hud [data-tip]:not(button)")) == 0
  for seat, name in ["Dart", "Willow", "Luma", "Bruno", "Nan", "Pip"] {
    bar = css(".followers li:nth-child({seat + 1}) .breath[role=meter]")
    expect tab.attribute(bar, "aria-label") == "{name}'s breath"
    expect tab.attribute(bar, "aria-valuenow") == "100"
  }
}

test "a pause stops the day, and lets go of a key that was held" {
  set_time_limit(120s)
  tab = open_game()
  wait(2.5s)
  tab.key_down("space")
  match each("key", "escape", "button", "hidden") {
    "key" => tab.press("p")
    "escape" => tab.press("escape")
    "button" => tab.click("Pause")
    else => {
      tab.hide()
      tab.show()
    }
  }

  wait(1s)
  tab.click("Go on")
  expect daylight(tab) == ["1:58 of light"] and tab.count(css(".held")) == 0
}

test "Escape first closes a tooltip that's showing, and then pauses" {
  tab = open_game()
  tab.hover("Mute")
  wait(1s)
  expect tab.is_visible(role(:tooltip))
  tab.press("escape")
  expect not tab.is_visible(role(:tooltip)) and not tab.is_visible("Paused")
  tab.press("escape")
  expect tab.is_visible("Paused")
}

test "letting go of Space doesn't end a pause that was made while it was held" {
  tab = open_game()
  tab.key_down("space")
  tab.click("Pause")
  tab.key_repeat("space")
  tab.key_up("space")
  expect tab.is_visible("Paused")
  tab.press("space")
  expect not tab.is_visible("Paused")
}

test "a key that's held down acts once, on any screen" {
  set_time_limit(120s)
  (control, key) = each(
    ("Play First Light", "enter"),
    ("Dive", "enter"),
    ("Dive", "escape"),
    ("Mute", "enter"),
    ("Pause", "enter"),
    ("Pause", "escape"),
    ("Pause", "p"),
    ("Pause", "m"),
    ("Go on", "enter"),
    ("Go on", "escape"),
  )
  tab = open_menu()
  for step in ["Play First Light", "Dive", "Pause"] {
    if tab.is_visible(control) { break }
    tab.click(step)
  }

  tab.focus(control)
  before = tab.screen()
  tab.key_down(key)
  after = tab.screen()
  expect after != before
  for _ in 0..3 {
    tab.key_repeat(key)
    expect tab.screen() == after
  }

  tab.key_up(key)
  expect tab.screen() == after
}

test "Space doesn't press the button that was last clicked" {
  tab = open_game()
  tab.click("Pause")
  tab.click("Go on")
  tab.key_down("space")
  tab.key_repeat("space")
  expect tab.count(css(".held")) == 1
  tab.key_up("space")
  expect not tab.is_visible("Paused") and tab.count(css(".held")) == 0
}

test "starting again brings back the dawn and the whole ice" {
  tab = open_game()
  wait(2s)
  tab.key_down("space")
  wait(2s)
  expect blows(tab) == ["1 blow, par 7"]
  tab.press("r")
  expect blows(tab) == ["0 blows, par 7"] and daylight(tab) == ["2:00 of light"]
  expect tally(tab) == "0 traveling, 2 waiting, 0 returned, 0 through"
}

test "a saved record that can't be read is taken as no stars" {
  tab = open_menu()
  tab.store(:local, "breathing-holes.record", `{"stars":{"First Light":2}}`)
  expect tab.count(css(".won")) == 2
  tab.store(:local, "breathing-holes.record", `{"stars":{"First Light":9}}`)
  tab.reload()
  expect tab.count(css(".won")) == 0 and tab.is_visible("Play First Light")
}

test "muting is remembered" {
  tab = open_game()
  expect tab.attribute("Mute", "aria-pressed") == "false"
  tab.press("m")
  expect open_game().attribute("Mute", "aria-pressed") == "true"
}

test "today's ice is named for the date, and can be played" {
  tab = open_game("Today's Ice")
  expect tab.texts(css("h1")) == ["The Ice of 2027-03-01"] and daylight(tab) == ["2:50 of light"]
}

test "a menu that's left open offers the new day's ice from midnight, and shows that one's stars" {
  set_time_limit(120s)
  (away, date, stars) = each((14h, "03-01", 2), (15h, "03-02", 0), (40h, "03-03", 0))
  tab = open_menu()
  tab.store(:local, "breathing-holes.record", `{"stars":{"The Ice of 2027-03-01":2}}`)

  // The page opens just after 09:00.
  tab.hide()
  wait(away)
  tab.show()
  expect tab.count(css(".daily .won")) == stars
  tab.click(level_button("Today's Ice"))
  expect tab.texts(css("h2")) == ["The Ice of 2027-{date}"]
}

test "the menu and the game fit a small phone" {
  tab = open_menu()
  tab.resize(340, 640)
  expect not tab.overflows_horizontally(css(".menu"))
  tab.click(level_button("The Deep Cold"))
  tab.click("Dive")
  for box in tab.bounding_boxes(css(".hud button, .hud li")) {
    expect box.x >= 0.0 and box.x + box.width <= 340.0 and box.y + box.height <= 640.0
  }
}

test "random clicks and keys never break the page" {
  set_time_limit(120s)
  tab = open_menu()
  tab.resize(400, 700)
  tab.set_frame_rate(2)
  tab.run_random_steps(60)
}
