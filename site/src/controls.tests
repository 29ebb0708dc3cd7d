// The sea and the buttons, as they're pressed by a mouse, a finger or a key.
import test_tabs { BrowserTab, css, wait }
import ./helpers { blows, breath_lesson, daylight, open_game, phone, share }

with test_tabs

// `x` and `y` are where a finger lands on it.
pub table Button | label: Str | shortcut: Str | x: F64 | y: F64 {
  mute           | "Mute"     | "m"           | 15.0   | 15.0
  pause          | "Pause"    | "p"           | 15.0   | 15.0
  turn           | "Turn"     | "left"        | 30.0   | 20.0
  hurry          | "Hurry"    | "f"           | 30.0   | 20.0
}

// The finger is a second one, so the first may be down.
pub type Press = finger | mouse | enter | shortcut

// With `repeats`, a key stays down for long enough to repeat.
pub fn press_button(tab: BrowserTab, button: Button, press: Press, repeats: Bool = false) {
  match press {
    :finger => {
      tab.finger_down(button.label, button.x, button.y, finger: 2)
      tab.finger_up(finger: 2)
    }
    :mouse => tab.click(button.label)
    :enter | :shortcut => {
      key = if press == :enter { "enter" } else { button.shortcut }
      if press == :enter { tab.focus(button.label) }
      tab.key_down(key)
      if repeats { tab.key_repeat(key) }
      tab.key_up(key)
    }
  }
}

test "a press on the sea or on the button makes the whale rise, wherever it's let go" {
  set_time_limit(120s)
  tab = open_game()
  wait(4s)
  tab.hover(each(css("#sea"), "Hold to rise"))
  tab.pointer_down()
  wait(2s)
  tab.hover("Turn")
  tab.pointer_up()
  expect blows(tab) == ["1 blow, par 7"] and tab.count(css(".held")) == 0
}

test "a touch that's interrupted doesn't strike" {
  tab = open_game()
  wait(4s)
  tab.finger_down(css("#sea"), 600.0, 400.0)
  wait(500ms)
  expect tab.count(css(".held")) == 1
  tab.cancel_touch()
  wait(3s)
  expect blows(tab) == ["0 blows, par 7"]
}

test "the whale turns back by the button or the arrow key" {
  set_time_limit(120s)
  tab = open_game()
  wait(8s)
  expect tab.texts(css(".advice .urgent"))
    == ["Pip can't get this far. Turn back and close the gap."]
  far = share(tab, ".strip .whale", ".track")
  press_button(tab, :turn, each(Press.mouse, :shortcut))
  wait(4s)
  expect share(tab, ".strip .whale", ".track") < far - 0.08
}

test "one thumb can turn the whale while the other holds it rising" {
  set_time_limit(120s)
  tab = open_game()
  wait(8s)
  tab.finger_down("Hold to rise", 30.0, 20.0)
  press_button(tab, :turn, :finger)
  expect tab.texts(css(".advice .urgent")) == ["Make a hole on Pip's dashed line."]
  expect tab.count(css(".held")) == 1
}

test "each press of Turn turns the whale once, however it's pressed and whatever else is held" {
  set_time_limit(120s)
  tab = open_game()
  tab.resize(400, 700)
  wait(8s)
  match each("nothing", "space", "sea", "button") {
    "space" => tab.key_down("space")
    "sea" => tab.finger_down(css("#sea"), 200.0, 400.0)
    "button" => tab.finger_down("Hold to rise", 30.0, 20.0)
    else => {}
  }

  for count, press in [Press.finger, :enter, :mouse, :finger] {
    press_button(tab, :turn, press)

    // The advice depends on which way the whale is facing.
    expect tab.has_text(css(".advice"), if count % 2 == 0 { "Make a hole" } else { "Turn back" })
  }
}

// The page drops the rest of a double tap for half a second, which could hide a stray click.
const double_tap = 600ms

fn settled_phone() -> BrowserTab {
  tab = open_game(device: phone(390, 700, frame_rate: 10))
  wait(double_tap)
  tab
}

fn is_muted(tab: BrowserTab) -> Bool { tab.attribute("Mute", "aria-pressed") == "true" }

test "a second finger can mute and pause while the first holds the whale rising" {
  tab = settled_phone()
  wait(2s)
  tab.finger_down("Hold to rise", 30.0, 20.0)
  press_button(tab, :mute, :finger)
  expect is_muted(tab)
  press_button(tab, :mute, :finger)
  expect not is_muted(tab) and tab.count(css(".held")) == 1
  press_button(tab, :pause, :finger)
  expect tab.is_visible("Paused")
  tab.finger_up()
  wait(3s)
  expect tab.is_visible("Paused") and daylight(tab) == ["1:58 of light"]
  expect tab.texts(css(".how li")).has(breath_lesson)
}

type Held = nothing | space | enter | mouse | finger_on_sea | finger_on_button

fn hold(tab: BrowserTab, held: Held) {
  match held {
    :nothing => {}
    :space => tab.key_down("space")
    :enter => {
      tab.focus("Hold to rise")
      tab.key_down("enter")
    }
    :mouse => {
      tab.point_at(css("#sea"), 200.0, 400.0)
      tab.pointer_down()
    }
    :finger_on_sea => tab.finger_down(css("#sea"), 200.0, 400.0)
    :finger_on_button => tab.finger_down("Hold to rise", 30.0, 20.0)
  }
}

fn let_go(tab: BrowserTab, held: Held) {
  match held {
    :nothing => {}
    :space | :enter => {
      tab.key_repeat(held.name)
      tab.key_up(held.name)
    }
    :mouse => tab.pointer_up()
    :finger_on_sea | :finger_on_button => tab.finger_up()
  }
}

// A key or a mouse that's held can't press anything else.
fn presses_beside(held: Held) -> List<Press> { Press.all.filter(press => press.name != held.name) }

fn go_on(tab: BrowserTab) {
  tab.tap("Go on")
  expect not tab.is_visible("Paused")
  wait(double_tap)
}

test "each press of Mute acts once, however it's pressed and whatever else is held" {
  set_time_limit(120s)
  (tab, held) = (settled_phone(), each(Held.all))
  hold(tab, held)
  presses = presses_beside(held).flat_map(press => [Press.finger, press])
  for count, press in presses {
    press_button(tab, :mute, press)
    expect is_muted(tab) == (count % 2 == 0)
  }

  let_go(tab, held)
  expect not is_muted(tab)
}

test "Pause holds, however it's pressed and whatever is held and then let go" {
  set_time_limit(120s)
  (tab, held) = (settled_phone(), each(Held.all))
  for press in presses_beside(held) {
    hold(tab, held)
    press_button(tab, :pause, press)
    expect (press, tab.is_visible("Paused")) == (press, true)
    let_go(tab, held)
    expect (press, tab.is_visible("Paused")) == (press, true)
    go_on(tab)
  }
}

test "a finger that was on the sea presses nothing in the dialog that comes up under it" {
  set_time_limit(120s)
  (tab, press) = (settled_phone(), each(Press.finger, :mouse, :shortcut))
  tab.tap("Pause")
  for box in tab.bounding_boxes(css("dialog button")) {
    go_on(tab)
    tab.finger_down(css("#sea"), box.x + box.width / 2.0, box.y + box.height / 4.0)
    press_button(tab, :pause, press)
    tab.finger_up()
    expect tab.is_visible("Paused")
  }
}

test "a finger on Turn or Hold to rise presses nothing in a dialog that covers them" {
  set_time_limit(120s)
  (tab, button) = (settled_phone(), each("Turn", "Hold to rise"))
  tab.resize(560, 340)
  box = tab.bounding_box(button)
  tab.finger_down(button, 60.0, 10.0)
  tab.press("p")
  expect tab.bounding_boxes(css("dialog button")).any(over => {
    0.0 < box.x + 60.0 - over.x < over.width and 0.0 < box.y + 10.0 - over.y < over.height
  })

  tab.finger_up()
  expect tab.is_visible("Paused")
}

test "the finger on Pause can be the last to lift" {
  tab = settled_phone()
  tab.finger_down("Hold to rise", 30.0, 20.0)
  tab.finger_down("Pause", 15.0, 15.0, finger: 2)
  tab.finger_up()
  tab.finger_up(finger: 2)
  expect tab.is_visible("Paused")
}
