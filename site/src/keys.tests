import test_tabs { css, role, wait }
import ./helpers { blows, open_game, open_menu }

with test_tabs

test "the whale rises until the last of two keys is let go" {
  tab = open_game()
  wait(4s)
  tab.key_down("space")
  tab.key_down("up")
  tab.key_up("space")
  expect tab.count(css(".held")) == 1
  wait(2s)
  expect blows(tab) == ["1 blow, par 7"]
}

test "Escape first closes a tooltip that's showing, and then pauses" {
  tab = open_game()
  tab.hover("Mute")
  wait(1s)
  expect tab.is_visible(role(:tooltip))
  tab.press("escape")
  expect not tab.is_visible(role(:tooltip)) and not tab.is_visible("Paused")
  tab.press("escape")
  expect tab.is_visible("Paused")
}

test "letting go of Space doesn't end a pause that was made while it was held" {
  tab = open_game()
  tab.key_down("space")
  tab.click("Pause")
  tab.key_repeat("space")
  tab.key_up("space")
  expect tab.is_visible("Paused")
  tab.press("space")
  expect not tab.is_visible("Paused")
}

test "a key that's held down acts once, on any screen" {
  set_time_limit(120s)
  (control, key) = each(
    ("Play First Light", "enter"),
    ("Dive", "enter"),
    ("Dive", "escape"),
    ("Mute", "enter"),
    ("Pause", "enter"),
    ("Pause", "escape"),
    ("Pause", "p"),
    ("Pause", "m"),
    ("Go on", "enter"),
    ("Go on", "escape"),
  )
  tab = open_menu()
  for step in ["Play First Light", "Dive", "Pause"] {
    if tab.is_visible(control) { break }
    tab.click(step)
  }

  tab.focus(control)
  before = tab.screen()
  tab.key_down(key)
  after = tab.screen()
  expect after != before
  for _ in 0..3 {
    tab.key_repeat(key)
    expect tab.screen() == after
  }

  tab.key_up(key)
  expect tab.screen() == after
}

test "Space doesn't press the button that was last clicked" {
  tab = open_game()
  tab.click("Pause")
  tab.click("Go on")
  tab.key_down("space")
  tab.key_repeat("space")
  expect tab.count(css(".held")) == 1
  tab.key_up("space")
  expect not tab.is_visible("Paused") and tab.count(css(".held")) == 0
}
