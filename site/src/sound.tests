import test_tabs
import ./helpers { open_game }

with test_tabs

test "muting is remembered" {
  tab = open_game()
  expect tab.attribute("Mute", "aria-pressed") == "false"
  tab.press("m")
  expect open_game().attribute("Mute", "aria-pressed") == "true"
}
