import test_tabs { BrowserTab, TestColor, css, wait }
import ../helpers { open_game }

with test_tabs

fn pixel(tab: BrowserTab, x: Int, y: Int) -> TestColor { tab.color_at(css("#sea"), F64(x), F64(y)) }

test "holding Space breaks a hole over the whale" {
  tab = open_game()
  wait(4s)
  whole = pixel(tab, 600, 209)
  tab.key_down("space")
  wait(1.8s)
  expect whole.r > 240 and pixel(tab, 590, 209).r < 200
}

test "thin ice is drawn brighter than a ridge" {
  tab = open_game("The Ridges")
  wait(3s)

  // The middle of the screen is now 11 meters in. The ice is 60 cm at 10, and 180 cm at 45.
  expect pixel(tab, 630, 226).g > 180 and pixel(tab, 980, 226).g < 60
}

test "the ring is over where the whale will strike, in the shade of the ice that it would break" {
  tab = open_game()
  wait(5s)

  // A rise from 30 meters takes 1.73 seconds, or 12 meters, and the camera is 2 meters ahead.
  // The shade is that of 150 cm of ice.
  expect pixel(tab, 742, 280) == TestColor { r: 19, g: 46, b: 89, a: 255 }
}
