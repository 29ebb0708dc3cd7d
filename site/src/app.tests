import test_tabs { BrowserTab, TestColor, css, open_blank_tab, wait }

with test_tabs

// At this size a meter is ten pixels, and the ice runs from 210 to 240 pixels down.
fn open_game() -> BrowserTab {
  tab = open_blank_tab()
  tab.resize(1280, 700)
  tab.set_frame_rate(10)
  tab.visit("/")
  tab
}

fn pixel(tab: BrowserTab, x: Int, y: Int) -> TestColor { tab.color_at(css("#sea"), F64(x), F64(y)) }

fn first_across(tab: BrowserTab, from: Int, y: Int, matches: fn(TestColor) -> Bool) -> Int {
  var x = from
  while not matches(pixel(tab, x, y)) { x += 1 }
  x
}

test "holding Space breaks a hole over the whale" {
  tab = open_game()
  wait(4s)
  whole = pixel(tab, 600, 209)
  tab.key_down("space")
  wait(1.8s)
  expect whole.r > 240 and pixel(tab, 590, 209).r < 200
}

test "Pip's flag stands 36 meters from the edge of the ice" {
  tab = open_game()
  wait(2s)
  edge = first_across(tab, 580, 209, color => color.r > 240)
  flag = first_across(tab, 940, 225, color => color.b < 120)

  // The wind adds 60 cm, and the pole is three pixels wide.
  expect 363 <= flag - edge <= 366
}
