import test_tabs { BrowserTab, css, open_blank_tab, wait }

with test_tabs

// At this size a meter is ten pixels, and the middle of the ice is 225 pixels down.
fn open_game() -> BrowserTab {
  tab = open_blank_tab()
  tab.resize(1280, 700)
  tab.set_frame_rate(10)
  tab.visit("/")
  tab
}

test "holding Space breaks a hole over the whale" {
  tab = open_game()
  wait(4s)
  whole = tab.color_at(css("#sea"), 600.0, 209.0)
  tab.key_down("space")
  wait(1.8s)
  broken = tab.color_at(css("#sea"), 560.0, 209.0)
  expect whole.r > 240 and broken.r < 200
}
