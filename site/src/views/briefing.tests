import test_tabs { BoundingBox, BrowserTab, css, open_blank_tab, wait }
import ../helpers { is_within }

with test_tabs

// A touch screen has larger text and buttons.
fn open_deep_cold(width: Int, height: Int) -> BrowserTab {
  tab = open_blank_tab()
  if width < 1000 { tab.add_touch_screen() }
  tab.resize(width, height)
  tab.set_frame_rate(4)
  tab.visit("/")
  tab.click(css(".level b", text: "The Deep Cold"))
  wait(500ms)
  tab
}

fn expect_top_and_buttons(tab: BrowserTab, width: Int, height: Int) {
  dialog = tab.bounding_box(css("dialog"))
  expect is_within(dialog, BoundingBox { x: 0.0, y: 0.0, width: F64(width), height: F64(height) })
  (heading, footer) =
    (tab.bounding_box(css("dialog hgroup")), tab.bounding_box(css("dialog footer")))
  expect is_within(heading, dialog) and not heading.overlaps(footer)
  expect tab.bounding_boxes(css("dialog button")).all(button => is_within(button, dialog))

  // The rest can be scrolled clear of the buttons.
  tab.scroll_by(css("dialog"), 0.0, 2000.0)
  last = tab.bounding_boxes(css(".how li")).max_by(box => box.y) else panic("no instructions")
  expect is_within(last, dialog) and not last.overlaps(tab.bounding_box(css("dialog footer")))
}

test "both dialogs open at the top, with their buttons in view, on any screen" {
  set_time_limit(120s)
  (width, height) = each((390, 700), (320, 560), (700, 340), (1280, 700))
  tab = open_deep_cold(width, height)
  expect tab.is_focused("Dive")
  expect_top_and_buttons(tab, width, height)
  tab.click("Dive")
  for _ in 0..2 {
    tab.press("p")
    wait(500ms)
    expect_top_and_buttons(tab, width, height)
    tab.click("Go on")
  }
}

test "both dialogs explain reopening and the forecast, and speak of the cards just where shown" {
  set_time_limit(120s)
  height = each(520, 521)
  tab = open_deep_cold(700, height)
  briefing = tab.texts(css(".how"))[0]
  expect briefing.contains("The forecast is how each beluga's day will end if no more blows land.")
  expect briefing.contains("A blow within 5 m of an old hole only reopens that one.")
  expect briefing.contains("Hurry") and briefing.contains("card") == (height > 520)
  tab.click("Dive")
  expect tab.is_visible(css(".followers")) == (height > 520)
  tab.press("p")
  expect tab.texts(css(".how")) == [briefing]
}
