import test_tabs { BoundingBox, BrowserTab, css, wait }
import ../days { Day, Moves }
import ../helpers {
  Device, blows, breath_lesson, daylight, is_within, level_button, open_menu, phone,
}

with test_tabs

fn expect_top_and_buttons(tab: BrowserTab, device: Device) {
  dialog = tab.bounding_box(css("dialog"))
  screen = BoundingBox { x: 0.0, y: 0.0, width: F64(device.width), height: F64(device.height) }
  expect is_within(dialog, screen)
  (heading, footer) =
    (tab.bounding_box(css("dialog hgroup")), tab.bounding_box(css("dialog footer")))
  expect is_within(heading, dialog) and not heading.overlaps(footer)
  expect tab.bounding_boxes(css("dialog button")).all(button => is_within(button, dialog))

  // The rest can be scrolled clear of the buttons.
  tab.scroll_by(css("dialog"), 0.0, 2000.0)
  last = tab.bounding_boxes(css(".how li")).max_by(box => box.y) else panic("no instructions")
  expect is_within(last, dialog) and not last.overlaps(tab.bounding_box(css("dialog footer")))
}

test "both dialogs open at the top, with their buttons in view, on any screen" {
  set_time_limit(120s)

  // A touch screen has larger text and buttons.
  device =
    each(phone(390, 700), phone(320, 560), phone(700, 340), Device { width: 1280, height: 700 })
  tab = open_menu(device)
  tab.click(level_button("The Deep Cold"))
  wait(500ms)
  expect tab.is_focused("Dive")
  expect_top_and_buttons(tab, device)
  tab.click("Dive")
  for _ in 0..2 {
    tab.press("p")
    wait(500ms)
    expect_top_and_buttons(tab, device)
    tab.click("Go on")
  }
}

test "both dialogs explain reopening and the forecast, and speak of the cards just where shown" {
  set_time_limit(120s)
  height = each(520, 521)
  tab = open_menu(phone(700, height))
  tab.click(level_button("The Deep Cold"))
  wait(500ms)
  briefing = tab.texts(css(".how"))[0]
  expect briefing.contains("The forecast is how each beluga's day will end if no more blows land.")
  expect briefing.contains("A blow within 5 m of an old hole only reopens that one.")
  expect briefing.contains("Hurry") and briefing.contains("card") == (height > 520)
  tab.click("Dive")
  expect tab.is_visible(css(".followers")) == (height > 520)
  tab.press("p")
  expect tab.texts(css(".how")) == [briefing]
}

test "Start again closes the pause, and brings back the dawn" {
  var day = Day(Moves { holds: [4s] })
  day.play_until(8s)
  tab = day.tab
  expect blows(tab) == ["1 blow, par 7"]
  tab.press("p")
  expect tab.is_visible(css("dialog"))
  tab.click("Start again")
  expect not tab.is_visible(css("dialog")) and tab.is_visible("2 waiting")
  expect daylight(tab) == ["2:00 of light"] and blows(tab) == ["0 blows, par 7"]
}

test "the briefing introduces the party, and the day waits for it" {
  tab = open_menu()
  tab.click(level_button("Skylights"))
  expect tab.texts(css(".roll b")) == ["Dart", "Luma", "Pip"]
  expect tab.texts(css(".roll small")) == ["48 m a breath", "54 m a breath", "36 m a breath"]
  wait(2s)
  tab.press("enter")
  expect daylight(tab) == ["2:10 of light"]
}

test "the briefing and the pause both say what the bar on a card is" {
  tab = open_menu()
  tab.click("Play First Light")
  expect tab.texts(css(".how li")).has(breath_lesson)
  tab.click("Dive")
  tab.press("p")
  expect tab.texts(css(".how li")).has(breath_lesson)
}
