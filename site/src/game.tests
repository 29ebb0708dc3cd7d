import test_tabs { BrowserTab, css, wait }
import ./controls { Press, press_button }
import ./days { Day, open_way, stranding }
import ./helpers { blows, daylight, open_game, tally, wait_for_map }

with test_tabs

fn is_lit(tab: BrowserTab) -> Bool { tab.attribute("Hurry", "aria-pressed") == "true" }

fn seconds_of_light(tab: BrowserTab) -> Int {
  (minutes, some(rest)) = daylight(tab)[0].cut(':') else panic("there's no clock")
  60 * (minutes.to_int() else panic("no minutes"))
    + (rest.cut(' ').0.to_int() else panic("no seconds"))
}

// How many seconds of the day go by in the next real one.
fn speed(tab: BrowserTab) -> Int {
  before = seconds_of_light(tab)
  wait(1s)
  before - seconds_of_light(tab)
}

// It's 32 seconds into a day on which both will get through.
fn open_the_way() -> BrowserTab {
  var day = Day(open_way)
  day.play_until(32s)
  day.tab
}

test "Hurry is offered once the way is open, and brings the same ending four times as soon" {
  set_time_limit(120s)
  var day = Day(open_way)
  expect day.cards_at(27s) == ["Through in 9 s", "Gap, 29 s left"]
  expect not day.tab.is_visible("Hurry")
  day.tab.press("f")
  expect day.cards_at(32s) == ["Through in 4 s", "Through in 19 s"]
  tab = day.tab
  expect tab.texts(css(".advice p")) == ["The way is open."] and not is_lit(tab)

  // A frame is now a second of the day. Luma is due at 35.90, and Pip at 50.64.
  tab.press("f")
  expect is_lit(tab)
  wait(750ms)
  expect tally(tab).ends_with("0 through")
  wait(250ms)
  expect tally(tab).ends_with("1 through")
  wait(3.5s)
  expect tally(tab).ends_with("1 through")
  wait(250ms)
  expect tally(tab).ends_with("2 through") and not tab.is_visible("Hurry")

  wait_for_map(tab)
  expect tab.count(css("hgroup .won")) == 3
  expect tab.texts(css("tbody td:nth-child(2)"))
    == ["Through to open water", "Through to open water"]
}

test "a pause ends a hurry, and ending the day then leaves Pip out of light" {
  set_time_limit(120s)
  tab = open_the_way()
  tab.press("f")
  expect speed(tab) == 4
  tab.press("p")
  tab.click("Go on")
  expect speed(tab) == 1 and not is_lit(tab)
  tab.press("p")
  tab.click("End the day")
  expect not tab.is_visible("Hurry")
  wait_for_map(tab)
  expect tab.texts(css("tbody td:nth-child(2)"))
    == ["Through to open water", "Waiting at a hole The light ran out"]
}

test "each press of Hurry acts once, and none does during a hold, which also ends a hurry" {
  set_time_limit(120s)
  tab = open_the_way()
  for way in [Press.shortcut, :mouse, :enter, :finger] {
    for is_on in [true, false, true] {
      press_button(tab, :hurry, way, repeats: true)
      expect (way, is_lit(tab)) == (way, is_on)
    }

    tab.key_down("space")
    expect (way, is_lit(tab)) == (way, false)
    tab.press("f")
    press_button(tab, :hurry, :finger)
    tab.key_up("space")
    expect (way, is_lit(tab), speed(tab)) == (way, false, 1)
  }

  tab.press("f")
  tab.finger_down(css("#sea"), 100.0, 250.0)
  tab.finger_up()
  expect speed(tab) == 1
  tab.press("f")
  expect speed(tab) == 4
  tab.press("r")
  expect speed(tab) == 1 and not tab.is_visible("Hurry")
}

test "Hurry isn't offered while a hole will freeze ahead of Pip, who is then told so at nightfall" {
  set_time_limit(120s)
  var day = Day(stranding)
  day.play_until(49s)
  day.tab.press("f")
  expect not day.tab.is_visible("Hurry") and speed(day.tab) == 1
  wait_for_map(day.tab)
  expect day.tab.texts(css(".reason"))
    == ["The next air was 7 m too far", "The next hole froze too soon"]
}

test "a pause stops the day, and lets go of a key that was held" {
  set_time_limit(120s)
  tab = open_game()
  wait(2.5s)
  tab.key_down("space")
  match each("key", "escape", "button", "hidden") {
    "key" => tab.press("p")
    "escape" => tab.press("escape")
    "button" => tab.click("Pause")
    else => {
      tab.hide()
      tab.show()
    }
  }

  wait(1s)
  tab.click("Go on")
  expect daylight(tab) == ["1:58 of light"] and tab.count(css(".held")) == 0
}

test "starting again brings back the dawn and the whole ice" {
  tab = open_game()
  wait(2s)
  tab.key_down("space")
  wait(2s)
  expect blows(tab) == ["1 blow, par 7"]
  tab.press("r")
  expect blows(tab) == ["0 blows, par 7"] and daylight(tab) == ["2:00 of light"]
  expect tally(tab) == "0 traveling, 2 waiting, 0 returned, 0 through"
}
