import test_tabs { BrowserTab, TestColor, css, wait }
import ./days { Day, Moves }
import ./helpers {
  Device, blows, breath_lesson, daylight, desktop, level_button, open_game, open_menu, share, tally,
}
import ./pixels { clocks_red, scan, steps }

with test_tabs

fn pixel(tab: BrowserTab, x: Int, y: Int) -> TestColor { tab.color_at(css("#sea"), F64(x), F64(y)) }

test "holding Space breaks a hole over the whale" {
  tab = open_game()
  wait(4s)
  whole = pixel(tab, 600, 209)
  tab.key_down("space")
  wait(1.8s)
  expect whole.r > 240 and pixel(tab, 590, 209).r < 200
}

test "thin ice is drawn brighter than a ridge" {
  tab = open_game("The Ridges")
  wait(3s)

  // The middle of the screen is now 11 meters in. The ice is 60 cm at 10, and 180 cm at 45.
  expect pixel(tab, 630, 226).g > 180 and pixel(tab, 980, 226).g < 60
}

test "the ring is over where the whale will strike, in the shade of the ice that it would break" {
  tab = open_game()
  wait(5s)

  // A rise from 30 meters takes 1.73 seconds, or 12 meters, and the camera is 2 meters ahead.
  // The shade is that of 150 cm of ice.
  expect pixel(tab, 742, 280) == TestColor { r: 19, g: 46, b: 89, a: 255 }
}

fn has_red_clock(tab: BrowserTab) -> Bool {
  scan(tab, :row(165.0), steps(440.0, 840.0, 8.0), color => color == clocks_red).size > 0
}

// The whale stays near where it is, by turning every two seconds.
fn circle(tab: BrowserTab, laps: Int) {
  for _ in 0..2 * laps {
    tab.click("Turn")
    wait(2s)
  }
}

test "a hole's clock turns red in its last seconds" {
  set_time_limit(120s)

  // A blow of 150 on 60 cm, out of anyone's reach, makes a hole that lasts 53 seconds.
  var day = Day(Moves { holds: [12s] }, Device { ..desktop, frame_rate: 4 })
  day.play_until(14s)
  tab = day.tab
  circle(tab, 11)
  expect not has_red_clock(tab)
  circle(tab, 1)
  expect has_red_clock(tab)
}

test "Pip's flag stands 36 meters from the edge of the ice" {
  tab = open_game()
  wait(2s)
  edge = scan(tab, :row(209.0), steps(580.0, 940.0, 1.0), color => color.r > 240)[0]
  flag = scan(tab, :row(225.0), steps(940.0, 1280.0, 1.0), color => color.b < 120)[0]

  // The wind adds 60 cm, and the pole is three pixels wide.
  expect 363.0 <= flag - edge <= 366.0
}

test "the party waits in the bay until the first hole is made, and then sets out" {
  set_time_limit(120s)
  tab = open_game()
  wait(4s)
  expect tally(tab) == "0 traveling, 2 waiting, 0 returned, 0 through"
  expect blows(tab) == ["0 blows, par 7"] and daylight(tab) == ["1:56 of light"]

  // The hole is at 27 meters, which takes Luma 3 seconds and Pip 4.5.
  tab.key_down("space")
  wait(2s)
  expect tally(tab) == "2 traveling, 0 waiting, 0 returned, 0 through"
  wait(3.5s)
  expect tally(tab) == "1 traveling, 1 waiting, 0 returned, 0 through"
  expect tab.texts(css(".followers b")) == ["Luma", "Pip"]
  expect tab.texts(css(".followers small")) == ["Waiting", "Traveling"]
  expect blows(tab) == ["1 blow, par 7"]

  // The ice is 210 meters long, and Pip has swum 23 of them on half a breath.
  expect share(tab, ".strip .hole", ".track").is_near(27.0 / 210.0, 0.005)
  expect share(tab, ".strip .follower:last-child", ".track").is_near(23.0 / 210.0, 0.005)
  breath = tab.bounding_box(css("li:last-child .breath div")).width
  expect (breath / tab.bounding_box(css("li:last-child .breath")).width).is_near(0.49, 0.02)
  expect tab.attribute(css("li:last-child .breath"), "aria-valuenow") == "48"
}

test "the page says that Luma is turning back until a hole moves her flag on, and she then comes" {
  set_time_limit(120s)
  moves = Moves { holds: [3s, 7s, 11s, 15s, 34s], lefts: [27s] }
  var day = Day(moves, Device { width: 400, height: 600 })
  tab = day.tab
  day.play_until(35.5s)
  expect tab.texts(css(".advice p"))
    == ["Luma is turning back. A new hole nearby would change that."]
  day.play_until(36s)
  expect not tab.has_text(css(".advice"), "turning back")
  day.play_until(54s)
  expect tally(tab) == "0 traveling, 2 waiting, 0 returned, 0 through"
}

test "the briefing introduces the party, and the day waits for it" {
  tab = open_menu()
  tab.click(level_button("Skylights"))
  expect tab.texts(css(".roll b")) == ["Dart", "Luma", "Pip"]
  expect tab.texts(css(".roll small")) == ["48 m a breath", "54 m a breath", "36 m a breath"]
  wait(2s)
  tab.press("enter")
  expect daylight(tab) == ["2:10 of light"]
}

test "the briefing and the pause both say what the bar on a card is" {
  tab = open_menu()
  tab.click("Play First Light")
  expect tab.texts(css(".how li")).has(breath_lesson)
  tab.click("Dive")
  tab.press("p")
  expect tab.texts(css(".how li")).has(breath_lesson)
}

test "a screen reader finds each bar as its beluga's breath, and no label needs a pointer" {
  tab = open_game("Snowfall")
  expect tab.count(css(".hud [title], .hud [data-tip]:not(button)")) == 0
  for seat, name in ["Dart", "Willow", "Luma", "Bruno", "Nan", "Pip"] {
    bar = css(".followers li:nth-child({seat + 1}) .breath[role=meter]")
    expect tab.attribute(bar, "aria-label") == "{name}'s breath"
    expect tab.attribute(bar, "aria-valuenow") == "100"
  }
}

test "a pause stops the day, and lets go of a key that was held" {
  set_time_limit(120s)
  tab = open_game()
  wait(2.5s)
  tab.key_down("space")
  match each("key", "escape", "button", "hidden") {
    "key" => tab.press("p")
    "escape" => tab.press("escape")
    "button" => tab.click("Pause")
    else => {
      tab.hide()
      tab.show()
    }
  }

  wait(1s)
  tab.click("Go on")
  expect daylight(tab) == ["1:58 of light"] and tab.count(css(".held")) == 0
}

test "starting again brings back the dawn and the whole ice" {
  tab = open_game()
  wait(2s)
  tab.key_down("space")
  wait(2s)
  expect blows(tab) == ["1 blow, par 7"]
  tab.press("r")
  expect blows(tab) == ["0 blows, par 7"] and daylight(tab) == ["2:00 of light"]
  expect tally(tab) == "0 traveling, 2 waiting, 0 returned, 0 through"
}

test "a saved record that can't be read is taken as no stars" {
  tab = open_menu()
  tab.store(:local, "breathing-holes.record", `{"stars":{"First Light":2}}`)
  expect tab.count(css(".won")) == 2
  tab.store(:local, "breathing-holes.record", `{"stars":{"First Light":9}}`)
  tab.reload()
  expect tab.count(css(".won")) == 0 and tab.is_visible("Play First Light")
}

test "muting is remembered" {
  tab = open_game()
  expect tab.attribute("Mute", "aria-pressed") == "false"
  tab.press("m")
  expect open_game().attribute("Mute", "aria-pressed") == "true"
}

test "today's ice is named for the date, and can be played" {
  tab = open_game("Today's Ice")
  expect tab.texts(css("h1")) == ["The Ice of 2027-03-01"] and daylight(tab) == ["2:50 of light"]
}

test "a menu that's left open offers the new day's ice from midnight, and shows that one's stars" {
  set_time_limit(120s)
  (away, date, stars) = each((14h, "03-01", 2), (15h, "03-02", 0), (40h, "03-03", 0))
  tab = open_menu()
  tab.store(:local, "breathing-holes.record", `{"stars":{"The Ice of 2027-03-01":2}}`)

  // The page opens just after 09:00.
  tab.hide()
  wait(away)
  tab.show()
  expect tab.count(css(".daily .won")) == stars
  tab.click(level_button("Today's Ice"))
  expect tab.texts(css("h2")) == ["The Ice of 2027-{date}"]
}

test "the menu and the game fit a small phone" {
  tab = open_menu()
  tab.resize(340, 640)
  expect not tab.overflows_horizontally(css(".menu"))
  tab.click(level_button("The Deep Cold"))
  tab.click("Dive")
  for box in tab.bounding_boxes(css(".hud button, .hud li")) {
    expect box.x >= 0.0 and box.x + box.width <= 340.0 and box.y + box.height <= 640.0
  }
}

test "random clicks and keys never break the page" {
  set_time_limit(120s)
  tab = open_menu()
  tab.resize(400, 700)
  tab.set_frame_rate(2)
  tab.run_random_steps(60)
}
