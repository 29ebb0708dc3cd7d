import test_tabs { BrowserTab, css, wait }
import ../days { Day, Moves, late_start, open_way, recall, relay, renewal, three_holes }
import ../helpers { Device, advice_shown, blows, daylight, open_game, share, tally, wait_for_map }

with test_tabs

fn outcomes(tab: BrowserTab) -> List<Text> { tab.texts(css("tbody td:nth-child(2)")) }

test "the cards count down to a gap, and the table then says how wide it was" {
  set_time_limit(120s)
  var day = Day(three_holes)
  expect day.cards_at(0s) == ["Gap, 15 s left", "Gap, 15 s left"]
  expect day.cards_at(14s) == ["Gap, 17 s left", "Gap, 21 s left"]
  expect day.cards_at(32s) == ["Gap", "Gap, 3 s left"]
  wait_for_map(day.tab)
  expect outcomes(day.tab) == [
    "Returned to the bay The next air was 87 m too far",
    "Returned to the bay The next air was 105 m too far",
  ]
}

test "ending the day changes the forecast, and starting again brings back the dawn's" {
  set_time_limit(120s)
  var day = Day(open_way)
  expect day.cards_at(37s) == ["", "Through in 14 s"]
  day.tab.press("p")
  day.tab.click("End the day")
  expect day.cards_at(37s) == ["", "Out of light"]
  day.tab.press("r")
  expect day.cards_at(37s) == ["Gap, 15 s left", "Gap, 15 s left"]
}

test "the cards allow for a hole that will freeze, and for its being renewed" {
  set_time_limit(120s)
  var day = Day(renewal)
  expect day.cards_at(44s) == ["Gap, 2 s left", "Frozen, 25 s left"]
  expect advice_shown(day.tab) == ["A hole will freeze before Pip gets there. Go and renew it."]
  expect day.cards_at(52s) == ["Gap, 14 s left", "Frozen, 24 s left"]
}

test "the cards allow for nightfall" {
  set_time_limit(120s)
  var day = Day(late_start)
  expect day.cards_at(110s) == ["Gap, 10 s left", "Out of light"]
  expect day.cards_at(119s) == ["Out of light", "Out of light"]
  expect advice_shown(day.tab) == ["Luma won't get through as things stand."]
  wait_for_map(day.tab)
  expect day.tab.texts(css(".reason")) == ["The light ran out", "The light ran out"]
}

test "the cards allow for the others keeping a hole open" {
  set_time_limit(120s)
  var day = Day(relay)
  expect day.cards_at(21s)[5] == "Gap, 30 s left" and day.tab.count(css(".at-risk")) == 0
}

// How many meters Luma's dot on the strip is from the bay's edge at `time`.
fn lumas_dot(edit day: Day, time: Duration) -> F64 {
  day.play_until(time)
  210.0 * share(day.tab, ".strip .follower:nth-last-child(2)", ".track")
}

test "Luma turns round on the strip, her card looks ahead from there, and it counts as one swim" {
  set_time_limit(120s)
  var day = Day(recall)

  // Her hole is at 99.3 meters. She leaves at 46.22 seconds and turns at 47.74, at 9 a second.
  expect lumas_dot(edit day, 46s).is_near(99.3, 0.3)
  expect lumas_dot(edit day, 47s).is_near(92.3, 0.3)
  expect advice_shown(day.tab) == ["Luma is turning back. A new hole nearby would change that."]
  expect lumas_dot(edit day, 48s).is_near(88.2, 0.3)
  expect day.tab.texts(css(".followers small"))[0] == "Traveling"
  expect day.cards_at(48s)[0] == "Through in 17 s"
  expect not day.tab.has_text(css(".advice"), "turning back")
  expect lumas_dot(edit day, 49s).is_near(97.3, 0.3)

  day.play_until(54s)
  wait_for_map(day.tab)
  expect day.tab.count(css("hgroup .won")) == 3
  expect day.tab.texts(css("tbody td:nth-child(3), tbody td:nth-child(4)"))
    == ["9", "301 m", "7", "207 m"]
}

test "the party waits in the bay until the first hole is made, and then sets out" {
  set_time_limit(120s)
  tab = open_game()
  wait(4s)
  expect tally(tab) == "0 traveling, 2 waiting, 0 returned, 0 through"
  expect blows(tab) == ["0 blows, par 7"] and daylight(tab) == ["1:56 of light"]

  // The hole is at 27 meters, which takes Luma 3 seconds and Pip 4.5.
  tab.key_down("space")
  wait(2s)
  expect tally(tab) == "2 traveling, 0 waiting, 0 returned, 0 through"
  wait(3.5s)
  expect tally(tab) == "1 traveling, 1 waiting, 0 returned, 0 through"
  expect tab.texts(css(".followers b")) == ["Luma", "Pip"]
  expect tab.texts(css(".followers small")) == ["Waiting", "Traveling"]
  expect blows(tab) == ["1 blow, par 7"]

  // The ice is 210 meters long, and Pip has swum 23 of them on half a breath.
  expect share(tab, ".strip .hole", ".track").is_near(27.0 / 210.0, 0.005)
  expect share(tab, ".strip .follower:last-child", ".track").is_near(23.0 / 210.0, 0.005)
  breath = tab.bounding_box(css("li:last-child .breath div")).width
  expect (breath / tab.bounding_box(css("li:last-child .breath")).width).is_near(0.49, 0.02)
  expect tab.attribute(css("li:last-child .breath"), "aria-valuenow") == "48"
}

test "the page says that Luma is turning back until a hole moves her flag on, and she then comes" {
  set_time_limit(120s)
  moves = Moves { holds: [3s, 7s, 11s, 15s, 34s], lefts: [27s] }
  var day = Day(moves, Device { width: 400, height: 600 })
  tab = day.tab
  day.play_until(35.5s)
  expect tab.texts(css(".advice p"))
    == ["Luma is turning back. A new hole nearby would change that."]
  day.play_until(36s)
  expect not tab.has_text(css(".advice"), "turning back")
  day.play_until(54s)
  expect tally(tab) == "0 traveling, 2 waiting, 0 returned, 0 through"
}

test "a screen reader finds each bar as its beluga's breath, and no label needs a pointer" {
  tab = open_game("Snowfall")
  expect tab.count(css(".hud [title], .hud [data-tip]:not(button)")) == 0
  for seat, name in ["Dart", "Willow", "Luma", "Bruno", "Nan", "Pip"] {
    bar = css(".followers li:nth-child({seat + 1}) .breath[role=meter]")
    expect tab.attribute(bar, "aria-label") == "{name}'s breath"
    expect tab.attribute(bar, "aria-valuenow") == "100"
  }
}
