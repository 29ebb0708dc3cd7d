import test_tabs { BoundingBox, BrowserTab, css, wait }
import ../days { Day, Moves, late_start, open_way, recall, relay, renewal, three_holes }
import ../helpers { is_within, open_game, phone, screens, share, wait_for_map }
import ../pixels { marks_red, pips_yellow, scan, steps }

with test_tabs

fn advice(tab: BrowserTab) -> List<Text> { tab.texts(css(".advice p")) }

fn outcomes(tab: BrowserTab) -> List<Text> { tab.texts(css("tbody td:nth-child(2)")) }

test "the cards count down to a gap, and the table then says how wide it was" {
  set_time_limit(120s)
  var day = Day(three_holes)
  expect day.cards_at(0s) == ["Gap, 15 s left", "Gap, 15 s left"]
  expect day.cards_at(14s) == ["Gap, 17 s left", "Gap, 21 s left"]
  expect day.cards_at(32s) == ["Gap", "Gap, 3 s left"]
  wait_for_map(day.tab)
  expect outcomes(day.tab) == [
    "Returned to the bay The next air was 87 m too far",
    "Returned to the bay The next air was 105 m too far",
  ]
}

test "ending the day changes the forecast, and starting again brings back the dawn's" {
  set_time_limit(120s)
  var day = Day(open_way)
  expect day.cards_at(37s) == ["", "Through in 14 s"]
  day.tab.press("p")
  day.tab.click("End the day")
  expect day.cards_at(37s) == ["", "Out of light"]
  day.tab.press("r")
  expect day.cards_at(37s) == ["Gap, 15 s left", "Gap, 15 s left"]
}

test "the cards allow for a hole that will freeze, and for its being renewed" {
  set_time_limit(120s)
  var day = Day(renewal)
  expect day.cards_at(44s) == ["Gap, 2 s left", "Frozen, 25 s left"]
  expect advice(day.tab) == ["A hole will freeze before Pip gets there. Go and renew it."]
  expect day.cards_at(52s) == ["Gap, 14 s left", "Frozen, 24 s left"]
}

test "the cards allow for nightfall" {
  set_time_limit(120s)
  var day = Day(late_start)
  expect day.cards_at(110s) == ["Gap, 10 s left", "Out of light"]
  expect day.cards_at(119s) == ["Out of light", "Out of light"]
  expect advice(day.tab) == ["Luma won't get through as things stand."]
  wait_for_map(day.tab)
  expect day.tab.texts(css(".reason")) == ["The light ran out", "The light ran out"]
}

test "the cards allow for the others keeping a hole open" {
  set_time_limit(120s)
  var day = Day(relay)
  expect day.cards_at(21s)[5] == "Gap, 30 s left" and day.tab.count(css(".at-risk")) == 0
}

test "all six cards show their forecasts, with nothing cut off or overlapping, on any screen" {
  set_time_limit(120s)
  var day = Day(relay)
  day.play_until(21s)
  tab = day.tab
  for (width, height) in [(390, 700), (340, 640), (700, 560), (821, 700), (1161, 700)] {
    tab.resize(width, height)
    expect tab.texts(css(".forecast")).count(text => text.ends_with(" s left")) == 6
    parts = tab.bounding_boxes(css(".followers li, .tally, .pad"))
    for i, part in parts {
      expect is_within(part, tab.bounding_box(css("#sea")))
        and not parts[..i].any(other => other.overlaps(part))
    }

    for seat in 1..=6 {
      card = ".followers li:nth-child({seat})"
      expect (width, tab.overflows_horizontally(css(card))) == (width, false)
      lines = tab.bounding_boxes(css("{card} > *"))
      for i, line in lines {
        expect is_within(line, tab.bounding_box(css(card)))
          and not lines[..i].any(other => other.overlaps(line))
      }
    }
  }
}

// How many meters Luma's dot on the strip is from the bay's edge at `time`.
fn lumas_dot(edit day: Day, time: Duration) -> F64 {
  day.play_until(time)
  210.0 * share(day.tab, ".strip .follower:nth-last-child(2)", ".track")
}

test "Luma turns round on the strip, her card looks ahead from there, and it counts as one swim" {
  set_time_limit(120s)
  var day = Day(recall)

  // Her hole is at 99.3 meters. She leaves at 46.22 seconds and turns at 47.74, at 9 a second.
  expect lumas_dot(edit day, 46s).is_near(99.3, 0.3)
  expect lumas_dot(edit day, 47s).is_near(92.3, 0.3)
  expect advice(day.tab) == ["Luma is turning back. A new hole nearby would change that."]
  expect lumas_dot(edit day, 48s).is_near(88.2, 0.3)
  expect day.tab.texts(css(".followers small"))[0] == "Traveling"
  expect day.cards_at(48s)[0] == "Through in 17 s"
  expect not day.tab.has_text(css(".advice"), "turning back")
  expect lumas_dot(edit day, 49s).is_near(97.3, 0.3)

  day.play_until(54s)
  wait_for_map(day.tab)
  expect day.tab.count(css("hgroup .won")) == 3
  expect day.tab.texts(css("tbody td:nth-child(3), tbody td:nth-child(4)"))
    == ["9", "301 m", "7", "207 m"]
}

// The flags, the clocks and the marks are all in these rows of a phone.
const upper_rows = steps(90.0, 340.0, 1.0)

fn advice_bottom(tab: BrowserTab) -> F64 {
  box = tab.bounding_box(css(".advice p"))
  expect is_within(box, tab.bounding_box(css("#sea")))
    and not tab.bounding_boxes(css("header, footer")).any(part => part.overlaps(box))
  box.y + box.height
}

test "on a short phone, the warning, Pip's flag, the hole's clock and its mark are all apart" {
  set_time_limit(120s)
  (width, height) = each((375, 553), (360, 640))
  var day = Day(renewal, phone(width, height))
  day.play_until(52s)
  tab = day.tab
  expect advice(tab) == ["A hole will freeze before Pip gets there. Go and renew it."]

  // The mark's stem is under the middle of its hole. A flag's name and a clock are 20 pixels high.
  stem = List
      .filled_by(width / 2, x => F64(width - 1 - x))
      .first_where(x => tab.color_at(css("#sea"), x, 250.0) == marks_red)
    else panic("no mark")
  flag = scan(tab, :column(stem), upper_rows, color => color == pips_yellow)
  clock = scan(tab, :column(stem), upper_rows, color => color.r < 90 and color.b < 120)
    .filter(y => flag[flag.size - 1] < y < 205.0)
  mark = scan(tab, :column(stem), upper_rows, color => color == marks_red)
  expect advice_bottom(tab) <= flag[0] and flag[flag.size - 1] - flag[0] >= 19.0
  expect clock[clock.size - 1] - clock[0] >= 18.0 and clock[clock.size - 1] < mark[0]
  expect mark[mark.size - 1] < tab.bounding_box(css("footer")).y
}

// The flag's name is the highest of the guides. The clocks, the ring and the marks are all below
// it.
test "on any upright phone, the longest advice is above the flag's name" {
  set_time_limit(120s)
  var day = Day(Moves { holds: [4s] }, phone(375, 553))
  day.play_until(7s)
  tab = day.tab
  tab.press("p")
  expect advice(tab) == ["Deeper starts hit harder. Ice that's brighter than the ring will break."]
  for (width, height) in [(320, 454), (375, 520), (320, 521), (375, 667), (390, 700), (412, 840)] {
    tab.resize(width, height)
    wait(250ms)
    flag = List
      .filled_by(3, i => F64(width - 20 - 30 * i))
      .flat_map(x => scan(tab, :column(x), upper_rows, color => color == pips_yellow))
    expect (height, flag.min() is some(top) and advice_bottom(tab) <= top) == (height, true)
  }
}

// Which of these are cut off by the screen, spill out of their own boxes or overlap another.
fn cut_off(tab: BrowserTab, parts: [Str]) -> List<Text> {
  sea = tab.bounding_box(css("#sea"))
  var seen = List<(Text, BoundingBox)>(), faults = List<Text>()
  for part in parts {
    if not tab.is_visible(css(part)) { continue }
    if tab.overflows_horizontally(css(part)) { faults.push("{part} spills") }
    for box in tab.bounding_boxes(css(part)) {
      if not is_within(box, sea) { faults.push("{part} is off the screen") }
      for (other, place) in seen {
        if place.overlaps(box) { faults.push("{part} overlaps {other}") }
      }

      seen.push((part, box))
    }
  }

  faults
}

test "on the narrowest phones, the six cards, the counts, the labels and the buttons are whole" {
  set_time_limit(120s)
  (width, height) = each((320, 568), (280, 653))
  var day = Day(Moves { level: "Snowfall", holds: [3s] }, phone(width, height))
  expect day.cards_at(6s)[5] == "Gap, 18 s left"
  tab = day.tab
  expect tab.texts(css(".followers small"))[5] == "Traveling"
  expect tab.texts(css(".strip span")) == ["Bay", "Sea"] and tab.count(css(".hud button")) == 4
  expect cut_off(tab, [".followers li", ".tally li", ".strip span", ".hud button"]) == []
}

test "on a short phone held sideways, Hold to rise doesn't cover the count of those who are through" {
  tab = open_game(device: phone(568, 320))
  expect tab.is_visible("0 through") and cut_off(tab, [".tally li", ".hud button"]) == []
}

// The overlay is laid out with no frame, so the day stands still meanwhile.
fn expect_whole_on_every_screen(tab: BrowserTab) {
  var faults = List<Text>()
  for (width, height) in screens {
    tab.resize(width, height)
    found = cut_off(tab, [
      "h1", "#daylight", "#blows", ".strip", ".advice p", ".followers li",
      ".tally li", ".hud button",
    ])
      + cut_off(tab, [
        ".strip span", ".followers b", ".followers small", ".forecast span", ".breath",
      ])
    faults.append(found.map(fault => "{width} by {height}: {fault}"))
    if height > 520 { expect_full_cards(tab) }
  }

  expect faults == []
}

// A line is a quarter higher than its text, which is at least 12 pixels for a name, and otherwise
// 10.2.
fn expect_full_cards(tab: BrowserTab) {
  cards = tab.count(css(".followers li"))
  for (part, least) in [("b", 15.0), ("small", 12.7), (".forecast", 12.7), (".breath", 4.0)] {
    expect tab.bounding_boxes(css(".followers {part}")).count(box => box.height >= least) == cards
  }
}

test "every screen has room for the widest cards, the longest advice and Hurry" {
  set_time_limit(120s)
  (moves, time, words) = each(
    (Moves { level: "Snowfall", holds: [2s] }, 4s, "6 traveling"),
    (Moves { level: "Snowfall", holds: [2s] }, 6s, "Deeper starts hit harder."),
    (Moves { level: "Snowfall", holds: [2s] }, 21s, "Returned"),
    (renewal, 44s, "Frozen,"),
    (open_way, 32s, "The way is open."),
  )
  var day = Day(moves, phone(375, 553))
  day.play_until(time)
  day.tab.press("f")
  expect day.tab.has_text(css(".hud"), words)
  expect_whole_on_every_screen(day.tab)
}

test "every screen has room for the longest title, and a hundred blows" {
  set_time_limit(120s)
  taps = List.filled_by(99, i => (3.24s + 120ms * i, 3.32s + 120ms * i))
  moves = Moves { level: "Today's Ice", short_holds: [(2s, 3.2s)] + taps }
  var day = Day(moves, phone(200, 200, frame_rate: 25))
  day.play_until(15.08s)
  tab = day.tab
  expect tab.has_text(css("h1"), "The Ice of 2027-03-01")
    and tab.has_text(css("#blows"), "100 blows")
  expect_whole_on_every_screen(tab)
}
