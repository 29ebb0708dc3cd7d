import test_tabs { BoundingBox, BrowserTab, css, wait }
import ./days { Day, Moves, open_way, relay, renewal }
import ./helpers {
  advice_shown, is_within, level_button, on_every_screen, open_game, open_menu, phone,
}
import ./pixels { marks_red, pips_yellow, scan, steps }

with test_tabs

fn names_for(width: Int, height: Int) -> Text {
  Layout { shape, cards, is_narrow, is_low } = Layout(F64(width), F64(height))
  "{shape.name}, {cards.name}{if is_narrow { ", narrow" } else { "" }}{if is_low { ", low" } else { "" }}"
}

// The phones that the game has to fit, and then each side of every threshold.
test names_for {
  280, 653  => "upright, three_tall, narrow"
  320, 568  => "upright, three_flat, narrow"
  360, 640  => "upright, small"
  375, 553  => "upright, small"
  390, 844  => "upright, small"
  568, 320  => "tight_sideways, hidden, low"
  667, 331  => "tight_sideways, hidden, low"
  740, 280  => "sideways, hidden, low"
  844, 390  => "sideways, hidden, low"
  319, 640  => "upright, three_tall, narrow"
  359, 640  => "upright, three_flat, narrow"
  375, 520  => "upright, hidden, low"
  739, 520  => "tight_sideways, hidden, low"
  739, 521  => "boxy, small"
  820, 819  => "boxy, small"
  820, 820  => "upright, small"
  821, 1180 => "roomy, slim"
  1160, 700 => "roomy, slim"
  1161, 700 => "roomy, wide"
}

// Which of these stick out of `within`, spill out of their own boxes or overlap another.
fn cut_off(tab: BrowserTab, parts: [Str], within: Str = "#sea") -> List<Text> {
  frame = tab.bounding_box(css(within))
  var seen = List<(Text, BoundingBox)>(), faults = List<Text>()
  for part in parts {
    if not tab.is_visible(css(part)) { continue }
    if tab.overflows_horizontally(css(part)) { faults.push("{part} spills") }
    for box in tab.bounding_boxes(css(part)) {
      if not is_within(box, frame) { faults.push("{part} is outside {within}") }
      for (other, place) in seen {
        if place.overlaps(box) { faults.push("{part} overlaps {other}") }
      }

      seen.push((part, box))
    }
  }

  faults
}

test "the menu and the game fit a small phone" {
  tab = open_menu()
  tab.resize(340, 640)
  expect not tab.overflows_horizontally(css(".menu"))
  tab.click(level_button("The Deep Cold"))
  tab.click("Dive")
  expect cut_off(tab, [".hud button", ".hud li"]) == []
}

test "all six cards show their forecasts, with nothing cut off or overlapping, on any screen" {
  set_time_limit(120s)
  var day = Day(relay)
  day.play_until(21s)
  tab = day.tab
  for (width, height) in [(390, 700), (340, 640), (700, 560), (821, 700), (1161, 700)] {
    tab.resize(width, height)
    expect tab.texts(css(".forecast")).count(text => text.ends_with(" s left")) == 6
    expect (width, cut_off(tab, [".followers li", ".tally", ".pad"])) == (width, [])
    for seat in 1..=6 {
      card = ".followers li:nth-child({seat})"
      expect (width, cut_off(tab, ["{card} > *"], within: card)) == (width, [])
    }
  }
}

test "on the narrowest phones, the six cards, the counts, the labels and the buttons are whole" {
  set_time_limit(120s)
  (width, height) = each((320, 568), (280, 653))
  var day = Day(Moves { level: "Snowfall", holds: [3s] }, phone(width, height))
  expect day.cards_at(6s)[5] == "Gap, 18 s left"
  tab = day.tab
  expect tab.texts(css(".followers small"))[5] == "Traveling"
  expect tab.texts(css(".strip span")) == ["Bay", "Sea"] and tab.count(css(".hud button")) == 4
  expect cut_off(tab, [".followers li", ".tally li", ".strip span", ".hud button"]) == []
}

test "on a short phone held sideways, Hold to rise doesn't cover the count of those who are through" {
  tab = open_game(device: phone(568, 320))
  expect tab.is_visible("0 through") and cut_off(tab, [".tally li", ".hud button"]) == []
}

fn faults_of_overlay(tab: BrowserTab) -> List<Text> {
  cut_off(tab, [
    "h1", "#daylight", "#blows", ".strip", ".advice p", ".followers li", ".tally li", ".hud button",
  ])
    + cut_off(tab, [".strip span", ".followers b", ".followers small", ".forecast span", ".breath"])
    + shrunk_on_cards(tab)
}

// A line is a quarter higher than its text, which is at least 12 pixels for a name, and otherwise
// 10.2.
fn shrunk_on_cards(tab: BrowserTab) -> List<Text> {
  if tab.bounding_box(css("#sea")).height <= 520.0 { return [] }
  cards = tab.count(css(".followers li"))
  var faults = List<Text>()
  for (part, least) in [("b", 15.0), ("small", 12.7), (".forecast", 12.7), (".breath", 4.0)] {
    full = tab.bounding_boxes(css(".followers {part}")).count(box => box.height >= least)
    if full != cards { faults.push("a card's {part} is missing or too small") }
  }

  faults
}

test "every screen has room for the widest cards, the longest advice and Hurry" {
  set_time_limit(120s)
  (moves, time, words) = each(
    (Moves { level: "Snowfall", holds: [2s] }, 4s, "6 traveling"),
    (Moves { level: "Snowfall", holds: [2s] }, 6s, "Deeper starts hit harder."),
    (Moves { level: "Snowfall", holds: [2s] }, 21s, "Returned"),
    (renewal, 44s, "Frozen,"),
    (open_way, 32s, "The way is open."),
  )
  var day = Day(moves, phone(375, 553))
  day.play_until(time)
  day.tab.press("f")
  expect day.tab.has_text(css(".hud"), words)
  expect on_every_screen(day.tab, () => faults_of_overlay(day.tab), repaints: false) == []
}

test "every screen has room for the longest title, and a hundred blows" {
  set_time_limit(120s)
  taps = List.filled_by(99, i => (3.24s + 120ms * i, 3.32s + 120ms * i))
  moves = Moves { level: "Today's Ice", short_holds: [(2s, 3.2s)] + taps }
  var day = Day(moves, phone(200, 200, frame_rate: 25))
  day.play_until(15.08s)
  tab = day.tab
  expect tab.has_text(css("h1"), "The Ice of 2027-03-01")
    and tab.has_text(css("#blows"), "100 blows")
  expect on_every_screen(tab, () => faults_of_overlay(tab), repaints: false) == []
}

// The flags, the clocks and the marks are all in these rows of a phone.
const upper_rows = steps(90.0, 340.0, 1.0)

fn advice_bottom(tab: BrowserTab) -> F64 {
  box = tab.bounding_box(css(".advice p"))
  expect is_within(box, tab.bounding_box(css("#sea")))
    and not tab.bounding_boxes(css("header, footer")).any(part => part.overlaps(box))
  box.y + box.height
}

test "on a short phone, the warning, Pip's flag, the hole's clock and its mark are all apart" {
  set_time_limit(120s)
  (width, height) = each((375, 553), (360, 640))
  var day = Day(renewal, phone(width, height))
  day.play_until(52s)
  tab = day.tab
  expect advice_shown(tab) == ["A hole will freeze before Pip gets there. Go and renew it."]

  // The mark's stem is under the middle of its hole. A flag's name and a clock are 20 pixels high.
  stem = List
      .filled_by(width / 2, x => F64(width - 1 - x))
      .first_where(x => tab.color_at(css("#sea"), x, 250.0) == marks_red)
    else panic("no mark")
  flag = scan(tab, :column(stem), upper_rows, color => color == pips_yellow)
  clock = scan(tab, :column(stem), upper_rows, color => color.r < 90 and color.b < 120)
    .filter(y => flag[flag.size - 1] < y < 205.0)
  mark = scan(tab, :column(stem), upper_rows, color => color == marks_red)
  expect advice_bottom(tab) <= flag[0] and flag[flag.size - 1] - flag[0] >= 19.0
  expect clock[clock.size - 1] - clock[0] >= 18.0 and clock[clock.size - 1] < mark[0]
  expect mark[mark.size - 1] < tab.bounding_box(css("footer")).y
}

// The flag's name is the highest of the guides. The clocks, the ring and the marks are all below
// it.
test "on any upright phone, the longest advice is above the flag's name" {
  set_time_limit(120s)
  var day = Day(Moves { holds: [4s] }, phone(375, 553))
  day.play_until(7s)
  tab = day.tab
  tab.press("p")
  expect advice_shown(tab)
    == ["Deeper starts hit harder. Ice that's brighter than the ring will break."]
  for (width, height) in [(320, 454), (375, 520), (320, 521), (375, 667), (390, 700), (412, 840)] {
    tab.resize(width, height)
    wait(250ms)
    flag = List
      .filled_by(3, i => F64(width - 20 - 30 * i))
      .flat_map(x => scan(tab, :column(x), upper_rows, color => color == pips_yellow))
    expect (height, flag.min() is some(top) and advice_bottom(tab) <= top) == (height, true)
  }
}
