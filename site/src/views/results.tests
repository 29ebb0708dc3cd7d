import test_tabs { BrowserTab, TestColor, css, wait }
import ../days { Day, Moves, open_way }
import ../helpers { blows, open_game, phone, small_window, tally, wait_for_map }
import ../pixels { color_of, cross_color, open_water, pips_yellow }

with test_tabs

const lumas_pink = color_of(:luma)
const wide_apart = Moves { holds: [4s, 10s, 16s, 22s, 28s] }

// The map of First Light has 210 meters of ice over 980 pixels, after 86 pixels of the bay.
fn colors_at(tab: BrowserTab, meters: F64) -> List<TestColor> {
  List.filled_by(150, y => tab.color_at(css("#map"), 86.0 + meters * 980.0 / 210.0, F64(60 + y)))
}

test "holes 40 meters apart take Luma through and send Pip home, as the map shows" {
  set_time_limit(120s)
  var day = Day(wide_apart, small_window)
  day.play_until(30s)
  tab = day.tab
  wait_for_map(tab)
  expect tab.texts(css("h1")) == ["1 of 2 reached open water"]
  expect tally(tab) == "0 traveling, 0 waiting, 1 returned, 1 through"

  // The holes are at 28, 68, 108, 148 and 188 meters.
  (first_gap, second_gap, sea) = (colors_at(tab, 14.0), colors_at(tab, 48.0), colors_at(tab, 220.0))
  expect first_gap.has(lumas_pink) and first_gap.has(pips_yellow)
  expect second_gap.has(lumas_pink) and not second_gap.has(pips_yellow)

  // A swim onward is a solid line.
  for step in 1..5 {
    expect colors_at(tab, 48.0 + 0.4 * F64(step)).has(lumas_pink)
  }

  expect sea.has(lumas_pink) and not sea.has(pips_yellow)
  expect colors_at(tab, -9.0).has(pips_yellow)
  expect colors_at(tab, 188.0).has(open_water) and not second_gap.has(open_water)

  // Luma's longest swim is 40 meters at 9 a second, and Pip's is 28 at 6. Each has 7.5 seconds.
  expect tab.texts(css("tbody td")) == [
    "Luma",
    "Through to open water",
    "6",
    "208 m",
    "3.1 s",
    "Pip",
    "Returned to the bay The next air was 4 m too far",
    "2",
    "56 m",
    "2.8 s",
  ]

  tab.click("Pip")
  wait(500ms)
  expect colors_at(tab, 14.0).has(pips_yellow) and not colors_at(tab, 14.0).has(lumas_pink)
  tab.click("Pip")
  wait(500ms)
  expect colors_at(tab, 14.0).has(lumas_pink)
}

test "night ends a crossing in which nothing was done" {
  set_time_limit(120s)
  tab = open_game(device: small_window)
  wait(119s)
  expect not tab.is_visible("Try again")
  wait(3s)
  expect tab.texts(css("h1")) == ["Nobody got through today"]
  expect tally(tab) == "0 traveling, 2 waiting, 0 returned, 0 through"
}

test "ending the day lets the swimmers come up, and a stray Space doesn't skip the map" {
  var day = Day(Moves { holds: [4s] }, small_window)
  day.play_until(6s)
  tab = day.tab
  tab.press("p")
  tab.click("End the day")
  expect tally(tab) == "2 traveling, 0 waiting, 0 returned, 0 through"
  wait_for_map(tab)
  tab.press("space")
  expect tally(tab) == "0 traveling, 2 waiting, 0 returned, 0 through"
  tab.click("Try again")
  expect blows(tab) == ["0 blows, par 7"]
}

test "the map marks a blow that the ice withstood, and not one that broke it" {
  // A second's dive gives 28 against more than 40 cm, about 41 meters in.
  var day = Day(Moves { holds: [4s], short_holds: [(7s, 8s)] }, small_window)
  day.play_until(8s)
  tab = day.tab
  tab.press("p")
  tab.click("End the day")
  wait_for_map(tab)
  expect [40.0, 40.5, 41.0, 41.5, 42.0].any(meters => colors_at(tab, meters).has(cross_color))
  expect not colors_at(tab, 28.0).has(cross_color)
}

fn stars(tab: BrowserTab, within: Str) -> Int { tab.count(css("{within} .won")) }

test "a perfect crossing earns three stars, which outlast a worse try and a reload" {
  set_time_limit(120s)
  var day = Day(open_way, small_window)
  day.play_until(31s)
  tab = day.tab
  wait_for_map(tab)
  expect tab.texts(css("h1")) == ["Everyone reached open water"] and stars(tab, "hgroup") == 3
  expect tab.is_visible("First Light, in 6 blows. That's within the par of 7.")
  expect tab.is_visible("On to Skylights")

  tab.click("Try again")
  tab.press("p")
  tab.click("End the day")
  wait(2s)
  expect stars(tab, "hgroup") == 0 and not tab.is_visible("On to Skylights")

  tab.reload()
  expect stars(tab, ".level:first-child") == 3 and stars(tab, ".levels") == 3
  expect tab.is_visible("Play Skylights")
}

test "the counts and the map fit the narrowest phone" {
  set_time_limit(120s)
  tab = open_game("Snowfall", phone(280, 653))
  tab.press("p")
  tab.click("End the day")
  wait(2s)
  expect tab.bounding_boxes(css(".results .tally li, #map, .results button"))
    .all(box => box.x >= 0.0 and box.x + box.width <= 280.0)
  expect not tab.overflows_horizontally(css(".results"))

  // map.tests finds the names clear of each other on a map that's this wide.
  expect tab.bounding_box(css("#map")).width >= 280.0
}

test "the results say what the next star takes, and offer the next crossing from two stars up" {
  set_time_limit(120s)
  (moves, time, won, words) = each(
    (
      Moves { ..open_way, holds: open_way.holds + [35s], lefts: [31s] },
      37s,
      3,
      "First Light, in 7 blows. That's within the par of 7.",
    ),
    (
      Moves { ..open_way, holds: open_way.holds + [35s, 39s], lefts: [31s] },
      41s,
      2,
      "First Light, in 8 blows. Do it in 7 for the third star.",
    ),
    (wide_apart, 30s, 1, "First Light, in 5 blows. Get everyone through for a second star."),
  )
  var day = Day(moves, small_window)
  day.play_until(time)
  wait_for_map(day.tab)
  expect stars(day.tab, "hgroup") == won and day.tab.is_visible(words)
  expect day.tab.is_visible("On to Skylights") == (won >= 2)
}

test "the results of a day that's ended with no blow say what the first star takes" {
  tab = open_game(device: small_window)
  wait(1s)
  tab.press("p")
  tab.click("End the day")
  wait(2s)
  expect tab.is_visible("First Light, in 0 blows. Get anyone through for a star.")
}
