import test_tabs { BrowserTab, becomes_true, css, wait }
import ./days { Day, open_way }
import ./helpers { open_menu, small_window, tally }
import ./rules/levels { levels }
import ./rules/pilot
import ./rules/units { second }

with test_tabs

// The stars that the menu shows for each crossing.
fn stars_shown(tab: BrowserTab) -> List<Int> {
  List.filled_by(tab.count(css(".level")), i => tab.count(css(".level:nth-child({i + 1}) .won")))
}

fn go_to_menu(tab: BrowserTab) {
  tab.press("p")
  tab.click("All crossings")
}

test "the first star is kept as soon as Luma is through, however the crossing is then left" {
  set_time_limit(120s)
  (way, best) = each(("restart", 0), ("menu", 0), ("close", 0), ("restart", 3))
  var day = Day(open_way, small_window)
  var tab = day.tab
  if best > 0 {
    tab.store(:local, "breathing-holes.record", `{"stars":{"First Light":3}}`)
  }

  day.play_until(31s)
  expect becomes_true(20s, () => tally(tab).ends_with("0 returned, 1 through"))
  if way == "restart" { tab.press("r") }
  if way == "close" {
    tab.close()
    tab = open_menu()
  } else {
    go_to_menu(tab)
  }

  expect stars_shown(tab) == [max(best, 1), 0, 0, 0, 0, 0, 0]
  tab.reload()
  expect stars_shown(tab) == [max(best, 1), 0, 0, 0, 0, 0, 0]
}

test "no star is kept while Luma is still on her last swim to the sea" {
  set_time_limit(120s)
  var day = Day(open_way, small_window)
  day.play_until(35s)
  tab = day.tab
  expect tally(tab) == "2 traveling, 0 waiting, 0 returned, 0 through"
  go_to_menu(tab)
  expect stars_shown(tab) == [0, 0, 0, 0, 0, 0, 0]
}

test "the pilot behind the menu earns no star, for its own crossing or the next one played" {
  set_time_limit(120s)
  var shown = Crossing(levels[2])
  while not shown.is_over() { pilot.steer(edit shown) }
  expect shown.stars() == 3

  // The menu opens 13 seconds into the pilot's day, so this waits until well after its end, or a
  // second before.
  tab = open_menu(small_window)
  wait(Duration.from_ms(1000 * shown.now() / second) - each(0s, 14s))
  tab.click("Play First Light")
  tab.click("Dive")
  wait(2s)
  go_to_menu(tab)
  expect stars_shown(tab) == [0, 0, 0, 0, 0, 0, 0]
}

test "a saved record that can't be read is taken as no stars" {
  tab = open_menu()
  tab.store(:local, "breathing-holes.record", `{"stars":{"First Light":2}}`)
  expect tab.count(css(".won")) == 2
  tab.store(:local, "breathing-holes.record", `{"stars":{"First Light":9}}`)
  tab.reload()
  expect tab.count(css(".won")) == 0 and tab.is_visible("Play First Light")
}
