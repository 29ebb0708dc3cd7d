import test_tabs { css, wait }
import ../helpers { daylight, level_button, open_game, open_menu }

with test_tabs

test "the menu gives each crossing's party and length" {
  expect open_menu().texts(css(".level small")) == [
    "2 belugas, 210 m",
    "3 belugas, 280 m",
    "4 belugas, 330 m",
    "5 belugas, 360 m",
    "6 belugas, 420 m",
    "6 belugas, 530 m",
    "New each day",
  ]
}

test "today's ice is named for the date, and can be played" {
  tab = open_game("Today's Ice")
  expect tab.texts(css("h1")) == ["The Ice of 2027-03-01"] and daylight(tab) == ["2:50 of light"]
}

test "a menu that's left open offers the new day's ice from midnight, and shows that one's stars" {
  set_time_limit(120s)
  (away, date, stars) = each((14h, "03-01", 2), (15h, "03-02", 0), (40h, "03-03", 0))
  tab = open_menu()
  tab.store(:local, "breathing-holes.record", `{"stars":{"The Ice of 2027-03-01":2}}`)

  // The page opens just after 09:00.
  tab.hide()
  wait(away)
  tab.show()
  expect tab.count(css(".daily .won")) == stars
  tab.click(level_button("Today's Ice"))
  expect tab.texts(css("h2")) == ["The Ice of 2027-{date}"]
}
