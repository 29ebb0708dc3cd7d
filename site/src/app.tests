import test_tabs { css, open_tab }

test "thin ice is drawn brighter than a ridge" with test_tabs {
  tab = open_tab("/")
  tab.resize(1280, 700)
  tab.reload()

  // At this size a meter is ten pixels, and the ice begins 290 pixels from the left.
  (thin, ridge) = (tab.color_at(css("#sea"), 390.0, 226.0), tab.color_at(css("#sea"), 740.0, 226.0))
  expect thin.g > 180 and ridge.g < 60
}
