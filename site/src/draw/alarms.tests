import test_tabs { BrowserTab, TestColor, css }
import ../days { Day, renewal, stranding, ticks_in }
import ../helpers { phone, share, wait_for_map }
import ../pixels { bare_scene, marks_red, scan, scene_on, steps }
import ../rules/forecast { Forecast }
import ../rules/units { meter, second }
import ./cast { Cast }

test "each hole that's out of sight has a tag at its own edge, with its seconds rounded up" {
  // The screen shows from 62 to 138 meters.
  scene = Scene { ..bare_scene(390.0, 700.0), center: 100.0 }
  holes = [(140, 1), (20, 50), (100, 100), (137, 151), (63, 600)].map(
    ((meters, closes_at)) => Hole { origin: meters * meter, drift: 0, closes_at }
  )

  expect edge_tags(scene, holes, 0)
    == [(62.0, ["← Renew, 1 s", "← Renew, 12 s"]), (328.0, ["Renew, 1 s →", "Renew, 4 s →"])]
}

test "on a phone, the right edge shows the hole at 114 meters with 6 seconds" {
  crossing = stranding.crossing_at(49s)
  var cast = Cast(crossing)
  scene = cast.stage(crossing, 0.0, 10.0, (390.0, 700.0), 0.0)
  holes = Forecast(crossing).holes_at_risk(crossing).map(hole => crossing.party.holes[hole])
  expect edge_tags(scene, holes, 49 * second) == [(62.0, []), (328.0, ["Renew, 6 s →"])]
}

fn is_red(color: TestColor) -> Bool { color == marks_red }

// How many meters the strip's one mark is from the bay's edge.
fn marked_on_strip(tab: BrowserTab) -> F64 { 210.0 * share(tab, ".strip .at-risk", ".track") }

test "only the hole at risk is marked, on the sea and the strip, and renewing it moves the mark"
    with test_tabs {
  set_time_limit(120s)
  var day = Day(renewal)
  day.play_until(44s)

  // The bay's edge has drifted back by 4.4 meters, and at 52 seconds by 5.2.
  expect marked_on_strip(day.tab).is_near(76.0 + 4.4, 1.0)
  day.tab.resize(1280, 700)
  day.play_until(48s)

  // A meter is ten pixels, the camera is 2 meters ahead of the whale, and the frame is 11 wide.
  middle = 640.0 + 10.0 * (75.6 - in_meters(day.crossing.whale.x) - 2.0)
  frame = scan(day.tab, :row(203.0), steps(0.0, 1280.0, 3.0), is_red)
  expect frame[0].is_near(middle - 50.0, 10.0)
    and frame[frame.size - 1].is_near(middle + 50.0, 10.0)
  day.play_until(52s)
  expect marked_on_strip(day.tab).is_near(108.0 + 5.2, 1.0)
}

test "a hole that's out of sight is shown at the screen's edge until it freezes" with test_tabs {
  set_time_limit(120s)
  var day = Day(stranding)
  day.play_until(48s)
  day.tab.resize(390, 700)
  expect day.cards_at(49s) == ["", "Frozen, 28 s left"]
  expect marked_on_strip(day.tab).is_near(114.0 + 4.9, 1.0)
  columns = steps(0.0, 390.0, 3.0)
  tag = scan(day.tab, :row(245.0), columns, is_red)
  expect tag.size > 20 and tag[0] > 270.0
  expect day.tab.has_text(css(".advice"), "A hole will freeze before Pip gets there.")

  expect day.cards_at(55s) == ["", "Frozen, 22 s left"]
  expect scan(day.tab, :row(245.0), columns, is_red).is_empty()
    and day.tab.count(css(".at-risk")) == 0
  expect not day.tab.has_text(css(".advice"), "will freeze")
}

test "on the narrowest phones, a tag at the edge is clear of wherever the ring can be"
    with test_tabs {
  set_time_limit(120s)
  var day = Day(renewal)
  day.play_until(44s)
  for (width, height, time) in [(280, 653, 45s), (320, 568, 46s)] {
    day.tab.resize(width, height)
    day.play_until(time)

    // The ring is 21 pixels in radius, and at most 12.5 meters from the middle.
    scene = scene_on(day.tab)
    tag = scan(day.tab, :row(scene.ceiling() + 28.0), steps(0.0, scene.width, 3.0), is_red)
    expect scene.x(12.5) + 21.0 < tag[0] and tag[tag.size - 1] < scene.width - 3.0
  }
}

test "the tag at the edge says Renew on a screen that's 360 pixels wide, and not on one of 359"
    with test_tabs {
  set_time_limit(120s)
  (width, middle, words) = each((360, 298.0, "Renew, 6 s →"), (359, 325.0, "6 s →"))
  var day = Day(stranding, phone(width, 640))
  day.play_until(49s)
  (scene, crossing) =
    (Scene { ..scene_on(day.tab), center: in_meters(day.crossing.whale.x) }, day.crossing)
  holes = Forecast(crossing).holes_at_risk(crossing).map(hole => crossing.party.holes[hole])
  expect edge_tags(scene, holes, crossing.now())[1] == (middle, [words])

  // The row under a tag's top edge has no words in it. Only the long tag is 70 pixels wide.
  tag = scan(day.tab, :row(scene.ceiling() + 20.0), steps(0.0, scene.width, 1.0), is_red)
  expect ((tag[0] + tag[tag.size - 1]) / 2.0).is_near(middle, 2.0)
  expect (tag.size > 70) == (width == 360)
}

test "ending the day takes the mark off a hole that's still open, and Pip's reason stands"
    with test_tabs {
  set_time_limit(120s)
  var day = Day(renewal)
  tab = day.tab
  expect day.cards_at(61s)[1] == "Frozen, 15 s left" and tab.count(css(".strip .at-risk")) == 1
  closings = Forecast(day.crossing)
    .holes_at_risk(day.crossing)
    .map(hole => day.crossing.party.holes[hole].closes_at)
  expect closings == [ticks_in(62.14s)]

  tab.press("p")
  tab.click("End the day")
  expect tab.count(css(".strip .at-risk")) == 0 and tab.texts(css(".forecast"))[1] == "Frozen"
  wait_for_map(tab)
  expect tab.texts(css(".reason"))[1] == "The next hole froze too soon"
}
