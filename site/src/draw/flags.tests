import test_tabs { BoundingBox, BrowserTab, css, wait }
import ../days { Day, Moves, renewal }
import ../helpers { Device, desktop, on_every_screen, open_game, phone }
import ../pixels { clocks_red, pips_yellow, scan, scene_on, steps, tag_of }
import ../rules/forecast { Forecast }
import ../rules/hole { sea }

// A tag is 20 pixels high, and the row under its top edge has no words in it.
fn is_uncovered(tab: BrowserTab, tag: BoundingBox) -> Bool {
  paper = tab.color_at(css("#sea"), tag.x + 2.0, tag.y + 9.0)
  tag.height >= 19.0
    and steps(tag.x + 6.0, tag.x + tag.width - 6.0, 1.0)
      .all(x => tab.color_at(css("#sea"), x, tag.y + 2.0) == paper)
}

// Every clock on a screen is at one height, so a name that's above one of them is above them all.
fn faults_of_tags(tab: BrowserTab) -> List<Text> {
  (name, clock) = (tag_of(tab, pips_yellow), tag_of(tab, clocks_red))
  var faults = List<Text>()
  if name.y + name.height >= clock.y { faults.push("the name is down among the clocks") }
  if not is_uncovered(tab, name) { faults.push("the name is covered") }
  if not is_uncovered(tab, clock) { faults.push("the clock is covered") }
  faults
}

test "the last seconds of a hole that's under Pip's flag can be read, and so can the flag's name"
    with test_tabs {
  set_time_limit(120s)
  var day = Day(renewal)
  day.play_until(56s)
  tab = day.tab
  tab.resize(1280, 700)
  for (time, seconds) in [(57s, 6), (58s, 5), (59s, 4), (60s, 3)] {
    day.play_until(time)
    crossing = day.crossing
    expect Forecast(crossing)
        .holes_at_risk(crossing)
        .map(hole => crossing.party.holes[hole].seconds_left(crossing.now()))
      == [seconds]
    expect faults_of_tags(tab) == []
  }
}

test "on every screen, a flag's name is above the clocks, and its pole crosses none"
    with test_tabs {
  set_time_limit(120s)
  var day = Day(renewal, phone(375, 553))
  day.play_until(58s)
  tab = day.tab
  expect on_every_screen(tab, () => faults_of_tags(tab)) == []
}

test "a flag's name stays whole and at one height, from one edge of the screen to the other"
    with test_tabs {
  set_time_limit(120s)
  tab = open_game(device: phone(280, 653))
  var names = List<BoundingBox>()
  for _ in 0..28 {
    wait(500ms)
    names.push(tag_of(tab, pips_yellow))
  }

  // It starts beyond the right edge, and ends beyond the left.
  (first, last) = (names[0], names[names.size - 1])
  expect first.x + first.width > 260.0 and last.x < 20.0
  expect names.filter(name => name.x < 1.0 or name.x + name.width > 279.0 or name.y != first.y)
    == []
}

// Which parts of the overlay are over a tag that's painted on the sea.
fn covering(tab: BrowserTab, tag: BoundingBox) -> List<Text> {
  parts: List<Text> = ["h1", "#daylight", "#blows", ".strip", ".tools button", ".advice p"]
  parts.filter(part => tab.bounding_boxes(css(part)).any(box => box.overlaps(tag)))
}

test "on a short phone held sideways, the flag's name is clear of the blows and the daylight"
    with test_tabs {
  set_time_limit(120s)
  (width, height) = each((740, 280), (568, 320))
  tab = open_game(device: phone(width, height))
  wait(12s)
  expect tab.is_visible("0 blows, par 7") and covering(tab, tag_of(tab, pips_yellow)) == []
  wait(10s)
  expect tab.is_visible("1:38 of light") and covering(tab, tag_of(tab, pips_yellow)) == []
}

// The clocks are lower than the name, so they're clear too.
test "on every screen, the flag's name is clear of the overlay wherever it stands" with test_tabs {
  set_time_limit(120s)
  var day = Day(Moves { level: "Snowfall", holds: [2s] }, phone(375, 553))
  day.play_until(6s)
  tab = day.tab
  expect tab.has_text(css(".advice"), "Deeper starts hit harder.")
  expect on_every_screen(tab, () => {
    covering(tab, BoundingBox { ..tag_of(tab, pips_yellow), x: 0.0, width: scene_on(tab).width })
  }) == []
}

// Where Pip's dashed line starts and ends, in meters from the foot of the flag, which also crosses
// that row. A meter is ten pixels.
fn dashes_at(edit day: Day, time: Duration) -> (F64, F64) {
  day.play_until(time - 1s)
  day.tab.resize(1280, 700)
  day.play_until(time)
  columns = steps(0.0, 1280.0, 1.0)
  flag = scan(day.tab, :row(225.0), columns, color => color == pips_yellow)[0] + 1.0
  dashes = scan(day.tab, :row(247.0), columns, color => color == pips_yellow)
    .filter(x => x < flag - 2.0 or x > flag + 2.0)
  ((dashes[0] - flag) / 10.0, (dashes[dashes.size - 1] + 1.0 - flag) / 10.0)
}

// How many meters a hole is from Pip's flag.
fn from_flag(crossing: Crossing, hole: Int) -> F64 {
  in_meters(crossing.party.holes[hole].x_at(crossing.now()) - flags_of(crossing)[0].x)
}

// The third blow makes the far hole, and the fourth makes one that falls just short of joining it.
const overshoot = Moves { holds: [4s, 8s, 14s, 21s], lefts: [16s], rights: [23s] }
const far_hole = 3

test "the dashed line stops 5 meters short of a hole that's just past the flag" with test_tabs {
  set_time_limit(120s)
  crossing = overshoot.crossing_at(27s)
  expect from_flag(crossing, far_hole + 1).is_near(-36.6, 0.5)
    and from_flag(crossing, far_hole).is_near(2.0, 0.5)
  expect crossing.party.holes[far_hole].seconds_left(crossing.now()) == 36
  var day = Day(overshoot)
  (start, end) = dashes_at(edit day, 27s)
  expect start.is_near(5.0 - 36.6, 0.5) and end.is_near(-3.0, 0.5)

  // The ring is just beyond its end, where a blow only renews that hole.
  late = Moves { ..overshoot, holds: overshoot.holds + [27s] }.crossing_at(30s)
  expect late.strikes.size == 5
    and late.party.holes.size == 5
    and from_flag(late, far_hole).is_near(2.0, 0.5)
}

test "a blow on the dashed line makes a new hole, and the line then runs up to the next flag"
    with test_tabs {
  set_time_limit(120s)
  moves = Moves { ..overshoot, holds: overshoot.holds + [26s] }
  crossing = moves.crossing_at(30s)
  expect crossing.party.holes.size == 6 and from_flag(crossing, far_hole).is_near(-36.6, 0.5)
  var day = Day(moves)
  (start, end) = dashes_at(edit day, 30s)
  expect start.is_near(5.0 - 36.6, 0.5) and end.is_near(0.0, 0.5)
}

test "the dashed line stops 5 meters short of a sea that's just past the flag" with test_tabs {
  set_time_limit(120s)
  moves = Moves { holds: [5s, 10s, 15s, 20s, 24s, 32s], lefts: [30s] }
  crossing = moves.crossing_at(35s)
  (newest, shore) = (from_flag(crossing, crossing.party.holes.size - 1), from_flag(crossing, sea))
  expect 0.0 < shore < 0.5
  var day = Day(moves)
  (start, end) = dashes_at(edit day, 35s)
  expect start.is_near(newest + 5.0, 0.5) and end.is_near(shore - 5.0, 0.5)
}

fn has_red_clock(tab: BrowserTab) -> Bool {
  scan(tab, :row(165.0), steps(440.0, 840.0, 8.0), color => color == clocks_red).size > 0
}

// The whale stays near where it is, by turning every two seconds.
fn circle(tab: BrowserTab, laps: Int) {
  for _ in 0..2 * laps {
    tab.click("Turn")
    wait(2s)
  }
}

test "a hole's clock turns red in its last seconds" with test_tabs {
  set_time_limit(120s)

  // A blow of 150 on 60 cm, out of anyone's reach, makes a hole that lasts 53 seconds.
  var day = Day(Moves { holds: [12s] }, Device { ..desktop, frame_rate: 4 })
  day.play_until(14s)
  tab = day.tab
  circle(tab, 11)
  expect not has_red_clock(tab)
  circle(tab, 1)
  expect has_red_clock(tab)
}

test "Pip's flag stands 36 meters from the edge of the ice" with test_tabs {
  tab = open_game()
  wait(2s)
  edge = scan(tab, :row(209.0), steps(580.0, 940.0, 1.0), color => color.r > 240)[0]
  flag = scan(tab, :row(225.0), steps(940.0, 1280.0, 1.0), color => color.b < 120)[0]

  // The wind adds 60 cm, and the pole is three pixels wide.
  expect 363.0 <= flag - edge <= 366.0
}
