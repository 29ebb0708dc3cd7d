import test_tabs { BoundingBox, BrowserTab, css, wait }
import ../helpers {
  Replay, clocks_red, dive_on_phone, on_every_screen, pips_yellow, renewal, steps, tag_of,
}

// A tag is 20 pixels high, and the row under its top edge has no words in it.
fn is_uncovered(tab: BrowserTab, tag: BoundingBox) -> Bool {
  paper = tab.color_at(css("#sea"), tag.x + 2.0, tag.y + 9.0)
  tag.height >= 19.0
    and steps(tag.x + 6.0, tag.x + tag.width - 6.0, 1.0)
      .all(x => tab.color_at(css("#sea"), x, tag.y + 2.0) == paper)
}

// Every clock on a screen is at one height, so a name that's above one of them is above them all.
fn faults_of_tags(tab: BrowserTab) -> List<Text> {
  (name, clock) = (tag_of(tab, pips_yellow), tag_of(tab, clocks_red))
  var faults = List<Text>()
  if name.y + name.height >= clock.y { faults.push("the name is down among the clocks") }
  if not is_uncovered(tab, name) { faults.push("the name is covered") }
  if not is_uncovered(tab, clock) { faults.push("the clock is covered") }
  faults
}

test "the last seconds of a hole that's under Pip's flag can be read, and so can the flag's name"
    with test_tabs {
  set_time_limit(120s)
  var day = Replay(renewal)
  day.play_until(56s)
  tab = day.tab
  tab.resize(1280, 700)
  for (time, seconds) in [(57s, 6), (58s, 5), (59s, 4), (60s, 3)] {
    day.play_until(time)
    crossing = renewal.play_until(time)
    expect Forecast(crossing)
        .holes_at_risk(crossing)
        .map(hole => crossing.party.holes[hole].seconds_left(crossing.now()))
      == [seconds]
    expect faults_of_tags(tab) == []
  }
}

test "on every screen, a flag's name is above the clocks, and its pole crosses none"
    with test_tabs {
  set_time_limit(120s)
  var day = Replay.on_phone(renewal)
  day.play_until(58s)
  tab = day.tab
  expect on_every_screen(tab, () => faults_of_tags(tab)) == []
}

test "a flag's name stays whole and at one height, from one edge of the screen to the other"
    with test_tabs {
  set_time_limit(120s)
  tab = dive_on_phone(280, 653, 4)
  var names = List<BoundingBox>()
  for _ in 0..28 {
    wait(500ms)
    names.push(tag_of(tab, pips_yellow))
  }

  // It starts beyond the right edge, and ends beyond the left.
  (first, last) = (names[0], names[names.size - 1])
  expect first.x + first.width > 260.0 and last.x < 20.0
  expect names.filter(name => name.x < 1.0 or name.x + name.width > 279.0 or name.y != first.y)
    == []
}
