import test_tabs { BoundingBox, BrowserTab, css }
import ../helpers { Replay, clocks_red, pips_yellow, renewal, steps, tag_of }

// A tag is 20 pixels high, and the row under its top edge has no words in it.
fn is_uncovered(tab: BrowserTab, tag: BoundingBox) -> Bool {
  paper = tab.color_at(css("#sea"), tag.x + 2.0, tag.y + 9.0)
  tag.height >= 19.0
    and steps(tag.x + 6.0, tag.x + tag.width - 6.0, 1.0)
      .all(x => tab.color_at(css("#sea"), x, tag.y + 2.0) == paper)
}

test "the last seconds of a hole that's under Pip's flag can be read, and so can the flag's name"
    with test_tabs {
  set_time_limit(120s)
  var day = Replay(renewal)
  day.play_until(56s)
  tab = day.tab
  tab.resize(1280, 700)
  for (time, seconds) in [(57s, 6), (58s, 5), (59s, 4), (60s, 3)] {
    day.play_until(time)
    crossing = renewal.play_until(time)
    expect Forecast(crossing)
        .holes_at_risk(crossing)
        .map(hole => crossing.party.holes[hole].seconds_left(crossing.now()))
      == [seconds]
    (name, clock) = (tag_of(tab, pips_yellow), tag_of(tab, clocks_red))
    expect name.y + name.height < clock.y
    expect is_uncovered(tab, name) and is_uncovered(tab, clock)
  }
}
