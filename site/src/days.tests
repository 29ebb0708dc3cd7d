// How the tests play a day. Write down its `Moves`. For the rules alone, ask for their
// `crossing_at` a time. For the page, play them in a `Day`.
import test_tabs { BrowserTab, css, wait }
import time { Date }
import ./helpers { Device, open_game, slim_window }
import ./rules/advice { advice_for }
import ./rules/crossing { Crossing, Level }
import ./rules/daily
import ./rules/forecast { Forecast }
import ./rules/ice { Weather }
import ./rules/levels { levels }
import ./rules/units { second }

// What the player does, by the game's clock from "Dive". Space is held for two seconds from each of
// `holds`, and from the start to the end of each of `short_holds`. ← is pressed at each of `lefts`,
// and → at each of `rights`.
pub data Moves {
  level: Text = "First Light",
  holds: List<Duration> = [],
  short_holds: List<(Duration, Duration)> = [],
  lefts: List<Duration> = [],
  rights: List<Duration> = [],
}

// Days that several tests look at.
pub const three_holes = Moves { holds: [3s, 7s, 11s] }
pub const open_way = Moves { holds: [4s, 9s, 14s, 19s, 24s, 29s] }
pub const renewal = Moves { holds: [7s, 12s, 17s, 22s, 41s, 49s], lefts: [24s], rights: [43s] }
pub const stranding = Moves { holds: [5s, 14s, 18s, 23s, 27s, 46s], lefts: [29s] }
pub const late_start = Moves { holds: [92s, 97s, 102s, 107s, 112s, 117s] }
pub const relay = Moves { level: "The Deep Cold", holds: [6s, 11s, 18s], lefts: [13s] }
pub const recall = Moves { holds: [5s, 10s, 15s, 20s, 46s, 51s], lefts: [28s], rights: [39s] }

pub const windy_recall = Moves {
  level: "Offshore Wind",
  holds: [4s, 10s, 14s, 20s, 36s],
  lefts: [22s],
  rights: [32s],
}

pub fn ticks_in(time: Duration) -> Int { time.ms() * second / 1000 }

// A test's page opens on the first of March.
fn level_called(title: Str) -> Level {
  if title == "Today's Ice" {
    return daily.level_for(Date { year: 2027, month: 3, day: 1 })
  }

  levels.first_where(level => level.title == title) else panic("no such crossing")
}

fn Moves.all_holds(self) -> List<(Duration, Duration)> {
  @holds.map(from => (from, from + 2s)) + @short_holds
}

fn Moves.play_on(self, edit crossing: Crossing, until: Duration) {
  holds = @all_holds()
  for tick in crossing.now()..ticks_in(until) {
    if @lefts.any(time => ticks_in(time) == tick) { crossing.face(:bayward) }
    if @rights.any(time => ticks_in(time) == tick) { crossing.face(:seaward) }
    crossing.advance(holds.any(((from, to)) => ticks_in(from) <= tick < ticks_in(to)))
  }
}

pub fn Moves.crossing_at(self, time: Duration) -> Crossing {
  var crossing = Crossing(level_called(@level))
  @play_on(edit crossing, time)
  crossing
}

// The moves on the page, up to `now`. `crossing` is the same by the rules alone, and says what the
// page should be showing. It knows nothing of a step that a test takes through `tab`.
pub data Day { tab: BrowserTab, moves: Moves, crossing: Crossing, now: Duration = 0s }

pub fn Day.new(moves: Moves, device: Device = slim_window) -> Day {
  Day { tab: open_game(moves.level, device), moves, crossing: moves.crossing_at(0s) }
}

// The page keeps step with the rules so long as `time` and the moves fall on the device's frames.
pub fn Day.play_until(edit self, time: Duration) {
  holds = @moves.all_holds()
  moments = @moves.lefts + @moves.rights + holds.flat_map(((from, to)) => [from, to])
  while @now < time {
    if @moves.lefts.has(@now) { @tab.press("left") }
    if @moves.rights.has(@now) { @tab.press("right") }
    if holds.any(((from, _)) => from == @now) { @tab.key_down("space") }
    next = moments.filter(moment => @now < moment < time).min() else time
    wait(next - @now)
    @now = next
    if holds.any(((_, to)) => to == @now) { @tab.key_up("space") }
  }

  @moves.play_on(edit @crossing, time)
}

// What the cards forecast at `time`.
pub fn Day.cards_at(edit self, time: Duration) -> List<Text> {
  @play_until(time)
  @tab.texts(css(".forecast"))
}

// A made-up level, for tests of one rule, which move the crossing by hand. The ice is thin, but for
// a ridge from 50 to 70 meters.
pub const sample = Level {
  title: "Sample",
  chart: "2222299922222222",
  belugas: [:pip],
  daylight: 100 * second,
  par: 1,
}

// The dawn of a level on other ice.
pub fn with_ice(level: Level, chart: Str, wind: Int = 0) -> Crossing {
  Crossing(Level { ..level, chart, weather: Weather { ..level.weather, wind } })
}

pub fn pass(edit crossing: Crossing, seconds: Int, is_held: Bool = false) {
  for _ in 0..seconds * second { crossing.advance(is_held) }
}

// The crossing as it would end if the player chose "End the day" now.
pub fn ended(take crossing: Crossing) -> Crossing {
  crossing.end_day()
  while not crossing.is_over() { crossing.advance(false) }
  crossing
}

pub fn advised(crossing: Crossing) -> Text? { advice_for(crossing, Forecast(crossing))?.text }
