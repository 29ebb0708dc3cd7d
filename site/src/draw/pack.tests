// Ice that's brighter than the ring gives way. The first test shows that of the shades, and the
// others that the page paints the ring in its shade, and no ice brighter than its own.
import test_tabs { TestColor, css }
import ../days { Day, Moves }
import ../helpers { Device, desktop, small_window }
import ../rules/flag { nearest_flag }
import ../rules/ice { breaks }
import ../rules/units { in_seconds }

fn level_of(channel: F64) -> Int { channel.round().to_int_clamped() }

fn shade_of(light: F64) -> TestColor {
  color = ice_shade(light)
  TestColor { r: level_of(color.red), g: level_of(color.green), b: level_of(color.blue), a: 255 }
}

fn brightness(color: TestColor) -> Int { color.r + color.g + color.b }

test "a shade that's brighter than the ring's breaks, and of bare ice, a darker one holds" {
  for blow in 0..=150 {
    ring = brightness(shade_of(light_through(blow)))
    for thickness in 0..=180 {
      for snow in 0..=55 by 11 {
        ice = brightness(shade_of(Slab { origin: 0, drift: 0, thickness, snow }.light()))
        if ice > ring { expect breaks(blow, thickness) }
        if ice < ring and snow == 0 { expect not breaks(blow, thickness) }
        if thickness + snow + 3 <= blow { expect ice > ring }
      }
    }
  }
}

// The screen's x for a place. The camera eases out to 2 meters ahead of a whale that swims seaward.
fn column_of(crossing: Crossing, x: Int) -> F64 {
  lead = 2.0 * (1.0 - (-1.5 * in_seconds(crossing.now())).exp())
  640.0 + 10.0 * (in_meters(x - crossing.whale.x) - lead)
}

fn pixel(day: Day, x: Int, y: F64) -> TestColor {
  day.tab.color_at(css("#sea"), column_of(day.crossing, x).floor(), y)
}

fn expect_ring(day: Day, blow: Int) {
  aim = day.crossing.whale.path_up().last()?.x else panic("the whale has surfaced")
  expect day.crossing.whale.blow() == blow
  expect pixel(day, aim, 280.0) == shade_of(light_through(blow))
}

test "the ring darkens with the dive, and keeps its shade through the rise" with test_tabs {
  var day = Day(Moves { level: "The Ridges", short_holds: [(4s, 5s)] }, desktop)
  for (time, blow) in [(1s, 38), (2s, 68), (3s, 98), (4s, 128), (5s, 128)] {
    day.play_until(time)
    expect_ring(day, blow)
  }
}

// Where the middle of the ring is on the screen, which is found by its shade.
fn ring_column(day: Day) -> F64 {
  shade = shade_of(light_through(day.crossing.whale.blow()))
  columns = List
    .filled_by(170, i => 620 + i)
    .filter(x => day.tab.color_at(css("#sea"), F64(x), 280.0) == shade)
  expect columns.size >= 20
  F64(columns.sum()) / F64(columns.size) + 0.5
}

// A small window makes the time pass quickly, so only the last frame is at the desktop's size.
fn desktop_at(moves: Moves, time: Duration) -> Day {
  var day = Day(moves, Device { ..small_window, frame_rate: 5 })
  day.play_until(time - 200ms)
  day.tab.resize(1280, 700)
  day.play_until(time)
  day
}

test "the ring promises nothing of thin ice that will drift off during the rise" with test_tabs {
  set_time_limit(120s)

  // The whale would come up where there's now 132 cm, but by then the wind has brought 156.
  var day = desktop_at(Moves { level: "Snowfall", holds: [21.6s] }, 21.6s)
  above = day.tab.color_at(css("#sea"), ring_column(day), 226.0)
  day.play_until(23.6s)
  expect day.crossing.strikes.map(strike => (strike.blow, strike.thickness)) == [(150, 156)]
  expect brightness(above) <= brightness(shade_of(light_through(150)))
}

test "the ring is over the piece of ice that's then struck, in any wind" with test_tabs {
  set_time_limit(120s)
  (level, start) = (each("Offshore Wind", "Snowfall", "The Deep Cold"), each(3s, 6s))
  short_holds = [start, start + 600ms].map(from => (from, from + 600ms))
  var day = desktop_at(Moves { level, short_holds }, start)
  var ahead = copy day.crossing
  while ahead.strikes.is_empty() { ahead.advance(true) }
  strike = ahead.strikes[0]

  // It's read before the rise, and again on the way up.
  for _ in 0..2 {
    drifted = (strike.x - strike.origin) * day.crossing.now() / strike.time
    expect ring_column(day).is_near(column_of(day.crossing, strike.origin + drifted), 1.0)
    day.play_until(day.now + 600ms)
  }
}

fn is_under_flag(crossing: Crossing, x: Int) -> Bool {
  nearest_flag(crossing) is some(flag) and (flag.x - x).abs() < meter / 3
}

// Looks at the ice every half meter across the screen.
fn expect_honest_ice(day: Day) {
  crossing = day.crossing
  var seen = 0
  for step in -118..=126 {
    x = crossing.whale.x + step * meter / 2
    if is_under_flag(crossing, x) { continue }

    // A pixel is a tenth of a meter wide, and a gradient can be off by one in each color.
    before = crossing.thickness_over(x - meter / 10) else continue
    after = crossing.thickness_over(x + meter / 10) else continue
    brightest = brightness(shade_of(light_through(min(before, after)))) + 3
    expect brightness(pixel(day, x, 226.0)) <= brightest
    seen += 1
  }

  expect seen > 200
}

// The grain takes up to a tenth of the light.
fn expect_shade(day: Day, x: Int, cover: Int) {
  (painted, own) = (brightness(pixel(day, x, 226.0)), brightness(shade_of(light_through(cover))))
  expect own * 9 / 10 <= painted <= own + 3
}

test "no ice looks thinner than it is, and each slab has its own shade" with test_tabs {
  set_time_limit(120s)
  level = each("Skylights", "The Ridges", "Offshore Wind", "Snowfall")
  var day = Day(Moves { level }, Device { ..desktop, frame_rate: 5 })
  day.play_until(12s)
  expect_honest_ice(day)
  for slab in day.crossing.ice.slabs[12..60] {
    middle = slab.x_at(day.crossing.now()) + meter
    if not is_under_flag(day.crossing, middle) {
      expect_shade(day, middle, slab.thickness + slab.snow)
    }
  }
}

test "young ice looks no thinner than it is, even where two holes overlap" with test_tabs {
  set_time_limit(120s)
  moves = Moves {
    level: "The Deep Cold",
    holds: [15s, 29s],
    lefts: [17s, 31s, 54s],
    rights: [23s, 42s, 61s],
  }

  var day = Day(moves, Device { ..small_window, frame_rate: 5 })

  // The holes are 6.5 meters apart, and freeze at 48 and 60 seconds.
  for (time, skins) in [(54s, (15, 0)), (69s, (30, 19))] {
    day.tab.resize(400, 300)
    day.play_until(time - 1s)
    day.tab.resize(1280, 700)
    day.play_until(time)
    [older, newer] = day.crossing.party.holes[2..] else panic("two holes weren't made")
    now = day.crossing.now()
    expect (older.skin_at(now), newer.skin_at(now)) == skins
    expect_honest_ice(day)
    expect_shade(day, older.x_at(now) - 2 * meter, skins.0)
  }
}
