// Ice that's brighter than the ring gives way. The first test shows that of the shades, and the
// others that the page paints the ring in its shade, and no ice brighter than its own.
import test_tabs { TestColor, css }
import ../helpers { Twins }
import ../rules/ice { breaks }
import ../rules/outlook { limits }
import ../rules/units { in_seconds }
import ../rules/whale { Facing }

fn level_of(channel: F64) -> Int { channel.round().to_int_clamped() }

fn shade_of(light: F64) -> TestColor {
  color = ice_shade(light)
  TestColor { r: level_of(color.red), g: level_of(color.green), b: level_of(color.blue), a: 255 }
}

fn brightness(color: TestColor) -> Int { color.r + color.g + color.b }

test "a shade that's brighter than the ring's breaks, and of bare ice, a darker one holds" {
  for blow in 0..=150 {
    ring = brightness(shade_of(light_through(blow)))
    for thickness in 0..=180 {
      for snow in 0..=55 by 11 {
        ice = brightness(shade_of(Slab { origin: 0, drift: 0, thickness, snow }.light()))
        if ice > ring { expect breaks(blow, thickness) }
        if ice < ring and snow == 0 { expect not breaks(blow, thickness) }
        if thickness + snow + 3 <= blow { expect ice > ring }
      }
    }
  }
}

// The screen's x for a place. The camera eases out to 2 meters ahead of a whale that swims seaward.
fn column_of(crossing: Crossing, x: Int) -> F64 {
  lead = 2.0 * (1.0 - (-1.5 * in_seconds(crossing.now())).exp())
  640.0 + 10.0 * (in_meters(x - crossing.whale.x) - lead)
}

fn pixel(twins: Twins, x: Int, y: F64) -> TestColor {
  twins.tab.color_at(css("#sea"), column_of(twins.crossing, x).floor(), y)
}

fn expect_ring(twins: Twins, blow: Int) {
  aim = twins.crossing.whale.path_up().last()?.x else panic("the whale has surfaced")
  expect twins.crossing.whale.blow() == blow
  expect pixel(twins, aim, 280.0) == shade_of(light_through(blow))
}

test "the ring darkens with the dive, and keeps its shade through the rise" with test_tabs {
  var twins = Twins("The Ridges")
  for blow in [38, 68, 98, 128] {
    twins.pass(1s)
    expect_ring(twins, blow)
  }

  twins.pass(1s, is_held: true)
  expect_ring(twins, 128)
}

// Where the middle of the ring is on the screen, which is found by its shade.
fn ring_column(twins: Twins) -> F64 {
  shade = shade_of(light_through(twins.crossing.whale.blow()))
  columns = List
    .filled_by(170, i => 620 + i)
    .filter(x => twins.tab.color_at(css("#sea"), F64(x), 280.0) == shade)
  expect columns.size >= 20
  F64(columns.sum()) / F64(columns.size) + 0.5
}

// A small window makes the time pass quickly.
fn dive_for(title: Str, time: Duration) -> Twins {
  var twins = Twins(title)
  twins.tab.set_frame_rate(5)
  twins.tab.resize(400, 300)
  twins.pass(time - 200ms)
  twins.tab.resize(1280, 700)
  twins.pass(200ms)
  twins
}

test "the ring promises nothing of thin ice that will drift off during the rise" with test_tabs {
  set_time_limit(120s)

  // The whale would come up where there's now 132 cm, but by then the wind has brought 156.
  var twins = dive_for("Snowfall", 21.6s)
  above = twins.tab.color_at(css("#sea"), ring_column(twins), 226.0)
  twins.pass(2s, is_held: true)
  expect twins.crossing.strikes.map(strike => (strike.blow, strike.thickness)) == [(150, 156)]
  expect brightness(above) <= brightness(shade_of(light_through(150)))
}

test "the ring is over the piece of ice that's then struck, in any wind" with test_tabs {
  set_time_limit(120s)
  var twins = dive_for(each("Offshore Wind", "Snowfall", "The Deep Cold"), each(3s, 6s))
  var ahead = copy twins.crossing
  while ahead.strikes.is_empty() { ahead.advance(true) }
  strike = ahead.strikes[0]

  // It's read before the rise, and again on the way up.
  for _ in 0..2 {
    drifted = (strike.x - strike.origin) * twins.crossing.now() / strike.time
    expect ring_column(twins).is_near(column_of(twins.crossing, strike.origin + drifted), 1.0)
    twins.pass(600ms, is_held: true)
  }
}

fn is_under_flag(crossing: Crossing, x: Int) -> Bool {
  limits(crossing).first() is some(limit) and (limit.to - x).abs() < meter / 3
}

// Looks at the ice every half meter across the screen.
fn expect_honest_ice(twins: Twins) {
  crossing = twins.crossing
  var seen = 0
  for step in -118..=126 {
    x = crossing.whale.x + step * meter / 2
    if is_under_flag(crossing, x) { continue }

    // A pixel is a tenth of a meter wide, and a gradient can be off by one in each color.
    before = crossing.thickness_over(x - meter / 10) else continue
    after = crossing.thickness_over(x + meter / 10) else continue
    brightest = brightness(shade_of(light_through(min(before, after)))) + 3
    expect brightness(pixel(twins, x, 226.0)) <= brightest
    seen += 1
  }

  expect seen > 200
}

// The grain takes up to a tenth of the light.
fn expect_shade(twins: Twins, x: Int, cover: Int) {
  (painted, own) = (brightness(pixel(twins, x, 226.0)), brightness(shade_of(light_through(cover))))
  expect own * 9 / 10 <= painted <= own + 3
}

test "no ice looks thinner than it is, and each slab has its own shade" with test_tabs {
  set_time_limit(120s)
  var twins = Twins(each("Skylights", "The Ridges", "Offshore Wind", "Snowfall"))
  twins.tab.set_frame_rate(5)
  twins.pass(12s)
  expect_honest_ice(twins)
  for slab in twins.crossing.ice.slabs[12..60] {
    middle = slab.x_at(twins.crossing.now()) + meter
    if not is_under_flag(twins.crossing, middle) {
      expect_shade(twins, middle, slab.thickness + slab.snow)
    }
  }
}

// A small window makes the time pass quickly.
fn swim_back_and_return(edit twins: Twins, leg: Duration) {
  twins.tab.resize(400, 300)
  for facing in [Facing.bayward, :seaward] {
    twins.face(facing)
    twins.pass(leg)
  }
}

test "young ice looks no thinner than it is, even where two holes overlap" with test_tabs {
  set_time_limit(120s)
  var twins = Twins("The Deep Cold")
  twins.tab.set_frame_rate(5)
  twins.tab.resize(400, 300)
  twins.pass(15s)
  twins.pass(2s, is_held: true)
  swim_back_and_return(edit twins, 6s)
  twins.pass(2s, is_held: true)

  // The holes are 6.5 meters apart, and freeze at 48 and 60 seconds.
  for (leg, skins) in [(11s, (15, 0)), (7s, (30, 19))] {
    swim_back_and_return(edit twins, leg)
    twins.tab.resize(1280, 700)
    twins.pass(1s)
    [older, newer] = twins.crossing.party.holes[2..] else panic("two holes weren't made")
    now = twins.crossing.now()
    expect (older.skin_at(now), newer.skin_at(now)) == skins
    expect_honest_ice(twins)
    expect_shade(twins, older.x_at(now) - 2 * meter, skins.0)
  }
}
