import ../days { pass, sample, with_ice }
import ./units { meters_a_second, second }

// Its ice is 60 cm thick for its first 30 meters, and 160 cm for its last 20.
const cold = Level {
  ..sample,
  chart: "3333888",
  weather: Weather { hole_life: 10 * second },
  belugas: [:bruno, :pip],
}

test "ice breaks under a blow as great as its thickness, and under no less" {
  var crossing = Crossing(cold)
  crossing.strike(20 * meter, 59)
  expect crossing.party.holes.size == 2
  crossing.strike(20 * meter, 60)
  expect crossing.party.holes[2..].map(hole => hole.closes_at) == [10 * second]
  expect crossing.strikes.map(strike => strike.has_broken()) == [false, true]
}

test "a hole freezes over, and its young ice breaks more easily than the old" {
  var crossing = Crossing(cold)
  crossing.strike(50 * meter, 160)
  expect crossing.thickness_over(50 * meter) == 0
  pass(edit crossing, 15)
  expect crossing.thickness_over(50 * meter) == 15
  crossing.strike(51 * meter, 15)
  expect crossing.party.holes.size == 3 and crossing.thickness_over(50 * meter) == 0
}

test "snow adds no strength" {
  var crossing = with_ice(cold, "cccccccc")
  crossing.strike(20 * meter, 59)
  crossing.strike(20 * meter, 60)
  expect crossing.strikes.map(strike => (strike.thickness, strike.has_broken()))
    == [(60, false), (60, true)]
}

test "young ice grows no thicker than the ice that was there before" {
  // Nobody can reach this hole to keep it open.
  var crossing = with_ice(cold, "333333333333333")
  crossing.strike(80 * meter, 60)
  pass(edit crossing, 59)
  expect crossing.thickness_over(80 * meter) == 59
  pass(edit crossing, 30)
  expect crossing.thickness_over(80 * meter) == 60
}

test "where two holes overlap, a blow meets the younger ice and reopens that hole" {
  var crossing = with_ice(cold, "888888888888888")
  crossing.strike(80 * meter, 160)
  pass(edit crossing, 40)
  crossing.strike(86 * meter, 160)
  expect crossing.thickness_over(83 * meter) == 0
  pass(edit crossing, 15)
  expect [80, 83].map(meters => crossing.thickness_over(meters * meter)) == [55, 15]
  crossing.strike(83 * meter, 15)
  expect crossing.party.holes[2..].map(hole => hole.is_open_at(crossing.now())) == [false, true]
}

test "a hole drifts with its ice" {
  var crossing = with_ice(cold, cold.chart, wind: meters_a_second)
  pass(edit crossing, 5)
  crossing.strike(55 * meter, 200)
  pass(edit crossing, 6)
  expect crossing.thickness_over(61 * meter) == 0 and crossing.thickness_over(55 * meter) == 160
  expect crossing.strikes[0].origin == 50 * meter
}

test "under shear each hole drifts with its own slab, so the gap between two changes" {
  var crossing = Crossing(Level { ..cold, chart: "3333333", weather: Weather { shear: 100 } })
  for meters in [10, 30, 50] { crossing.strike(meters * meter, 60) }
  pass(edit crossing, 20)
  expect crossing.party.holes[2..].map(hole => hole.x_at(crossing.now()))
    == [11 * meter, 29 * meter, 51 * meter]
}

test "coming up in open water, or at its very edge, isn't a blow" {
  var crossing = Crossing(cold)
  for meters in [-10, 3, 57, 70] { crossing.strike(meters * meter, 150) }
  expect crossing.strikes.is_empty() and crossing.party.holes.size == 2
}

test "one blow in the middle brings everyone through, for three stars" {
  var crossing = Crossing(cold)
  expect crossing.stars() == 0
  pass(edit crossing, 4)
  pass(edit crossing, 5, is_held: true)
  expect crossing.stars() == 1 and not crossing.is_over()
  pass(edit crossing, 12)
  expect crossing.stars() == 3 and crossing.is_over()
  crossing.strike(50 * meter, 5)
  expect crossing.stars() == 2
}

test "the day isn't over until those under the ice have come up" {
  var crossing = Crossing(cold)
  pass(edit crossing, 1)
  crossing.end_day()
  expect not crossing.is_over()
  pass(edit crossing, 7, is_held: true)
  expect crossing.is_over() and crossing.strikes.is_empty()
  expect crossing.party.followers.map(follower => follower.status()) == [:through, :waiting]
}

test "a follower sets out in the last tick of light, and not in the first of the dark" {
  ticks_left = each(1, 2)
  var crossing = with_ice(cold, "333333333333333")
  while crossing.now() < crossing.nightfall - ticks_left { crossing.advance(false) }
  crossing.strike(20 * meter, 60)
  crossing.advance(false)
  expect crossing.is_light() == (ticks_left == 2)
  expect crossing.party.count(:traveling) == if crossing.is_light() { 2 } else { 0 }
}

test "the whale doesn't stray far from the ice" {
  var crossing = Crossing(cold)
  for _ in 0..90 {
    pass(edit crossing, 1)
    expect -50 * meter < crossing.whale.x < 110 * meter
  }
}
