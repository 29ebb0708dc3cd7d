import ./crossing { Level }
import ./ice { Weather }
import ./units { meter, meters_a_second, second }

fn sample(chart: Str, wind: Int = 0) -> Crossing {
  Crossing(Level {
    title: "Sample",
    chart,
    weather: Weather { wind },
    belugas: [:luma, :pip],
    daylight: 100 * second,
    par: 1,
  })
}

fn in_whole_meters(crossing: Crossing) -> List<(Beluga, Int, Int)> {
  limits(crossing).map(limit => (limit.beluga, limit.from / meter, limit.to / meter))
}

test "at dawn each limit is a follower's reach from the bay, less what the wind takes" {
  expect in_whole_meters(sample("22222222222")) == [(:pip, 0, 36), (:luma, 0, 54)]
  expect in_whole_meters(sample("22222222222", meters_a_second)) == [(:pip, 0, 30), (:luma, 0, 48)]
}

test "a follower who can reach the sea has no limit" {
  expect in_whole_meters(sample("222222")) == [(:pip, 0, 36)]
}

test "Pip sets out for a new hole just when it's made within the limit" {
  var crossing = sample("2222222222222222", wind: each(-1, 0, 1) * meters_a_second)
  for _ in 0..each(150..350) { crossing.advance(false) }
  while crossing.strikes.is_empty() { crossing.advance(true) }
  bay_x = crossing.party.holes[0].x_at(crossing.now())
  reach = limits(sample(crossing.level.chart, crossing.level.weather.wind))[0].to
  is_within = crossing.strikes[0].x - bay_x <= reach

  crossing.advance(false)
  expect (crossing.party.followers[1].status() == :traveling) == is_within
  expect (limits(crossing)[0].from > bay_x + meter) == is_within
}
