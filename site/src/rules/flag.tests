import ../days { Moves, advised, sample, ticks_in, with_ice }
import ./crossing { Level }
import ./hole { bay }
import ./units { meter, meters_a_second, second }

const pair = Level { ..sample, belugas: [:luma, :pip] }

fn in_whole_meters(crossing: Crossing) -> List<(Beluga, Int, Int)> {
  flags_of(crossing).map(flag => (flag.beluga, flag.from / meter, flag.x / meter))
}

test "at dawn each flag is a follower's reach from the bay, less what the wind takes" {
  expect in_whole_meters(with_ice(pair, "22222222222")) == [(:pip, 0, 36), (:luma, 0, 54)]
  expect in_whole_meters(with_ice(pair, "22222222222", meters_a_second))
    == [(:pip, 0, 30), (:luma, 0, 48)]
}

test "a follower who can reach the sea has no flag" {
  expect in_whole_meters(with_ice(pair, "222222")) == [(:pip, 0, 36)]
}

test "Pip sets out for a new hole just when it's made within the flag" {
  var crossing = with_ice(pair, "2222222222222222", wind: each(-1, 0, 1) * meters_a_second)
  for _ in 0..each(150..350) { crossing.advance(false) }
  while crossing.strikes.is_empty() { crossing.advance(true) }
  bay_x = crossing.party.holes[0].x_at(crossing.now())
  reach = flags_of(Crossing(crossing.level))[0].x
  is_within = crossing.strikes[0].x - bay_x <= reach

  crossing.advance(false)
  expect (crossing.party.followers[1].status() == :traveling) == is_within
  expect (flags_of(crossing)[0].from > bay_x + meter) == is_within
}

// When the last blow broke through, and how many meters from where the bay's edge was at dawn.
fn last_blow(crossing: Crossing) -> (Int, Int)? {
  strike = try crossing.strikes.last()
  if not strike.has_broken() { return none }
  (strike.time, (strike.x + meter / 2) / meter)
}

// Where and when each follower's latest swim ended.
fn arrivals(crossing: Crossing) -> List<(Int, Int)> {
  crossing.party.followers
    .filter_map(follower => follower.route.last())
    .map(swim => (swim.to, swim.arrives_at))
}

test "a hole before Luma's flag brings her on, though it's 77 meters from the one she's bound for" {
  moves = Moves { holds: [3s, 7s, 11s, 15s, 34s], lefts: [27s] }
  before = moves.crossing_at(35.72s)
  expect advised(before) == "Luma is turning back. A new hole nearby would change that."
  expect in_whole_meters(before).any(((beluga, _, x)) => beluga == :luma and x == 146)

  struck = moves.crossing_at(35.74s)
  expect last_blow(struck) == (ticks_in(35.74s), 116)
  expect struck.party.holes[before.party.followers[0].hole()].x_at(struck.now()) / meter == 39
  expect not (advised(struck) else "").contains("turning back")

  // She left 0.82 seconds ago, so she's back at 36.56, and rests for a third of the 1.64.
  expect moves.crossing_at(37.10s).party.followers[0].status() == :waiting
  expect moves.crossing_at(37.12s).party.followers[0].place is :traveling(swim)
    and swim.to_x > swim.from_x

  joined = moves.crossing_at(39.82s)
  new_hole = joined.party.holes.size - 1
  expect joined.party.followers.all(follower => follower.place == :waiting(new_hole))
  expect arrivals(joined)[0] == (new_hole, ticks_in(39.82s))
}

test "a hole before Luma's flag but past Pip's brings only her on" {
  moves = Moves { holds: [3s, 7s, 11s, 35s], lefts: [27s] }
  crossing = moves.crossing_at(50.78s)
  expect last_blow(crossing) == (ticks_in(36.74s), 111)
  expect arrivals(crossing)
    == [(crossing.party.holes.size - 1, ticks_in(50.78s)), (bay, ticks_in(49.14s))]
}

test "a hole past both flags brings nobody on" {
  crossing = Moves { holds: [3s, 7s, 11s, 35s], lefts: [29s] }.crossing_at(55s)
  expect last_blow(crossing) == (ticks_in(36.74s), 139)
  expect arrivals(crossing) == [(bay, ticks_in(40.58s)), (bay, ticks_in(49.14s))]
}

test "a hole that's made just after Luma sets out on her last swim home saves only Pip" {
  crossing = Moves { holds: [3s, 7s, 11s, 37s], lefts: [27s] }.crossing_at(51.46s)
  expect last_blow(crossing) == (ticks_in(38.74s), 97)
  expect arrivals(crossing)
    == [(bay, ticks_in(40.58s)), (crossing.party.holes.size - 1, ticks_in(51.46s))]
}

// Pip's line from a hole at 100 meters, given others' meters, drifts a second and closing ticks.
fn line_among(others: [(Int, Int, Int)]) -> (Int, Int) {
  holes = others.map(((x, drift, closes_at)) => Hole {
    origin: x * meter,
    drift: drift * meters_a_second,
    closes_at,
  })

  (start, end) = Flag { beluga: :pip, from: 100 * meter, x: 136 * meter }.dashed_line(holes, 0)
  (start / meter, end / meter)
}

test "the line stops short of the nearest hole that's too far, frozen or not, and of no other" {
  expect line_among([(141, 0, 900), (98, 0, 900)]) == (105, 136)
  expect line_among([(140, 0, 900), (137, 0, 0), (139, 0, 900)]) == (105, 132)
  expect line_among([(120, 0, 0), (136, 0, 0)]) == (105, 136)

  // One inside the flag is drifting away too fast, and one beyond it is drifting nearer.
  expect line_among([(133, 1, 900)]) == (105, 128)
  expect line_among([(138, -1, 0)]) == (105, 136)
}
