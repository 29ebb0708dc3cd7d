// Turning round under the ice, on whole days.
import ../days { Moves, ended, recall, ticks_in, windy_recall }
import ./crossing { Crossing }
import ./forecast { Forecast }
import ./log { entry_for }

// The bay and the sea are holes 0 and 1.
const second_hole = 3
const third_hole = 4

fn luma_at(moves: Moves, time: Duration) -> Follower { moves.crossing_at(time).party.followers[0] }

fn figures(crossing: Crossing) -> List<(Int, Int)> {
  crossing.party.followers.map(entry_for).map(entry => (entry.swims, entry.meters))
}

test "a blow that moves Luma's flag on turns her round, and she gets through" {
  expect luma_at(recall, 46.20s).place == :waiting(third_hole)
  expect luma_at(recall, 46.22s).hole() == second_hole
  expect luma_at(recall, 47.72s).hole() == second_hole
  expect luma_at(recall, 47.74s).hole() == third_hole
  expect luma_at(recall, 49.20s).status() == :traveling
  expect luma_at(recall, 49.22s).place == :waiting(third_hole)
  expect Forecast(recall.crossing_at(47.74s)).fate_of(0) == :through(ticks_in(64.76s))

  crossing = recall.crossing_at(65s)
  expect crossing.party.followers.map(follower => follower.fate())
    == [:through(ticks_in(64.76s)), :through(ticks_in(63.88s))]
  expect crossing.stars() == 3 and figures(crossing) == [(9, 301), (7, 207)]
}

test "if the day is ended just after Luma turns, she gets back to her hole and is out of light" {
  crossing = ended(recall.crossing_at(48s))
  luma = crossing.party.followers[0]
  entry = entry_for(luma)
  expect luma.place == :waiting(third_hole) and figures(crossing)[0] == (6, 191)
  expect (entry.outcome, entry.reason) == ("Waiting at a hole", "The light ran out")
}

test "Luma swims on past a blow that she doesn't hear, and one on her last swim home" {
  (moves, struck_at) = each(
    (Moves { holds: [5s, 10s, 15s, 20s, 46s], lefts: [28s], rights: [37s] }, 47.74s),
    (Moves { holds: [5s, 10s, 15s, 20s, 55s], lefts: [33s] }, 56.74s),
  )
  crossing = moves.crossing_at(59.82s)
  strike = crossing.strikes[4]
  expect strike.has_broken() and strike.time == ticks_in(struck_at)
  luma = crossing.party.followers[0]
  expect luma.place == :returned and luma.route.last()?.arrives_at == ticks_in(59.82s)
  expect luma.route.all(swim => swim.turn is none)
}

test "four turn round together in the wind, and each meets the hole where it has drifted to" {
  party = windy_recall.crossing_at(39.24s).party
  for seat, arrival in [39.10s, 39.14s, 39.16s, 39.24s] {
    swim = party.followers[seat].route.last() else panic("no swims")
    expect (swim.from, swim.to) == (second_hole, second_hole)
    expect (swim.left_at, swim.turn?.time) == (ticks_in(36.56s), ticks_in(37.74s))
    expect swim.arrives_at == ticks_in(arrival)
    expect swim.to_x == party.holes[second_hole].x_at(swim.arrives_at)
  }

  expect windy_recall.crossing_at(37.72s).party.followers[4].place == :returned
  expect party.followers[4].place == :returned
}
