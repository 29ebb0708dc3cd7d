fn hole_at(meters: Int, drift: Drift = 0, closes_at: Int = 1000 * second) -> Hole {
  Hole { origin: meters * meter, drift, closes_at }
}

fn pips_ticks(target: Hole) -> Int? { Beluga.pip.plan([hole_at(0), target], 0, 1, 0)?.ticks() }

expect Beluga.all.map(beluga => beluga.reach() / meter) == [48, 45, 54, 64, 42, 36]

test "Pip crosses 36 meters in six seconds, and won't try a hair more" {
  expect pips_ticks(hole_at(36)) == 6 * second
  expect pips_ticks(Hole { origin: 36 * meter + 1, drift: 0 }) is none
}

test "a hole that will have frozen by the time of arrival is refused" {
  expect pips_ticks(hole_at(30, closes_at: 5 * second)) is none
  expect pips_ticks(hole_at(30, closes_at: 5 * second + 1)) == 5 * second
}

test "drift is allowed for, in both directions" {
  expect pips_ticks(hole_at(30, drift: meters_a_second)) == 6 * second
  expect pips_ticks(hole_at(31, drift: meters_a_second)) is none
  expect pips_ticks(hole_at(42, drift: -meters_a_second)) == 6 * second
  expect pips_ticks(hole_at(-42, drift: meters_a_second)) == 6 * second
}

test "the farthest safe hole is chosen, whatever order the holes were made in" {
  holes = [
    hole_at(0),
    hole_at(50),
    hole_at(35, closes_at: 1),
    hole_at(30),
    hole_at(-9),
    hole_at(12),
  ]
  expect Beluga.pip.longest_swim(:onward, holes, 0, 0)?.to == 3
  expect Beluga.luma.longest_swim(:onward, holes, 0, 0)?.to == 1
  expect Beluga.pip.longest_swim(:back, holes, 5, 0)?.to == 4
  expect Beluga.pip.longest_swim(:onward, holes, 1, 0) is none
}
