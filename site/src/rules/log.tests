import ./beluga { Swim }
import ./units { meter }

test "a swim back counts toward the distance, and the longest swim sets the least breath" {
  out = Swim { from: bay, to: 2, from_x: 0, to_x: 30 * meter, left_at: 0, arrives_at: 250 }
  back = Swim { from: 2, to: bay, from_x: 33 * meter, to_x: 0, left_at: 900, arrives_at: 1175 }
  pip = Follower { ..Follower(:pip), place: :returned, route: [out, back] }
  expect entry_for(pip) == Entry {
    beluga: :pip,
    outcome: "Returned to the bay",
    swims: 2,
    meters: 63,
    least_breath: 2.0,
  }
}

test "a follower who never set out has a full breath" {
  expect entry_for(Follower(:bruno)) == Entry {
    beluga: :bruno,
    outcome: "Waiting in the bay",
    swims: 0,
    meters: 0,
    least_breath: 9.5,
  }
}
