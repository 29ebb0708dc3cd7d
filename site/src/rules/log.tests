import ../days { ended, late_start, open_way, stranding, three_holes, ticks_in }
import ./beluga { Swim }
import ./crossing { Crossing }
import ./setback { Setback }

test "a swim back counts toward the distance, and the longest swim sets the least breath" {
  out = Swim { from: bay, to: 2, from_x: 0, to_x: 30 * meter, left_at: 0, arrives_at: 250 }
  back = Swim { from: 2, to: bay, from_x: 33 * meter, to_x: 0, left_at: 900, arrives_at: 1175 }
  setback = Setback { obstacle: :gap(4 * meter + 1), time: 899 }
  pip = Follower { ..Follower(:pip), place: :returned, route: [out, back], setback }
  expect entry_for(pip) == Entry {
    beluga: :pip,
    outcome: "Returned to the bay",
    reason: "The next air was 5 m too far",
    swims: 2,
    meters: 63,
    least_breath: 2.0,
  }
}

test "a follower who never set out has a full breath" {
  expect entry_for(Follower(:bruno)) == Entry {
    beluga: :bruno,
    outcome: "Waiting in the bay",
    reason: "The light ran out",
    swims: 0,
    meters: 0,
    least_breath: 9.5,
  }
}

fn endings(crossing: Crossing) -> List<(Text, Text?)> {
  expect crossing.is_over()
  crossing.party.followers.map(entry_for).map(entry => (entry.outcome, entry.reason))
}

test "after three holes both return, and each is told how far off the sea was" {
  expect endings(three_holes.crossing_at(60s)) == [
    ("Returned to the bay", "The next air was 87 m too far"),
    ("Returned to the bay", "The next air was 105 m too far"),
  ]
}

test "those who get through have no reason" {
  expect open_way.crossing_at(51s).party.followers.map(follower => follower.fate())
    == [:through(ticks_in(35.90s)), :through(ticks_in(50.64s))]
  expect endings(open_way.crossing_at(51s))
    == [("Through to open water", none), ("Through to open water", none)]
}

test "the light runs out for Pip if the day is ended while he's on his way" {
  crossing = ended(open_way.crossing_at(37s))
  expect crossing.now() == ticks_in(38.52s)
  expect endings(crossing)[1] == ("Waiting at a hole", "The light ran out")
}

test "a gap sends Luma home, and a frozen hole leaves Pip waiting" {
  expect endings(stranding.crossing_at(120s)) == [
    ("Returned to the bay", "The next air was 7 m too far"),
    ("Waiting at a hole", "The next hole froze too soon"),
  ]
}

test "the light runs out for both after a late start" {
  expect endings(late_start.crossing_at(130s)).map(ending => ending.1)
    == ["The light ran out", "The light ran out"]
}
