import random
import ../days { Moves, advised, late_start, open_way, pass, renewal, sample, stranding, with_ice }
import ./beluga { Beluga }
import ./crossing { Level }
import ./flag { flags_of }
import ./hole { bay }
import ./levels { levels }

fn advice_after(edit crossing: Crossing, seconds: Int, is_held: Bool = false) -> Text? {
  pass(edit crossing, seconds, is_held: is_held)
  advised(crossing)
}

test "the advice follows a first attempt, from its first hole to a follower who gives up" {
  var crossing = Crossing(sample)
  expect advice_after(edit crossing, 4) == "Hold to rise before the ring passes Pip's limit."
  expect advice_after(edit crossing, 2, is_held: true) == "Let go to dive again."
  expect advice_after(edit crossing, 2)
    == "Deeper starts hit harder. Ice that's brighter than the ring will break."
  expect advice_after(edit crossing, 2, is_held: true)
    == "The ice held. Dive deeper, or aim for brighter ice."
  expect advice_after(edit crossing, 3) == "Pip can't get this far. Turn back and close the gap."
  crossing.face(:bayward)
  expect advice_after(edit crossing, 1) == "Make a hole on Pip's dashed line."
  expect advice_after(edit crossing, 5) is none
  expect advice_after(edit crossing, 9) == "Pip has given up, and is swimming home."
  expect advice_after(edit crossing, 5) is none
  crossing.end_day()
  expect advice_after(edit crossing, 0)
    == "The day is over. Those under the ice are finishing their swims."
}

test "a way to the sea is announced" {
  var crossing = with_ice(sample, "2222")
  expect advice_after(edit crossing, 1) == "The way is open."
}

test "a follower is said to be turning back only while a new hole could still change that" {
  var crossing = with_ice(sample, "2222222222222222222222")
  for dive in [4, 3] {
    pass(edit crossing, dive)
    pass(edit crossing, 2, is_held: true)
  }

  expect advice_after(edit crossing, 24)
    == "Pip is turning back. A new hole nearby would change that."
  expect advice_after(edit crossing, 7) == "Pip has given up, and is swimming home."
  expect flags_of(crossing).is_empty()
}

test "a follower on its last swim home is still said to have given up after a blow nearby" {
  var crossing = with_ice(sample, "2222222222222222222222")
  pass(edit crossing, 4)
  pass(edit crossing, 2, is_held: true)
  pass(edit crossing, 11)
  crossing.face(:bayward)
  expect advice_after(edit crossing, 11) == "Pip has given up, and is swimming home."
  advice = advice_after(edit crossing, 2, is_held: true)
  expect crossing.strikes.map(strike => strike.has_broken()) == [true, true]
  expect advice == "Pip has given up, and is swimming home."
}

test "Pip, who can still be saved, is named ahead of Luma, who has given up" {
  moves = Moves { holds: [3s, 7s, 11s] }
  expect moves.crossing_at(39s).party.followers[0].has_given_up()
  expect advised(moves.crossing_at(39s))
    == "Pip is turning back. A new hole nearby would change that."
  expect advised(moves.crossing_at(47s)) == "Pip has given up, and is swimming home."
}

test "whoever leads the party, the advice names the first who can be saved, or else who can't" {
  set_time_limit(120s)
  var rng = random.new(1), rivals = Set<(Int, Int)>()
  for _ in 0..40 {
    var belugas = List.filled_by(Beluga.all.size, i => Beluga.all[i])
    rng.shuffle(edit belugas)
    var crossing = Crossing(Level { ..sample, chart: "2".repeat(40), belugas })
    for _ in 0..rng.between(1, 5) {
      pass(edit crossing, rng.between(2, 4))
      pass(edit crossing, 2, is_held: true)
    }

    for _ in 0..60 {
      advice = advice_after(edit crossing, 1) else ""
      leavers = crossing.party.followers.filter(follower => follower.is_heading_home())
      turning = leavers.filter(leaver => leaver.hole() != bay).map(leaver => leaver.beluga.title)
      lost = leavers.filter(leaver => leaver.hole() == bay).map(leaver => leaver.beluga.title)
      rivals.add((min(turning.size, 2), min(lost.size, 2)))
      match (turning.first(), lost.first()) {
        (some(name), _) => expect advice.starts_with("{name} is turning back.")
        (none, some(name)) => expect advice.starts_with("{name} has given up,")
        (none, none) => expect not advice.contains("turning") and not advice.contains("given up")
      }
    }
  }

  // There were none, one and several of each kind, in every mix.
  expect rivals.size == 9
}

const renew_for_pip = "A hole will freeze before Pip gets there. Go and renew it."

test "the way is open only once everyone who's out will get through" {
  expect advised(open_way.crossing_at(27s)) != "The way is open."
  expect advised(open_way.crossing_at(32s)) == "The way is open."
  expect advised(open_way.crossing_at(50.62s)) == "The way is open."
  expect advised(open_way.crossing_at(50.64s)) is none
}

test "an open way comes before ice that held" {
  var crossing = with_ice(sample, "9999")
  pass(edit crossing, 3)
  expect advice_after(edit crossing, 2, is_held: true) == "The way is open."
  expect crossing.strikes.map(strike => strike.has_broken()) == [false]
}

test "a hole at risk comes just after ice that held, and before a whale that has gone too far" {
  expect advised(renewal.crossing_at(44s)) == renew_for_pip

  // A short dive gives too light a blow.
  var crossing = renewal.crossing_at(43s)
  pass(edit crossing, 1)
  expect advice_after(edit crossing, 1, is_held: true)
    == "The ice held. Dive deeper, or aim for brighter ice."
  expect advice_after(edit crossing, 3) == renew_for_pip
}

test "with no flag left, the advice warns of a hole until it freezes" {
  expect flags_of(stranding.crossing_at(49s)).is_empty()
  expect advised(stranding.crossing_at(49s)) == renew_for_pip
  expect advised(stranding.crossing_at(55s)) != renew_for_pip
}

test "with no flag left and too little light, the advice names the first who's out" {
  expect advised(late_start.crossing_at(119s)) == "Luma won't get through as things stand."

  // Luma would be through with two seconds to spare.
  var crossing = Crossing(Level { ..levels[0], daylight: 38 * second })
  for dive in [4, 3, 3, 3, 3, 3] {
    pass(edit crossing, dive)
    pass(edit crossing, 2, is_held: true)
  }

  expect advice_after(edit crossing, 1) == "Pip won't get through as things stand."
  expect advice_after(edit crossing, 5) == "Pip won't get through as things stand."
}
