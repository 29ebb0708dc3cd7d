import random
import ./beluga { Swim, Turn }
import ./setback { Obstacle, Setback }

fn party_of(belugas: [Beluga], sea_meters: Int) -> Party {
  Party(belugas, Hole { origin: 0, drift: 0 }, Hole { origin: sea_meters * meter, drift: 0 })
}

fn Party.pass(edit self, seconds: Int, is_light: Bool = true) {
  for _ in 0..seconds * second { @advance(is_light) }
}

fn Party.open_at(edit self, meters: Int, seconds: Int) {
  @open_hole(meters * meter, 0, seconds * second)
}

fn Party.statuses(self) -> List<Status> { @followers.map(follower => follower.status()) }

test "followers wait in the bay until there's a hole that each can reach" {
  var party = party_of([:luma, :pip], 100)
  party.pass(60)
  expect party.statuses() == [:waiting, :waiting]
  party.open_at(50, 60)
  party.pass(1)
  expect party.statuses() == [:traveling, :waiting]
  party.pass(20)
  expect party.statuses() == [:through, :waiting]
}

test "a follower rests for a third as long as it swam" {
  var party = party_of([:pip], 72)
  party.open_at(36, 60)
  party.pass(20)
  expect party.followers[0].route.map(swim => (swim.left_at, swim.arrives_at))
    == [(1, 301), (401, 701)]
}

test "a hole that's open for the quick can freeze before the slow get there" {
  var party = party_of([:dart, :pip], 70)
  party.open_at(35, 4)
  party.pass(1)
  expect party.statuses() == [:traveling, :waiting]
}

test "a follower who runs out of patience goes home, and stays there" {
  var party = party_of([:pip], 200)
  party.open_at(30, 60)
  party.open_at(60, 60)
  party.pass(28)
  expect party.followers[0].place == :waiting(3)
  party.pass(14)
  expect party.followers[0].route.map(swim => swim.to) == [2, 3, 2, bay]
  party.open_at(20, 60)
  party.pass(5)
  expect party.statuses() == [:returned]
}

test "a follower who has turned back comes on again when the ice breaks nearby" {
  // Pip leaves at 28.38 seconds, so by 32 it has gone too far to turn round.
  is_in_time = each(true, false)
  var party = party_of([:pip], 120)
  party.open_at(30, 60)
  party.open_at(60, 60)
  party.pass(if is_in_time { 30 } else { 32 })
  expect party.followers[0].hole() == 2
  party.open_at(90, 60)
  party.pass(30)
  expect party.followers[0].route.map(swim => swim.to)
    == if is_in_time { [2, 3, 3, 4, sea] } else { [2, 3, 2, 3, 4, sea] }
}

test "a follower turns back after exactly 15 seconds with no way on" {
  var party = party_of([:pip], 200)
  party.open_at(30, 60)
  party.pass(30)

  // Pip arrives at tick 251, and has rested by 335.
  expect party.followers[0].route.map(swim => (swim.to, swim.left_at))
    == [(2, 1), (bay, 335 + 15 * second)]
}

test "a hole that's made 70 meters away buys 15 more seconds, and one a hair farther doesn't" {
  (side, is_heard) = (each(-1, 1), each(true, false))
  var party = party_of([:pip], 200)
  party.open_at(30, 60)
  party.pass(20)
  party.open_hole(30 * meter + side * (70 * meter + if is_heard { 0 } else { 1 }), 0, second)
  party.pass(25)
  expect party.followers[0].route[1].left_at == 15 * second + if is_heard { 1001 } else { 335 }
}

test "a flag that moves by drift alone brings nobody on, even if a blow falls afterward" {
  var party = party_of([:pip], 300)
  for meters in [30, 60, 90] { party.open_at(meters, 90) }

  // This hole drifts into reach of the last at 46 seconds, when Pip has turned back.
  party.open_hole(152 * meter, -meter / second / 2, 90 * second)
  party.pass(45)
  expect party.followers[0].is_heading_home()
  expect party.followers[0].chain_end(party.holes, party.now) == 4
  party.pass(2)
  expect party.followers[0].chain_end(party.holes, party.now) == 5
  party.open_at(250, 60)
  party.pass(10)
  expect party.statuses() == [:returned]
}

test "a follower on its last swim home isn't brought on again" {
  var party = party_of([:pip], 90)
  party.open_at(30, 60)
  party.pass(22)
  expect party.followers[0].has_given_up()
  party.open_at(60, 60)
  party.pass(30)
  expect party.statuses() == [:returned]
}

test "a follower who turned back, took heart and was then cut off isn't heading home" {
  (seconds, last_stop) = each((36, 4), (39, 3))
  var party = party_of([:pip], 200)
  party.open_at(30, 50)
  party.open_at(60, 60)
  party.open_at(90, 20)
  party.pass(seconds)
  expect party.followers[0].is_heading_home()
  party.open_at(120, 1)
  party.pass(60)
  expect party.followers[0].route.map(swim => swim.to) == [2, 3, 4, last_stop]
  expect not party.followers[0].is_heading_home()
}

test "a follower with no way home stays, and keeps its hole open" {
  var party = party_of([:pip], 200)
  party.open_at(30, 10)
  party.open_at(60, 20)
  party.open_at(90, 60)
  party.open_at(120, 30)
  party.pass(120)
  expect party.followers[0].route.map(swim => swim.to) == [2, 3, 4, 5]
  expect party.holes.map(hole => hole.is_open_at(party.now))
    == [true, true, false, false, false, true]
}

test "a hole freezes eight seconds after the last follower leaves it" {
  var party = party_of([:dart, :pip], 200)
  party.open_at(30, 6)
  party.pass(10)
  party.open_at(60, 60)
  party.advance(true)
  expect party.statuses() == [:traveling, :traveling]
  for _ in 1..8 * second { party.advance(true) }
  expect party.holes[2].is_open_at(party.now)
  party.advance(true)
  expect not party.holes[2].is_open_at(party.now)
}

test "a follower turns back only if the holes will last through its rests too" {
  is_in_time = each(true, false)
  var party = party_of([:pip], 200)
  party.open_at(30, 6)
  party.open_at(60, 60)
  party.open_at(90, 60)
  party.pass(20)

  // Pip is resting at 90 meters, and its patience ends at tick 1753. Two swims with a rest between
  // them would then bring it back to 30 meters.
  arrival = 1753 + 250 + 84 + 250
  party.open_hole(30 * meter, 0, arrival - party.now + if is_in_time { 1 } else { 0 })
  party.pass(60)
  expect party.followers[0].route.map(swim => swim.to)
    == if is_in_time { [2, 3, 4, 3, 2, bay] } else { [2, 3, 4] }
}

test "after dark a swim is finished, but no other is begun" {
  var party = party_of([:pip], 60)
  party.open_at(30, 60)
  party.pass(1)
  party.pass(30, is_light: false)
  expect party.followers[0].place == :waiting(2)
}

test "a second blow on a hole keeps it open, and never shortens its life" {
  var party = party_of([], 100)
  party.open_at(30, 20)
  party.open_at(34, 40)
  party.open_at(26, 10)
  expect party.holes[2..] == [Hole { origin: 30 * meter, drift: 0, closes_at: 40 * second }]
}

data Opening {
  meters: Int where 5 <= it <= 145,
  drift: Drift,
  life: Int where 1 <= it <= 40,
  pause: Int where 0 <= it <= 9,
}

test "each route is an unbroken chain from the bay, whatever holes are made" (
  openings: List<Opening>,
) {
  var party = party_of([:dart, :bruno, :pip], 150)
  for opening in openings[..min(openings.size, 12)] {
    party.open_hole(opening.meters * meter, opening.drift, opening.life * second)
    party.pass(opening.pause)
  }

  for follower in party.followers {
    var at = bay
    for swim in follower.route {
      expect swim.from == at and swim.left_at >= party.holes[swim.to].opened_at
      at = swim.to
    }

    expect (follower.status() == :through) == (at == sea)
  }
}

// The farthest hole toward the bay and the ticks to it, found by trying each length of swim.
fn plain_swim_back(beluga: Beluga, holes: [Hole], from: Int, now: Int) -> (Int, Int)? {
  start = holes[from].x_at(now)
  for to in List.filled_by(holes.size, i => i).sorted_by(i => holes[i].x_at(now)) {
    if holes[to].x_at(now) >= start { break }
    for ticks in 1..=beluga.lungs - 75 {
      is_met = (holes[to].x_at(now + ticks) - start).abs() <= beluga.pace * meter * ticks / second
      if is_met and now + ticks < holes[to].closes_at { return (to, ticks) }
    }
  }

  none
}

// Each hole on the way home and when it's reached, or nothing if the holes give out.
fn plain_way_home(beluga: Beluga, holes: [Hole], from: Int, left_at: Int) -> List<(Int, Int)> {
  var way = List<(Int, Int)>(), at = from, now = left_at
  while at != bay {
    (to, ticks) = plain_swim_back(beluga, holes, at, now) else return []
    way.push((to, now + ticks))
    (at, now) = (to, now + ticks + (ticks + 2) / 3)
  }

  way
}

test "a follower out of patience goes all the way home, or doesn't start, as a plain search says" {
  var rng = random.new(1), home = 0
  for _ in 0..300 {
    beluga = Beluga.all[rng.below(Beluga.all.size)]
    var holes = party_of([], 1000).holes, meters = 0
    wind = rng.between(-50, 70) * meter / second / 100
    for _ in 0..rng.between(1, 8) {
      meters += rng.between(6, 40)
      drift = wind + rng.between(-100, 100)
      holes.push(Hole { origin: meters * meter, drift, closes_at: rng.between(1, 30 * second) })
    }

    start = holes.size - 1
    var party = Party {
      holes,
      followers: [Follower { ..Follower(beluga), place: :waiting(start), patience: 0 }],
    }

    party.pass(90)

    // The ice moves, so a way home that isn't there at first can appear later.
    route = party.followers[0].route
    left_at = route.first()?.left_at else party.now
    expect route.map(swim => (swim.to, swim.arrives_at))
      == plain_way_home(beluga, holes, start, left_at)
    for earlier in 1..left_at by 100 {
      expect plain_way_home(beluga, holes, start, earlier).is_empty()
    }

    if not route.is_empty() { home += 1 }
  }

  // Both answers came up often.
  expect 75 <= home <= 225
}

// Whether a follower has started back, and if the whale does no more, swims on to the bay with
// nothing but rests.
fn goes_straight_home(party: Party, later: Party, seat: Int) -> Bool {
  (follower, route) = (party.followers[seat], later.followers[seat].route)
  if follower.has_finished() or later.followers[seat].place != :returned { return false }
  latest = follower.route.size - if follower.place is :traveling(_) { 0 } else { 1 }
  if latest < 0 or route[latest..].any(swim => swim.to_x > swim.from_x) { return false }
  for i in latest + 1..route.size {
    if route[i].left_at - route[i - 1].arrives_at > route[i - 1].ticks().ceil_div(3) {
      return false
    }
  }

  true
}

test "a follower is heading home just when it would go straight there, whatever it has heard" {
  set_time_limit(120s)
  var rng = random.new(1), heading_home = 0
  for _ in 0..300 {
    var party = party_of([:dart, :pip], 400)
    for step in 1..=rng.between(1, 5) { party.open_at(30 * step, rng.between(25, 70)) }
    for _ in 0..30 {
      party.pass(3)

      // These holes freeze too soon to be of use, but they're heard.
      if rng.chance(0.15) { party.open_at(15 + 30 * rng.below(6), 1) }
      var later = copy party
      later.pass(30)
      for seat, follower in party.followers {
        expect follower.is_heading_home() == goes_straight_home(party, later, seat)
        if follower.is_heading_home() { heading_home += 1 }
      }
    }
  }

  expect heading_home >= 500
}

// How far toward the sea any chain of safe swims leads, found by trying each hole and each length
// of swim. It's none if one leads to the sea.
fn plain_farthest(beluga: Beluga, holes: [Hole], from: Int, now: Int) -> Int? {
  var reached: List<Int> = [holes[from].x_at(now)]
  for to in List.filled_by(holes.size, i => i).sorted_by(i => holes[i].x_at(now)) {
    is_met = holes[to].x_at(now) > reached[0] and reached.any(start => {
      for ticks in 1..=min(beluga.lungs - 75, holes[to].closes_at - now - 1) {
        gap = holes[to].x_at(now + ticks) - start
        if gap.abs() <= beluga.pace * meter * ticks / second { return true }
      }

      false
    })

    if is_met and to == sea { return none }
    if is_met { reached.push(holes[to].x_at(now)) }
  }

  reached.max()
}

fn plain_flag_moves_on(follower: Follower, before: Party, after: Party) -> Bool {
  if follower.has_finished() or follower.hole() == sea { return false }
  if follower.place is :traveling(swim) and swim.to == bay { return false }
  was = plain_farthest(follower.beluga, before.holes, follower.hole(), before.now) else return false
  (plain_farthest(follower.beluga, after.holes, follower.hole(), after.now) else return true) > was
}

// A follower just after it has heard a blow. Any way back is found by trying each length of swim.
fn plain_hearing(follower: Follower, holes: [Hole], now: Int) -> Follower {
  heartened = Follower { ..follower, patience: 15 * second }
  :traveling(swim) = follower.place else return heartened
  if swim.to == bay or swim.to == swim.from or swim.to_x > swim.from_x { return heartened }
  x = swim.from_x - (swim.from_x - swim.to_x) * (now - swim.left_at) / swim.ticks()
  for arrives_at in now + 1..=swim.left_at + follower.beluga.lungs - 75 {
    to_x = holes[swim.from].x_at(arrives_at)
    is_met = (to_x - x).abs() <= follower.beluga.pace * meter * (arrives_at - now) / second
    if is_met and arrives_at < holes[swim.from].closes_at {
      turn = Turn { x, time: now, to: swim.to, to_x: swim.to_x, arrives_at: swim.arrives_at }
      turned = Swim { ..swim, to: swim.from, to_x, arrives_at, turn }
      return Follower { ..heartened, place: :traveling(turned), setback: none }
    }
  }

  heartened
}

test "a blow is heard by just those it's near or whose flag it moves, by a plain search" {
  set_time_limit(120s)
  var rng = random.new(1), from_afar = Set<(Status, Text)>(), turned = 0, swam_on = 0
  for _ in 0..150 {
    (steps, wind) = (rng.between(3, 6), rng.between(-20, 20) * meter / second / 100)
    var party = party_of(Beluga.all, 30 * steps + rng.between(60, 130))

    // The hole after the last step freezes before anyone can use it.
    for step in 1..=steps + 1 {
      life = if step > steps { 1 } else { rng.between(40, 90) }
      party.open_hole(30 * step * meter, wind + rng.between(-100, 100), life * second)
    }

    for _ in 0..20 {
      party.pass(rng.between(1, 5))
      var struck = copy party
      x = (30 * steps + rng.between(-40, 60)) * meter
      struck.open_hole(x, wind + rng.between(-100, 100), rng.between(1, 20) * second)
      for seat, follower in party.followers {
        is_near = (party.holes[follower.hole()].x_at(party.now) - x).abs() <= 70 * meter
        is_heard = is_near or plain_flag_moves_on(follower, party, struck)
        expected = if is_heard {
          plain_hearing(follower, struck.holes, party.now)
        } else {
          follower
        }

        expect struck.followers[seat] == expected
        if is_heard and follower.status() == :traveling and follower.is_heading_home() {
          if expected.place != follower.place { turned += 1 }
          if expected.hole() == follower.hole() and follower.hole() != bay { swam_on += 1 }
        }

        if not is_near and follower.patience < expected.patience {
          end = plain_farthest(follower.beluga, struck.holes, follower.hole(), party.now)
          kind = if party.hole_over(x) is none { "new" } else { "old" }
          from_afar.add((follower.status(), if end is none { "sea" } else { kind }))
        }
      }
    }
  }

  // From afar, swimmers and resters each heard a new hole, an old one and a way to the sea.
  expect from_afar.size == 6
  expect turned >= 100 and swam_on >= 100
}

fn Party.obstacle(self) -> Obstacle? { @followers[0].setback?.obstacle }

test "a frozen hole is to blame if it's within a breath, and a hair farther is a gap" {
  is_within = each(true, false)
  var party = party_of([:pip], 100)
  party.open_hole(36 * meter + if is_within { 0 } else { 1 }, 0, second)
  party.pass(2)
  expect party.obstacle() == if is_within { Obstacle.frozen(2) } else { :gap(64 * meter) }
}

test "of several holes ahead that freeze too soon, the last to freeze is to blame" {
  (lives, blamed) = each(([1, 3, 2], 3), ([1, 2, 4], 4), ([1, 2, 2], 3))
  var party = party_of([:pip], 100)
  for i, life in lives { party.open_at(12 * (i + 1), life) }

  // It's the same while they're still open, and once they've frozen.
  party.advance(true)
  expect party.obstacle() == :frozen(blamed)
  party.pass(10)
  expect party.obstacle() == :frozen(blamed)
}

test "a gap runs to the nearest open hole ahead, allowing for its drift" {
  var party = party_of([:pip], 200)
  party.open_at(90, 60)
  party.open_at(40, 1)
  party.open_hole(50 * meter, meter / second, 60 * second)
  party.pass(30)

  // After 15 seconds that hole is at 65 meters, and it takes 6 of Pip's 36 by drifting on.
  expect party.followers[0].setback == Setback { obstacle: :gap(35 * meter), time: 15 * second }
}

test "a setback stands through the way home and a late blow, and goes once it sets out seaward" {
  var party = party_of([:pip], 200)
  party.open_at(30, 60)
  party.open_at(60, 60)
  party.pass(32)
  setback = party.followers[0].setback
  expect party.followers[0].is_heading_home() and party.obstacle() == :gap(104 * meter)
  party.open_at(90, 60)
  party.pass(1)
  expect party.followers[0].setback == setback
  party.pass(6)
  expect party.followers[0].hole() == 3 and party.obstacle() is none
}

// It has been swimming back for this many ticks, from the hole at 60 meters to that at 30.
fn on_its_way_back(beluga: Beluga, ticks: Int) -> Party {
  var party = party_of([beluga], 200)
  party.open_at(30, 60)
  party.pass(6)
  party.open_at(60, 10)
  while not party.followers[0].is_heading_home() { party.advance(true) }
  for _ in 0..ticks { party.advance(true) }
  party
}

fn Party.has_turned(self) -> Bool {
  @followers[0].place is :traveling(swim) and swim.turn is not none
}

test "Pip turns round up to half of its six seconds out, and a tick later swims on" {
  ticks = each(0, 1, 150, 151, 249)
  var party = on_its_way_back(:pip, ticks)
  party.open_at(90, 60)
  expect party.has_turned() == (ticks <= 150)
  expect party.followers[0].hole() == if ticks <= 150 { 3 } else { 2 }
  expect (party.obstacle() is none) == (ticks <= 150)
  party.pass(6)
  swim = party.followers[0].route[2]
  expect (swim.ticks(), swim.length())
    == if ticks <= 150 {
      (max(2 * ticks, 1), 12 * meter * ticks / second)
    } else {
      (250, 30 * meter)
    }
}

test "Bruno has the breath to get back just as his hole freezes, and doesn't try" {
  ticks = each(199, 200)
  var party = party_of([:bruno], 300)
  party.open_at(48, 60)
  party.pass(7)
  party.open_at(96, 10)
  while not party.followers[0].is_heading_home() { party.advance(true) }
  for _ in 0..ticks { party.advance(true) }

  // A blow that renews the hole gives him the time.
  is_renewed = each(false, true)
  party.open_at(if is_renewed { 96 } else { 110 }, 60)
  expect party.has_turned() == (ticks == 199 or is_renewed)
}

test "one that has turned round keeps its course through another blow, and can turn again later" {
  var party = on_its_way_back(:pip, 100)
  party.open_at(10, 1)
  turned = party.followers[0].place
  party.pass(1)
  party.open_at(10, 1)
  expect party.followers[0].place == turned and not party.followers[0].is_heading_home()

  // It's back after a second, rests for a second and a third, and waits 15 more.
  party.pass(18)
  party.open_at(10, 1)
  party.pass(2)
  expect party.followers[0].route.map(swim => swim.to) == [2, 3, 3, 3]
}
