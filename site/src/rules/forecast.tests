import random
import ../days { relay, renewal, stranding, ticks_in }
import ./crossing { Level }
import ./hole { Hole }
import ./levels { levels }
import ./pilot
import ./setback { Obstacle, Setback }
import ./units { meter }

// What's in a beluga's way, found by swimming for a whole breath and seeing what it has passed.
fn plain_obstacle(beluga: Beluga, holes: [Hole], from: Int, now: Int) -> Obstacle {
  (start, ticks) = (holes[from].x_at(now), beluga.lungs - 75)
  end = start + beluga.pace * meter * ticks / second
  ahead = List.filled_by(holes.size, i => i).filter(i => holes[i].x_at(now) > start)
  passed = ahead.filter(i => holes[i].x_at(now + ticks) <= end)
  if passed.sorted_by(i => -holes[i].closes_at).first() is some(last) { return :frozen(last) }
  open = ahead.filter(i => now < holes[i].closes_at).sorted_by(i => holes[i].x_at(now))
  :gap(holes[open[0]].x_at(now + ticks) - end)
}

// What an onlooker makes of a follower's day so far, having seen it before and after a tick.
fn witness(so_far: Fate, before: Follower, party: Party, seat: Int) -> Fate {
  (after, now) = (party.followers[seat], party.now)
  if after.place == :through and before.place != :through { return :through(now) }
  if after.place is :traveling(swim) and swim.to_x > swim.from_x { return :out_of_light }
  if before.place is :traveling(swim) and swim.to == swim.from { return :out_of_light }
  if after.patience >= before.patience { return so_far }
  obstacle = plain_obstacle(after.beluga, party.holes, after.hole(), now)
  :stopped(Setback { obstacle, time: now })
}

fn fates(forecast: Forecast) -> List<Fate> {
  List.filled_by(forecast.ending.followers.size, seat => forecast.fate_of(seat))
}

// Plays on with no more blows, and returns how each follower's day was seen to end.
fn watch_to_the_end(take crossing: Crossing, take seen: List<Fate>) -> List<Fate> {
  while not crossing.is_over() {
    watch_tick(crossing, edit seen)
    crossing.advance(false)
  }

  expect crossing.party.followers.map(follower => follower.fate()) == seen
  seen
}

fn watch_tick(crossing: Crossing, edit seen: List<Fate>) {
  // The onlooker looks between the party's move and the whale's, which can start a count afresh.
  var moved = copy crossing.party
  moved.advance(crossing.now() + 1 < crossing.nightfall)
  for seat, before in crossing.party.followers {
    seen[seat] = witness(seen[seat], before, moved, seat)
  }
}

fn kind_of(fate: Fate, crossing: Crossing) -> Text {
  match fate {
    :through(time) => if time < crossing.nightfall { "through" } else { "through by night" }
    :stopped(setback) => (if setback.obstacle is :frozen(_) { "frozen" } else { "gap" })
      + (if setback.time + 1 < crossing.nightfall { "" } else { " at nightfall" })
    :out_of_light => "out of light"
  }
}

test "the forecast is what an onlooker then sees, on days that are played well and badly" {
  set_time_limit(120s)
  var rng = random.new(1), kinds = Set<Text>(), turns = 0
  for day in 0..120 {
    level = Level { ..levels[day % levels.size], daylight: rng.between(30, 110) * second }
    var crossing = Crossing(level), forecast = Forecast(crossing)
    var seen = level.belugas.map(_ => Fate.out_of_light), whim: pilot.Controls? = none
    while not crossing.is_over() {
      // A careless player takes over from the pilot, on some days never and on others throughout.
      if crossing.now() % (2 * second) == 0 {
        is_seaward = (crossing.whale.facing == :seaward) != rng.chance(0.1)
        facing = if is_seaward { Facing.seaward } else { :bayward }
        whim = if rng.chance(0.25 * F64(day % 5)) {
          pilot.Controls { is_held: crossing.whale.depth > 15 * meter and rng.chance(0.6), facing }
        } else {
          none
        }
      }

      controls = whim else pilot.controls(crossing)
      crossing.face(controls.facing)
      watch_tick(crossing, edit seen)
      forecast.follow(edit crossing, controls.is_held)
      if rng.below(15 * second) == 0 or crossing.is_over() {
        expect fates(forecast) == watch_to_the_end(crossing, seen)
        for fate in fates(forecast) { kinds.add(kind_of(fate, crossing)) }

        var cut_short = copy crossing
        cut_short.end_day()
        last_word = fates(Forecast(cut_short))
        expect last_word == watch_to_the_end(cut_short, seen)
        for fate in last_word { kinds.add(kind_of(fate, cut_short)) }
      }
    }

    turns += crossing.party.followers.sum(it => it.route.count(swim => swim.turn is not none))
  }

  // Every kind of ending came up, and so did turning round.
  expect kinds.size == 7 and turns >= 10
}

test "a rise changes the forecast only once it lands" {
  var crossing = Crossing(levels[0]), forecast = Forecast(crossing)
  for _ in 0..4 * second { forecast.follow(edit crossing, false) }
  dawn = fates(forecast)
  while crossing.strikes.is_empty() {
    expect fates(forecast) == dawn and fates(Forecast(crossing)) == dawn
    forecast.follow(edit crossing, true)
  }

  expect fates(forecast) != dawn
}

// Each hole at risk, by how many meters it is from where the bay's edge was at dawn.
fn places_at_risk(crossing: Crossing) -> List<Int> {
  Forecast(crossing).risks(crossing).map(risk => meters_to(crossing, risk.hole))
}

fn meters_to(crossing: Crossing, hole: Int) -> Int {
  (crossing.party.holes[hole].x_at(crossing.now()) + meter / 2) / meter
}

test "a hole is at risk until it's renewed, or freezes" {
  expect places_at_risk(renewal.crossing_at(44s)) == [76]
  expect places_at_risk(renewal.crossing_at(52s)) == [108]
  expect places_at_risk(stranding.crossing_at(49s)) == [114]
  expect places_at_risk(stranding.crossing_at(55s)) == []
}

test "a hole that the others will keep open isn't at risk" {
  crossing = relay.crossing_at(21s)
  hole = crossing.party.holes.find_where(
    hole => (hole.x_at(crossing.now()) + meter / 2) / meter == 73
  ) else panic("no hole")
  expect (crossing.party.holes[hole].closes_at - crossing.now()).ceil_div(second) == 12
  expect Forecast(crossing).ending.followers[5].route
    .any(swim => swim.to == hole and swim.arrives_at == ticks_in(33.54s))
  expect places_at_risk(crossing) == []
}

// Who has a hole at risk, in the order that those holes are then seen to freeze.
fn plain_risks(take crossing: Crossing, seen: [Fate]) -> List<Risk> {
  var open = List<Risk>(), frozen = List<Risk>()
  for seat, fate in seen {
    if fate is :stopped(setback)
        and setback.obstacle is :frozen(hole)
        and setback.time > crossing.now()
        and crossing.party.holes[hole].closes_at > crossing.now() {
      open.push(Risk { beluga: crossing.level.belugas[seat], hole })
    }
  }

  while not open.is_empty() and crossing.now() < crossing.nightfall + 30 * second {
    crossing.advance(false)
    frozen += open.filter(risk => crossing.party.holes[risk.hole].closes_at == crossing.now())
    open.retain(risk => not frozen.has(risk))
  }

  frozen + open
}

test "holes at risk are listed as they'll freeze, and among equals, in the party's order" {
  set_time_limit(120s)
  var kinds = Set<Text>()

  // It's rare for the hole with less on its clock to be kept open for longer, as it is on day 2240.
  for day in 2000..2300 {
    var rng = random.new(day)
    var belugas = List.filled_by(Beluga.all.size, i => Beluga.all[i])
    rng.shuffle(edit belugas)
    var crossing =
      Crossing(Level { ..levels[5], chart: "2".repeat(40), belugas, daylight: 90 * second })

    // The whale leaves holes farther out, and then comes back to make the first.
    for _ in 0..rng.between(8, 12) * second { crossing.advance(false) }
    for blow in 0..rng.between(5, 8) {
      if blow == 3 { crossing.face(:bayward) }
      for _ in 0..rng.between(2 * second, 4 * second) { crossing.advance(false) }
      while crossing.whale.stroke != :surfaced { crossing.advance(true) }

      forecast = Forecast(crossing)
      risks = forecast.risks(crossing)
      expect risks == plain_risks(crossing, fates(forecast))
      [first, next, ..] = risks else continue
      clocks = [first, next].map(risk => crossing.party.holes[risk.hole].closes_at)
      kinds.add(
        if first.hole == next.hole {
          "same"
        } else if clocks[0] < clocks[1] {
          "by the clocks"
        } else {
          "kept open"
        }
      )
    }
  }

  expect kinds.size == 3
}

test "a long day is played out during the rise, even if the whale turns on the way up" {
  turns_at = each(none, some(1), some(40))
  var crossing = Crossing(Level { ..levels[5], chart: "2".repeat(54) })
  var forecast = Forecast(crossing)

  // The hole will be out of everyone's reach, so they'll wait until nightfall.
  for _ in 0..15 * second { forecast.follow(edit crossing, false) }
  var ticks = 0, draft: Draft? = none
  while crossing.strikes.is_empty() {
    if turns_at == ticks { crossing.face(:bayward) }
    draft = forecast.draft
    forecast.follow(edit crossing, true)
    ticks += 1
  }

  expect draft is some(last) and last.playout.starts_at(crossing) and last.playout.is_done()
  expect forecast == Forecast(crossing) and forecast.ending.now == crossing.nightfall
}

test "the forecast is right after a turn too late to play the day out, or a rise that's given up" {
  var crossing = Crossing(levels[5]), forecast = Forecast(crossing)
  for _ in 0..3 * second { forecast.follow(edit crossing, false) }
  for tick in 0..30 { forecast.follow(edit crossing, tick < 20) }
  turns_before = each(1..4)
  while crossing.strikes.is_empty() {
    if crossing.whale.path_up().size == turns_before { crossing.face(:bayward) }
    forecast.follow(edit crossing, true)
  }

  expect crossing.strikes[0].has_broken() and forecast == Forecast(crossing)
}
