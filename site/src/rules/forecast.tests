import random
import ./beluga { Beluga }
import ./crossing { Level }
import ./follower { Follower }
import ./hole { Hole }
import ./levels { levels }
import ./pilot
import ./setback { Obstacle, Setback }
import ./units { meter, second }
import ./whale { Facing }

// What's in a beluga's way, found by swimming for a whole breath and seeing what it has passed.
fn plain_obstacle(beluga: Beluga, holes: [Hole], from: Int, now: Int) -> Obstacle {
  (start, ticks) = (holes[from].x_at(now), beluga.lungs - 75)
  end = start + beluga.pace * meter * ticks / second
  ahead = List.filled_by(holes.size, i => i).filter(i => holes[i].x_at(now) > start)
  passed = ahead.filter(i => holes[i].x_at(now + ticks) <= end)
  if passed.sorted_by(i => -holes[i].closes_at).first() is some(last) { return :frozen(last) }
  open = ahead.filter(i => now < holes[i].closes_at).sorted_by(i => holes[i].x_at(now))
  :gap(holes[open[0]].x_at(now + ticks) - end)
}

// What an onlooker makes of a follower's day so far, having seen it before and after a tick.
fn witness(so_far: Fate, before: Follower, party: Party, seat: Int) -> Fate {
  (after, now) = (party.followers[seat], party.now)
  if after.place == :through and before.place != :through { return :through(now) }
  if after.place is :traveling(swim) and swim.to_x > swim.from_x { return :out_of_light }
  if after.patience >= before.patience { return so_far }
  obstacle = plain_obstacle(after.beluga, party.holes, after.hole(), now)
  :stopped(Setback { obstacle, time: now })
}

fn fates(forecast: Forecast) -> List<Fate> {
  List.filled_by(forecast.ending.followers.size, seat => forecast.fate_of(seat))
}

// Plays on with no more blows, and returns how each follower's day was seen to end.
fn watch_to_the_end(take crossing: Crossing, take seen: List<Fate>) -> List<Fate> {
  while not crossing.is_over() { watch_tick(edit crossing, edit seen, false) }
  expect crossing.party.followers.map(follower => follower.fate()) == seen
  seen
}

fn watch_tick(edit crossing: Crossing, edit seen: List<Fate>, is_held: Bool) {
  // The onlooker looks between the party's move and the whale's, which can start a count afresh.
  var moved = copy crossing.party
  moved.advance(crossing.now() + 1 < crossing.nightfall)
  for seat, before in crossing.party.followers {
    seen[seat] = witness(seen[seat], before, moved, seat)
  }

  crossing.advance(is_held)
}

fn kind_of(fate: Fate, crossing: Crossing) -> Text {
  match fate {
    :through(time) => if time < crossing.nightfall { "through" } else { "through by night" }
    :stopped(setback) => (if setback.obstacle is :frozen(_) { "frozen" } else { "gap" })
      + (if setback.time + 1 < crossing.nightfall { "" } else { " at nightfall" })
    :out_of_light => "out of light"
  }
}

test "the forecast is what an onlooker then sees, on days that are played well and badly" {
  set_time_limit(120s)
  var rng = random.new(1), kinds = Set<Text>()
  for day in 0..120 {
    level = Level { ..levels[day % levels.size], daylight: rng.between(30, 110) * second }
    var crossing = Crossing(level), forecast = Forecast(crossing)
    var seen = level.belugas.map(_ => Fate.out_of_light), whim: pilot.Controls? = none
    while not crossing.is_over() {
      // A careless player takes over from the pilot, on some days never and on others throughout.
      if crossing.now() % (2 * second) == 0 {
        is_seaward = (crossing.whale.facing == :seaward) != rng.chance(0.1)
        facing = if is_seaward { Facing.seaward } else { :bayward }
        whim = if rng.chance(0.25 * F64(day % 5)) {
          pilot.Controls { is_held: crossing.whale.depth > 15 * meter and rng.chance(0.6), facing }
        } else {
          none
        }
      }

      controls = whim else pilot.controls(crossing)
      crossing.face(controls.facing)
      watch_tick(edit crossing, edit seen, controls.is_held)
      forecast.revise(crossing)
      if rng.below(15 * second) == 0 or crossing.is_over() {
        expect fates(forecast) == watch_to_the_end(crossing, seen)
        for fate in fates(forecast) { kinds.add(kind_of(fate, crossing)) }

        var cut_short = copy crossing
        cut_short.end_day()
        last_word = fates(Forecast(cut_short))
        expect last_word == watch_to_the_end(cut_short, seen)
        for fate in last_word { kinds.add(kind_of(fate, cut_short)) }
      }
    }
  }

  // Every kind of ending came up.
  expect kinds.size == 7
}

test "a rise changes the forecast only once it lands" {
  var crossing = Crossing(levels[0]), forecast = Forecast(crossing)
  for _ in 0..4 * second { crossing.advance(false) }
  while crossing.strikes.is_empty() {
    expect fates(Forecast(crossing)) == fates(forecast)
    crossing.advance(true)
  }

  dawn = fates(forecast)
  forecast.revise(crossing)
  expect fates(forecast) != dawn
}
