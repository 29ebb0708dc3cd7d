// A whale that plays by itself, behind the menu. The tests use it to show that a level can be won.
import ./crossing { Crossing }
import ./flag { nearest_flag }
import ./units { meter }
import ./whale { Facing, Whale, blow_from, deepest }

// The pilot leaves this much of the slowest follower's reach unused.
const caution = 2 * meter

// About how much harder a blow gets for each meter that the whale dives on.
const gain_a_meter = 3

pub data Controls { is_held: Bool = false, facing: Facing }

pub fn steer(edit crossing: Crossing) {
  chosen = controls(crossing)
  crossing.face(chosen.facing)
  crossing.advance(chosen.is_held)
}

pub fn controls(crossing: Crossing) -> Controls {
  whale = crossing.whale
  if whale.stroke != :diving {
    return Controls { is_held: whale.stroke != :surfaced, facing: whale.facing }
  }

  flag = nearest_flag(crossing) else return Controls { facing: :seaward }
  aim = whale.path_up().last()?.x else whale.x
  if aim > flag.x - caution { return Controls { facing: :bayward } }
  if aim < flag.from + 3 * caution { return Controls { facing: :seaward } }
  if would_freeze_first(crossing, aim) { return Controls { facing: whale.facing } }
  Controls { is_held: is_time_to_rise(crossing, aim, flag.x - caution), facing: whale.facing }
}

// The pilot circles, rather than make a hole that would be wasted on a straggler.
fn would_freeze_first(crossing: Crossing, aim: Int) -> Bool {
  crossing.party.followers.any(follower => {
    behind = aim - crossing.party.holes[follower.hole()].x_at(crossing.now())

    // About a third of a follower's time goes on rests and on the swim that it's in.
    covered = follower.beluga.speed() * crossing.level.weather.hole_life * 2 / 3
    not follower.has_finished() and behind > covered
  })
}

// On the way out it waits for its last chance, and on the way back it takes the first.
fn is_time_to_rise(crossing: Crossing, aim: Int, farthest: Int) -> Bool {
  blow = crossing.whale.blow()
  if not would_break(crossing, aim, blow) { return false }
  if crossing.whale.facing == :bayward { return true }

  for meters in 1..=(farthest - aim) / meter {
    later_blow = min(blow + meters * gain_a_meter, blow_from(deepest))
    if would_break(crossing, aim + meters * meter, later_blow) { return false }
  }

  true
}

// The ice moves a little during a rise, so this looks to each side as well.
fn would_break(crossing: Crossing, x: Int, blow: Int) -> Bool {
  [x - 3 * meter / 2, x + 3 * meter / 2].all(
    near => (crossing.thickness_over(near) else return false) <= blow
  )
}
