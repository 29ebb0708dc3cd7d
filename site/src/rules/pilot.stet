// A whale that plays by itself, behind the menu. The tests use it to show that a level can be won.
import ./crossing { Crossing }
import ./hole { sea }
import ./units { meter }
import ./whale { Facing, Whale, blow_from, deepest }

// The pilot leaves this much of the slowest follower's reach unused.
const caution = 2 * meter

// About how much harder a blow gets for each meter that the whale dives on.
const gain_a_meter = 3

pub data Controls { is_held: Bool = false, facing: Facing }

// The stretch in which the next hole has to be made.
data Gap { from: Int, to: Int }

pub fn steer(edit crossing: Crossing) {
  chosen = controls(crossing)
  crossing.face(chosen.facing)
  crossing.advance(chosen.is_held)
}

pub fn controls(crossing: Crossing) -> Controls {
  whale = crossing.whale
  if whale.stroke != :diving {
    return Controls { is_held: whale.stroke != :surfaced, facing: whale.facing }
  }

  gap = first_gap(crossing) else return Controls { facing: :seaward }
  aim = whale.path_up().last()?.x else whale.x
  if aim > gap.to { return Controls { facing: :bayward } }
  if aim < gap.from { return Controls { facing: :seaward } }
  Controls { is_held: is_time_to_rise(crossing, aim, gap), facing: whale.facing }
}

// On the way out it waits for its last chance, and on the way back it takes the first.
fn is_time_to_rise(crossing: Crossing, aim: Int, gap: Gap) -> Bool {
  blow = crossing.whale.blow()
  if not would_break(crossing, aim, blow) { return false }
  if crossing.whale.facing == :bayward { return true }

  for meters in 1..=(gap.to - aim) / meter {
    later_blow = min(blow + meters * gain_a_meter, blow_from(deepest))
    if would_break(crossing, aim + meters * meter, later_blow) { return false }
  }

  true
}

// The ice moves a little during a rise, so this looks to each side as well.
fn would_break(crossing: Crossing, x: Int, blow: Int) -> Bool {
  [x - 3 * meter / 2, x + 3 * meter / 2].all(
    near => (crossing.thickness_over(near) else return false) <= blow
  )
}

// Follows the chain of open holes from the rearmost follower to where it gives out, if it does.
fn first_gap(crossing: Crossing) -> Gap? {
  (holes, now) = (crossing.party.holes, crossing.now())
  remaining = crossing.party.followers.filter(follower => not follower.has_finished())
  slowest = try remaining.map(follower => follower.beluga).min_by(beluga => beluga.reach())
  var last = try remaining.map(follower => follower.hole()).min_by(hole => holes[hole].x_at(now))
  while slowest.longest_swim(:onward, holes, last, now) is some(swim) { last = swim.to }
  if last == sea { return none }

  x = holes[last].x_at(now)
  Gap { from: x + 3 * caution, to: x + slowest.reach(holes[last].drift) - caution }
}
