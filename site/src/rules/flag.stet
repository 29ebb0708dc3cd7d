// The flags, which show how far each follower could get through the holes as they are now. The page
// labels the nearest with words such as "Pip's limit".
import ./beluga { Beluga, spare_breath }
import ./crossing { Crossing }
import ./follower { Follower }
import ./hole { Hole, radius, sea }
import ./units { meter }

// The follower's chain of holes gives out at `from`, and its flag stands a breath farther on, at
// `x`.
pub data Flag { beluga: Beluga, from: Int, x: Int }

// The flag of each follower who has no way to the sea yet, with the nearest to the bay first.
pub fn flags_of(crossing: Crossing) -> List<Flag> {
  crossing.party.followers
    .filter_map(follower => flag_for(crossing, follower))
    .sorted_by(flag => flag.x)
}

pub fn nearest_flag(crossing: Crossing) -> Flag? { flags_of(crossing).first() }

fn flag_for(crossing: Crossing, follower: Follower) -> Flag? {
  (beluga, holes, now) = (follower.beluga, crossing.party.holes, crossing.now())
  from = holes[try follower.chain_end(holes, now)].x_at(now)
  drift = crossing.ice.slab_over(from + beluga.reach(), now)?.drift else holes[sea].drift
  Flag { beluga, from, x: from + beluga.reach(drift) }
}

// The hole is past the chain's end by more than a breath's swim, allowing for its drift meanwhile.
spec fn is_too_far(flag: Flag, hole: Hole, now: Int) -> Bool {
  ticks = flag.beluga.lungs - spare_breath
  hole.origin + hole.drift * (now + ticks) - flag.from > flag.beluga.speed() * ticks
}

// Where the dashed line starts and ends, which is the stretch in which a hole would help.
pub fn Flag.dashed_line(self, holes: [Hole], now: Int) -> (Int, Int) {
  claim result.0 == @from + 5 * meter and result.1 <= @x
  claim every hole in holes {
    if is_too_far(self, hole, now) { result.1 <= hole.x_at(now) - 5 * meter }
  }

  claim result.1 == @x or any hole in holes {
    is_too_far(self, hole, now) and result.1 == hole.x_at(now) - 5 * meter
  }

  // No blow on it is spent on a hole that the chain already passes, or on one that's too far.
  claim every blow in result.0 + 1..result.1 {
    every hole in holes {
      if hole.covers(blow, now) { hole.x_at(now) > @from and not is_too_far(self, hole, now) }
    }
  }

  var end = @x
  for hole in holes {
    place = hole.x_at(now)
    if place - @from > @beluga.reach(hole.drift) { end = min(end, place - radius) }
  }

  (@from + radius, end)
}
