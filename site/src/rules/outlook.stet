// How far each follower could get through the holes as they are now.
import ./beluga { Beluga, spare_breath }
import ./crossing { Crossing }
import ./follower { Follower }
import ./hole { Hole, radius, sea }
import ./units { meter }

// The chain of holes gives out at `from`, and the next hole has to be made by `to`.
pub data Limit { beluga: Beluga, from: Int, to: Int }

// The limit of each follower who has no way to the sea yet, with the most pressing first.
pub fn limits(crossing: Crossing) -> List<Limit> {
  crossing.party.followers
    .filter_map(follower => limit_of(crossing, follower))
    .sorted_by(limit => limit.to)
}

fn limit_of(crossing: Crossing, follower: Follower) -> Limit? {
  (beluga, holes, now) = (follower.beluga, crossing.party.holes, crossing.now())
  from = holes[try follower.flag_hole(holes, now)].x_at(now)
  drift = crossing.ice.slab_over(from + beluga.reach(), now)?.drift else holes[sea].drift
  Limit { beluga, from, to: from + beluga.reach(drift) }
}

// The hole is past the chain's end by more than a breath's swim, allowing for its drift meanwhile.
spec fn is_too_far(limit: Limit, hole: Hole, now: Int) -> Bool {
  ticks = limit.beluga.lungs - spare_breath
  hole.origin + hole.drift * (now + ticks) - limit.from > limit.beluga.speed() * ticks
}

// Where the dashed line starts and ends, which is the stretch in which a hole would help.
pub fn Limit.line(self, holes: [Hole], now: Int) -> (Int, Int) {
  claim result.0 == @from + 5 * meter and result.1 <= @to
  claim every hole in holes {
    if is_too_far(self, hole, now) { result.1 <= hole.x_at(now) - 5 * meter }
  }

  claim result.1 == @to or any hole in holes {
    is_too_far(self, hole, now) and result.1 == hole.x_at(now) - 5 * meter
  }

  // No blow on it is spent on a hole that the chain already passes, or on one that's too far.
  claim every x in result.0 + 1..result.1 {
    every hole in holes {
      if hole.covers(x, now) { hole.x_at(now) > @from and not is_too_far(self, hole, now) }
    }
  }

  var end = @to
  for hole in holes {
    x = hole.x_at(now)
    if x - @from > @beluga.reach(hole.drift) { end = min(end, x - radius) }
  }

  (@from + radius, end)
}
