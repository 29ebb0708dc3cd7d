// How far each follower could get through the holes as they are now.
import ./beluga { Beluga }
import ./crossing { Crossing }
import ./follower { Follower }
import ./hole { sea }

// The chain of holes gives out at `from`, and the next hole has to be made by `to`.
pub data Limit { beluga: Beluga, from: Int, to: Int }

// The limit of each follower who has no way to the sea yet, with the most pressing first.
pub fn limits(crossing: Crossing) -> List<Limit> {
  crossing.party.followers
    .filter_map(follower => limit_of(crossing, follower))
    .sorted_by(limit => limit.to)
}

fn limit_of(crossing: Crossing, follower: Follower) -> Limit? {
  (beluga, holes, now) = (follower.beluga, crossing.party.holes, crossing.now())
  from = holes[try follower.flag_hole(holes, now)].x_at(now)
  drift = crossing.ice.slab_over(from + beluga.reach(), now)?.drift else holes[sea].drift
  Limit { beluga, from, to: from + beluga.reach(drift) }
}
