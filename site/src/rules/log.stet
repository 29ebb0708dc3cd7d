// What each follower's day came to.
import fields
import ./beluga { Beluga }
import ./follower { Follower }
import ./hole { bay }
import ./units { in_meters, in_seconds, meter }

// `least_breath` is in seconds, and is how much was left at the end of the longest swim.
pub data Entry {
  beluga: Beluga,
  outcome: Text,
  reason: Text?,
  swims: Int,
  meters: Int,
  least_breath: F64,
}

pub Entry is fields.Fields

pub fn entry_for(follower: Follower) -> Entry {
  longest = follower.route.map(swim => swim.ticks()).max() else 0
  Entry {
    beluga: follower.beluga,
    outcome: outcome_of(follower),
    reason: reason_of(follower),
    swims: follower.route.size,
    meters: whole_meters(follower.route.sum(swim => swim.length())),
    least_breath: in_seconds(follower.beluga.lungs - longest),
  }
}

fn outcome_of(follower: Follower) -> Text {
  match follower.place {
    :through => "Through to open water"
    :returned => "Returned to the bay"
    :waiting(hole) if hole == bay => "Waiting in the bay"
    :waiting(_) => "Waiting at a hole"
    :traveling(_) => "Traveling"
  }
}

fn reason_of(follower: Follower) -> Text? {
  match follower.fate() {
    :through(_) => none
    :stopped(setback) => match setback.obstacle {
      :frozen(_) => "The next hole froze too soon"
      :gap(excess) => "The next air was {excess.ceil_div(meter)} m too far"
    }
    :out_of_light => "The light ran out"
  }
}

fn whole_meters(length: Int) -> Int { in_meters(length).round().to_int_clamped() }
