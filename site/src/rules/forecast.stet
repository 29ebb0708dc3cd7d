// How each follower's day would end, if no more blows landed.
import ./beluga { Beluga }
import ./crossing { Crossing }
import ./follower { Fate, Follower }
import ./party { Party }

// `ending` is the party as it would be once the crossing is over.
pub type Forecast { ending: Party }

// This plays the rest of the day by the party's own rules, which is too slow for every frame.
pub fn Forecast.new(crossing: Crossing) -> Forecast {
  var party = copy crossing.party
  while not party.is_done(crossing.nightfall) { party.advance(party.now + 1 < crossing.nightfall) }
  Forecast { ending: party }
}

// Call this after each tick of the crossing.
pub fn Forecast.revise(edit self, crossing: Crossing) {
  if crossing.strikes.last() is some(strike)
      and strike.time == crossing.now()
      and strike.has_broken() {
    self = Forecast(crossing)
  }
}

pub fn Forecast.fate_of(self, seat: Int) -> Fate { @ending.followers[seat].fate() }

// The first in the party who's out and won't get through.
pub fn Forecast.first_to_fail(self, crossing: Crossing) -> Beluga? {
  for seat, follower in crossing.party.followers {
    if not follower.has_finished() and @fate_of(seat) is not :through(_) { return follower.beluga }
  }

  none
}

// Somebody is out, and everyone who's out will get through.
pub fn Forecast.is_way_open(self, crossing: Crossing) -> Bool {
  crossing.party.followers.any(follower => not follower.has_finished())
    and @first_to_fail(crossing) is none
}

// A hole that's still open, and is to blame for a Frozen that's still to come.
pub data Risk { beluga: Beluga, hole: Int }

// These are in the order that the holes will freeze, and among equals, in the party's.
pub fn Forecast.risks(self, crossing: Crossing) -> List<Risk> {
  @ending.followers
    .filter_map(follower => risk_to(follower, crossing))
    .sorted_by(risk => @ending.holes[risk.hole].closes_at)
}

fn risk_to(ended: Follower, crossing: Crossing) -> Risk? {
  :stopped(setback) = ended.fate() else return none
  :frozen(hole) = setback.obstacle else return none
  now = crossing.now()
  if now >= setback.time or not crossing.party.holes[hole].is_open_at(now) { return none }
  Risk { beluga: ended.beluga, hole }
}

pub fn Forecast.holes_at_risk(self, crossing: Crossing) -> Set<Int> {
  Set.of(@risks(crossing).map(risk => risk.hole))
}
