// How each follower's day would end, if no more blows landed.
import ./crossing { Crossing }
import ./follower { Fate }
import ./party { Party }

// `ending` is the party as it would be once the crossing is over.
pub type Forecast { ending: Party }

// This plays the rest of the day by the party's own rules, which is too slow for every frame.
pub fn Forecast.new(crossing: Crossing) -> Forecast {
  var party = copy crossing.party
  while not party.is_done(crossing.nightfall) { party.advance(party.now + 1 < crossing.nightfall) }
  Forecast { ending: party }
}

// Call this after each tick of the crossing.
pub fn Forecast.revise(edit self, crossing: Crossing) {
  if crossing.strikes.last() is some(strike)
      and strike.time == crossing.now()
      and strike.has_broken() {
    self = Forecast(crossing)
  }
}

pub fn Forecast.fate_of(self, seat: Int) -> Fate { @ending.followers[seat].fate() }
