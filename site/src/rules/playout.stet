// The rest of a day with no more blows, played by the party's own rules.
import ./crossing { Crossing }
import ./party { Party }

// The party a tick later. It's only used in claims, where none stands for a panic.
fn moved(party: Party, nightfall: Int) -> Party? {
  var next = copy party
  next.advance(party.now + 1 < nightfall)
  next
}

// Left to itself, the party is just so when the crossing is over.
pub spec fn ends_as(party: Party, ending: Party, nightfall: Int) -> Bool {
  decreases max(ending.now - party.now, 0)

  if party.is_done(nightfall) { return identical(party, ending) }
  next = moved(party, nightfall) else return false
  party.now < next.now <= ending.now and ends_as(next, ending, nightfall)
}

// `party` is as far as it has got from `start`.
pub type Playout { pub readonly start: Party, pub readonly nightfall: Int, party: Party }
  claim every ending: Party {
    if ends_as(@party, ending, @nightfall) { ends_as(@start, ending, @nightfall) }
  }

pub fn Playout.new(crossing: Crossing) -> Playout {
  Playout { start: crossing.party, nightfall: crossing.nightfall, party: crossing.party }
}

pub fn Playout.starts_at(self, crossing: Crossing) -> Bool {
  @start == crossing.party and @nightfall == crossing.nightfall
}

pub fn Playout.is_done(self) -> Bool { @party.is_done(@nightfall) }

// Plays on by this many ticks, or to the end if that's sooner.
pub fn Playout.play(edit self, ticks: Int) {
  claim identical(@start, old @start) and @nightfall == old @nightfall

  for _ in 0..ticks {
    if @is_done() { return }
    @party.advance(@party.now + 1 < @nightfall)
  }
}

pub fn Playout.finish(take self) -> Party {
  claim ends_as(old @start, result, old @nightfall)

  while not @is_done() { @play(1) }
  @party
}
