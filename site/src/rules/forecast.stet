// How each follower's day would end, if no more blows landed.
import ./beluga { Beluga }
import ./crossing { Crossing }
import ./follower { Fate, Follower }
import ./party { Party }
import ./playout { Playout, ends_as }
import ./units { second }
import ./whale { Facing }

// How many ticks a draft is played on in each tick of a rise.
const stride = 10 * second

// The day that would follow the whale's rise, if it went on facing this way.
data Draft { facing: Facing, playout: Playout }

// `ending` is the party as it would be once the crossing is over.
pub type Forecast { ending: Party, draft: Draft? = none }

pub spec fn is_true_of(forecast: Forecast, crossing: Crossing) -> Bool {
  ends_as(crossing.party, forecast.ending, crossing.nightfall)
}

pub fn Forecast.new(crossing: Crossing) -> Forecast {
  claim is_true_of(result, crossing)

  Forecast { ending: Playout(crossing).finish() }
}

// Moves the crossing on by a tick, and keeps up with it.
pub fn Forecast.follow(edit self, edit crossing: Crossing, is_held: Bool) {
  claim if is_true_of(old self, old crossing) and not (old crossing).is_over() {
    is_true_of(self, crossing)
  }

  // Looking ahead changes nothing that happens, and only a blow that breaks through changes it.
  claim identical(crossing, advanced(old crossing, is_held))
  claim has_just_broken(crossing) or identical(@ending, old @ending)

  crossing.advance(is_held)
  if has_just_broken(crossing) {
    @ending = if @draft.take() is some(draft) and draft.playout.starts_at(crossing) {
      draft.playout.finish()
    } else {
      Playout(crossing).finish()
    }
  }

  @prepare(crossing)
}

// Playing out a whole day would hold up the frame in which a blow lands. So it's done a little at a
// time during the rise, from where the blow will land unless the whale turns.
fn Forecast.prepare(edit self, crossing: Crossing) {
  if crossing.whale.stroke is not :rising(_) {
    @draft = none
    return
  }

  if @draft?.facing != crossing.whale.facing {
    var landed = copy crossing
    while landed.whale.stroke is :rising(_) { landed.advance(true) }
    @draft = Draft { facing: crossing.whale.facing, playout: Playout(landed) }
  }

  if edit @draft is some(draft) { draft.playout.play(stride) }
}

// The crossing a tick later, with no forecast. It's only used in claims.
fn advanced(crossing: Crossing, is_held: Bool) -> Crossing {
  var next = copy crossing
  next.advance(is_held)
  next
}

fn has_just_broken(crossing: Crossing) -> Bool {
  crossing.strikes.last() is some(strike) and strike.time == crossing.now() and strike.has_broken()
}

// So every outcome, route, time and reason is as it was forecast.
pub proof fn comes_true(forecast: Forecast, crossing: Crossing) {
  require is_true_of(forecast, crossing) and crossing.is_over()
  claim identical(forecast.ending, crossing.party)
}

pub fn Forecast.fate_of(self, seat: Int) -> Fate { @ending.followers[seat].fate() }

// The first in the party who's out and won't get through.
pub fn Forecast.first_to_fail(self, crossing: Crossing) -> Beluga? {
  for seat, follower in crossing.party.followers {
    if not follower.has_finished() and @fate_of(seat) is not :through(_) { return follower.beluga }
  }

  none
}

// Somebody is out, and everyone who's out will get through.
pub fn Forecast.is_way_open(self, crossing: Crossing) -> Bool {
  spec followers = crossing.party.followers
  claim result
    == ((any follower in followers { follower.place is :waiting(_) | :traveling(_) })
      and every seat, follower in followers {
        follower.place is :returned | :through or @ending.followers.get(seat)?.place == :through
      })

  crossing.party.followers.any(follower => not follower.has_finished())
    and @first_to_fail(crossing) is none
}

// A hole that's still open, and is to blame for a Frozen that's still to come.
pub data Risk { beluga: Beluga, hole: Int }

// These are in the order that the holes will freeze, and among equals, in the party's.
pub fn Forecast.risks(self, crossing: Crossing) -> List<Risk> {
  @ending.followers
    .filter_map(follower => risk_to(follower, crossing))
    .sorted_by(risk => @ending.holes[risk.hole].closes_at)
}

fn risk_to(ended: Follower, crossing: Crossing) -> Risk? {
  :stopped(setback) = ended.fate() else return none
  :frozen(hole) = setback.obstacle else return none
  now = crossing.now()
  if now >= setback.time or not crossing.party.holes[hole].is_open_at(now) { return none }
  Risk { beluga: ended.beluga, hole }
}

pub fn Forecast.holes_at_risk(self, crossing: Crossing) -> Set<Int> {
  Set.of(@risks(crossing).map(risk => risk.hole))
}
