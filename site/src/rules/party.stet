// The followers and the holes that they depend on, which have to change together.
import ./beluga { Beluga, has_way, spare_breath }
import ./follower {
  Follower, Status, has_taken_heart, is_safe, is_traced, keeps_the_rules, notes_setbacks, x_of,
}
import ./hole { Hole, bay, is_same_hole, sea }
import ./units { Drift, meter, second }

// Water that a beluga has stirred takes this long to freeze, so a hole never closes on one.
pub const stirred_life = 8 * second

// A follower takes heart when it hears a hole being made this near, even one that's no use to it.
const earshot = 70 * meter

// A time for which a hole was frozen over, before a blow reopened it.
data Freeze { hole: Int, from: Int, until: Int }

pub type Party {
  pub readonly holes: List<Hole>,
  pub readonly followers: List<Follower>,
  pub readonly now: Int = 0,
  freezes: List<Freeze> = [],
}
  claim @holes.size >= 2
  claim every freeze in @freezes { freeze.until <= @now }
  claim every follower in @followers { is_safe(follower, @holes, @now) }
  claim every follower in @followers { is_traced(follower) }

pub fn Party.new(belugas: [Beluga], bay_edge: Hole, sea_edge: Hole) -> Party {
  require bay_edge.is_open_at(0)
  claim result.followers.map(follower => follower.beluga) == belugas

  Party { holes: [bay_edge, sea_edge], followers: belugas.map(beluga => Follower(beluga)) }
}

// Whether a hole was open at some time between its making and now.
pub fn Party.was_open(self, hole: Int, time: Int) -> Bool {
  require 0 <= hole < @holes.size
  claim if time == @now { result == (@now < @holes[hole].closes_at) }

  @holes[hole].is_open_at(time)
    and not @freezes.any(freeze => freeze.hole == hole and freeze.from <= time < freeze.until)
}

// What's said of the ticks before `end` hasn't changed, so the map replays the day as it was.
spec fn keeps_the_past(before: Party, after: Party, end: Int) -> Bool {
  before.holes.size <= after.holes.size and every hole in 0..before.holes.size {
    every time in 0..end { after.was_open(hole, time) == before.was_open(hole, time) }
  }
}

pub spec fn is_occupied(followers: [Follower], hole: Int) -> Bool {
  any follower in followers { follower.place == :waiting(hole) }
}

pub fn Party.advance(edit self, is_light: Bool) {
  claim @now == old @now + 1
  claim keeps_the_past(old self, self, @now)

  // Nobody joins or leaves, and whoever is through or has returned stays so.
  claim @followers.size == old @followers.size
  claim every i, before in old @followers {
    @followers[i].beluga == before.beluga
      and (if before.has_finished() { @followers[i].place == before.place })
  }

  claim every i, before in old @followers {
    keeps_the_rules(before, @followers[i], @holes, @now, is_light)
      and notes_setbacks(before, @followers[i], @holes, @now)
  }

  // Nobody jumps.
  claim every i, before in old @followers {
    (x_of(@followers[i], @holes, @now) - x_of(before, old @holes, old @now)).abs()
      <= before.beluga.speed()
  }

  // A hole lasts until 8 seconds after a follower was last in it, and no other hole changes.
  claim @holes.size == old @holes.size
  claim every i, before in old @holes {
    is_same_hole(@holes[i], before)
      and @holes[i].closes_at
        == if is_occupied(old @followers, i) {
          max(before.closes_at, @now + 8 * second)
        } else {
          before.closes_at
        }
  }

  @now += 1
  for follower in @followers {
    if follower.place is :waiting(hole) { @holes[hole].keep_open_until(@now + stirred_life) }
  }

  for edit follower in @followers { follower.advance(@holes, @now, is_light) }
}

// The hole, open or frozen, that a blow at `x` would land on. Where holes overlap, it's the last of
// them to freeze, since that one has the thinnest ice.
pub fn Party.hole_over(self, x: Int) -> Int? {
  claim if result is some(known) { 0 <= known < @holes.size and @holes[known].covers(x, @now) }
  claim every hole in @holes {
    if hole.covers(x, @now) {
      result is some(known) and @holes[known].closes_at >= hole.closes_at
    }
  }

  var found: Int? = none
  for index, hole in @holes {
    if not hole.covers(x, @now) { continue }
    if found is some(known) and @holes[known].closes_at >= hole.closes_at { continue }
    found = index
  }

  found
}

// One hole at `x` is now open until `closes_at` or later, and no other has changed. It's a new one,
// which drifts by `drift`, only if there was none there before.
pub spec fn has_opened(before: Party, after: Party, x: Int, drift: Int, closes_at: Int) -> Bool {
  spec target = before.hole_over(x) else before.holes.size
  after.now == before.now
    and after.holes.size == max(before.holes.size, target + 1)
    and (every i, hole in before.holes {
      is_same_hole(after.holes[i], hole)
        and after.holes[i].closes_at
          == if i == target { max(hole.closes_at, closes_at) } else { hole.closes_at }
    })
    and (if target == before.holes.size {
      spec made = after.holes[target]
      made.origin + made.drift * after.now == x
        and made.drift == drift
        and made.opened_at == after.now
        and made.closes_at == closes_at
    })
}

// Its chain fell short of the sea, and now reaches it or ends farther seaward. One that's on its
// last swim home has no flag.
spec fn has_moved_flag(before: Party, after: Party, follower: Follower) -> Bool {
  if follower.place is :returned { return false }
  if follower.place is :traveling(swim) and swim.to == bay { return false }
  old_end = follower.beluga.end_of_chain(before.holes, follower.hole(), before.now)
  new_end = follower.beluga.end_of_chain(after.holes, follower.hole(), before.now)
  (was, is_now) = (before.holes[old_end], after.holes[new_end])
  old_end != sea
    and (new_end == sea
      or is_now.origin + is_now.drift * before.now > was.origin + was.drift * before.now)
}

// Those whose flag has moved on, or whose hole is within 70 meters of `x`, take heart. That's
// judged by the hole that each was bound for before the blow, and nobody else changes.
pub spec fn has_heard(before: Party, after: Party, x: Int) -> Bool {
  after.followers.size == before.followers.size and every i, follower in before.followers {
    spec hole = before.holes[follower.hole()]
    spec is_near = (hole.origin + hole.drift * before.now - x).abs() <= 70 * meter
    if is_near or has_moved_flag(before, after, follower) {
      has_taken_heart(follower, after.followers[i], after.holes, before.now)
    } else {
      after.followers[i] == follower
    }
  }
}

// Opens a hole at `x` for at least `life` ticks. If one was made there before, that's the one.
pub fn Party.open_hole(edit self, x: Int, drift: Drift, life: Int) {
  claim has_opened(old self, self, x, drift, @now + life)
  claim has_heard(old self, self, x)
  claim keeps_the_past(old self, self, @now)
  claim @now == old @now and @followers.size == old @followers.size
  claim every i, before in old @followers {
    (@followers[i].beluga, @followers[i].status()) == (before.beluga, before.status())
      and (before.place is :traveling(_) or @followers[i].place == before.place)
  }

  // A blow moves nobody, and takes nobody's breath.
  claim every i, before in old @followers {
    x_of(@followers[i], @holes, @now) == x_of(before, old @holes, @now)
      and @followers[i].breath == before.breath
  }

  // A player who mends the gap that a flag shows is always heard, while there's still time.
  claim every i, before in old @followers {
    spec end = before.beluga.end_of_chain(old @holes, before.hole(), @now)
    if end != sea
        and not before.has_given_up()
        and has_way(before.beluga, :onward, @holes, end, @now) {
      @followers[i].patience == 15 * second
    }
  }

  holes_before = copy @holes
  closes_at = @now + life
  if @hole_over(x) is some(known) {
    if not @holes[known].is_open_at(@now) {
      @freezes.push(Freeze { hole: known, from: @holes[known].closes_at, until: @now })
    }

    @holes[known].keep_open_until(closes_at)
  } else {
    @holes.push(Hole { origin: x - drift * @now, drift, opened_at: @now, closes_at })
  }

  for edit follower in @followers {
    is_near = (@holes[follower.hole()].x_at(@now) - x).abs() <= earshot
    if is_near or is_way_mended(follower, holes_before, @holes, @now) {
      follower.take_heart(@holes, @now)
    }
  }
}

// Its flag has moved on, or has gone since its chain now reaches the sea.
fn is_way_mended(follower: Follower, before: [Hole], after: [Hole], now: Int) -> Bool {
  old_end = follower.chain_end(before, now) else return false
  new_end = follower.chain_end(after, now) else return true
  after[new_end].x_at(now) > before[old_end].x_at(now)
}

pub fn Party.count(self, status: Status) -> Int {
  claim result == @followers.count(follower => match status {
    :traveling => follower.place is :traveling(_)
    :waiting => follower.place is :waiting(_)
    :returned => follower.place is :returned
    :through => follower.place is :through
  })

  @followers.count(follower => follower.status() == status)
}

// Everyone has finished, or it's dark and nobody is under the ice.
pub fn Party.is_done(self, nightfall: Int) -> Bool {
  @followers.all(follower => follower.has_finished())
    or (@now >= nightfall and @count(:traveling) == 0)
}

pub proof fn everyone_is_counted_once(party: Party) {
  claim party.count(:traveling)
      + party.count(:waiting)
      + party.count(:returned)
      + party.count(:through)
    == party.followers.size
}

// These are the harms that must never happen, however the whale is played.
pub proof fn nobody_drowns(party: Party) {
  claim every follower in party.followers { 2 * follower.breath >= 3 * second }
  claim every follower in party.followers {
    if follower.place is :waiting(hole) { party.holes[hole].is_open_at(party.now) }
  }
}
