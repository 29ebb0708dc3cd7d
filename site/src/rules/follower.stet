// One beluga on its way: when it sets out, when it waits, and when it turns back.
import ./beluga {
  Beluga, Swim, can_get_back, ends_in_air, has_way, is_longest, is_safe_swim, is_turned,
  keeps_its_pace, paces_evenly, spare_breath, x_on,
}
import ./hole { Hole, bay, sea }
import ./setback { Setback, is_to_blame, obstacle_for }
import ./units { second }

// How long a follower waits with no hole in reach before it thinks of home.
pub const full_patience = 15 * second

// Breath comes back this many times faster than it's used.
const recovery = 3

pub type Place = traveling(Swim) | waiting(hole: Int) | returned | through

pub table Status | label: Str {
  traveling      | "Traveling"
  waiting        | "Waiting"
  returned       | "Returned"
  through        | "Through"
}

// `breath` is how many more ticks it could stay under, and `route` has each swim that it has
// finished. `setback` is from the last tick in which it counted down, unless it has since set out
// seaward or turned round.
pub data Follower {
  beluga: Beluga,
  breath: Int,
  place: Place = :waiting(bay),
  patience: Int = full_patience,
  route: List<Swim> = [],
  setback: Setback? = none,
}

pub fn Follower.new(beluga: Beluga) -> Follower { Follower { beluga, breath: beluga.lungs } }

pub fn Follower.status(self) -> Status {
  match @place {
    :traveling(_) => :traveling
    :waiting(_) => :waiting
    :returned => :returned
    :through => :through
  }
}

pub fn Follower.has_finished(self) -> Bool { @place is :returned | :through }

// How a follower's day ended.
pub type Fate = through(time: Int) | stopped(Setback) | out_of_light

// This is only settled once the crossing is over.
pub fn Follower.fate(self) -> Fate {
  if @place == :through { return :through(@route[@route.size - 1].arrives_at) }
  :stopped(@setback else return :out_of_light)
}

// Its 15 seconds have run out, so it takes any way home. That lasts until it takes heart or sets
// out seaward.
fn Follower.wants_to_go_home(self) -> Bool { @patience == 0 }

// This is true through the rests on its way back too, unless it takes heart before its last swim.
pub fn Follower.is_heading_home(self) -> Bool {
  match @place {
    :traveling(swim) => swim.to == bay or @wants_to_go_home()
    // One that has its breath back and is still there has no way home.
    :waiting(_) => @wants_to_go_home() and @breath < @beluga.lungs
    :returned | :through => false
  }
}

// Once it has set out for the bay, nothing will bring it on again.
pub fn Follower.has_given_up(self) -> Bool { @status() != :waiting and @hole() == bay }

// The hole that it's at, or is swimming to.
pub fn Follower.hole(self) -> Int {
  claim if @place is :waiting(hole) { result == hole }
  claim if @place is :traveling(swim) { result == swim.to }
  claim if @place is :returned { result == bay }
  claim if @place is :through { result == sea }

  match @place {
    :traveling(swim) => swim.to
    :waiting(hole) => hole
    :returned => bay
    :through => sea
  }
}

// It's on its swim, or else drifts with its hole.
pub spec fn x_of(follower: Follower, holes: [Hole], now: Int) -> Int {
  if follower.place is :traveling(swim) { return x_on(swim, now) }
  holes[follower.hole()].origin + holes[follower.hole()].drift * now
}

pub fn Follower.x_at(self, holes: [Hole], now: Int) -> Int {
  claim result == x_of(self, holes, now)

  if @place is :traveling(swim) { swim.x_at(now) } else { holes[@hole()].x_at(now) }
}

// The hole at which its chain gives out, and from which its flag is measured. It has no flag once
// it has given up, or while its chain reaches the sea.
pub fn Follower.chain_end(self, holes: [Hole], now: Int) -> Int? {
  if @has_given_up() { return none }
  end = @beluga.end_of_chain(holes, @hole(), now)
  if end == sea { none } else { end }
}

// A follower is safe if it's at an open hole, or will get to one with breath to spare.
pub spec fn is_safe(follower: Follower, holes: [Hole], now: Int) -> Bool {
  follower.breath >= spare_breath and match follower.place {
    :traveling(swim) => ends_in_air(swim, follower.beluga, holes)
      and 0 <= swim.from < holes.size
      and keeps_its_pace(swim, follower.beluga, now)
      and now < swim.arrives_at
      and follower.breath - (swim.arrives_at - now) >= spare_breath
    :waiting(hole) => 0 <= hole < holes.size and now < holes[hole].closes_at
    :returned | :through => true
  }
}

// The route that the map traces is an unbroken chain from the bay to where the follower is now. So
// nobody is counted as through or returned without having swum there.
pub spec fn is_traced(follower: Follower) -> Bool {
  route = follower.route
  end = route.last()?.to else bay
  (every i, swim in route {
    swim.from == if i == 0 { bay } else { route[i - 1].to }
  })
    and match follower.place {
      :traveling(swim) => swim.from == end
      :waiting(hole) => hole == end and hole != sea
      :returned => end == bay and route.size > 0
      :through => end == sea
    }
}

// All that a follower may do in the tick that ends at `now`.
pub spec fn keeps_the_rules(
  before: Follower,
  after: Follower,
  holes: [Hole],
  now: Int,
  is_light: Bool,
) -> Bool {
  after.beluga == before.beluga and match before.place {
    :traveling(swim) => swims_on(before, after, swim, now)
    :waiting(hole) => after.route == before.route
      and after.breath == min(before.breath + 3, before.beluga.lungs)
      and if is_light and after.breath == before.beluga.lungs {
        chooses_well(before, after, holes, hole, now)
      } else {
        after.place == before.place and after.patience == before.patience
      }
    :returned | :through => after.place == before.place and after.route == before.route
  }
}

// Only a blow changes a swim. At its end it joins the route, and the follower is where it led.
spec fn swims_on(before: Follower, after: Follower, swim: Swim, now: Int) -> Bool {
  after.breath == before.breath - 1
    and after.patience == before.patience
    and if now < swim.arrives_at {
      after.place == before.place and after.route == before.route
    } else {
      after.route == before.route + [swim] and match after.place {
        :through => swim.to == sea
        :returned => swim.to == bay
        :waiting(hole) => swim.to == hole and hole != sea and hole != bay
        :traveling(_) => false
      }
    }
}

// A rested follower stays at `from` only if it can reach no hole ahead. It leaves from there for
// the farthest that it can, unless its patience is gone and it has a way home.
spec fn chooses_well(
  before: Follower,
  after: Follower,
  holes: [Hole],
  from: Int,
  now: Int,
) -> Bool {
  beluga = before.beluga
  match after.place {
    :waiting(hole) => hole == from
      and not has_way(beluga, :onward, holes, from, now)
      and after.patience == max(before.patience - 1, 0)
    :traveling(swim) => swim.from == from
      and swim.left_at == now
      and if after.patience == 0 {
        before.patience == 0
          and is_longest(swim, beluga, :back, holes)
          and leads_home(swim, beluga, holes)
      } else {
        after.patience == 15 * second and is_longest(swim, beluga, :onward, holes)
      }
    :returned | :through => false
  }
}

// A setback is noted in each tick that it counts down, and stands until it sets out seaward.
pub spec fn notes_setbacks(before: Follower, after: Follower, holes: [Hole], now: Int) -> Bool {
  if before.place is :waiting(from) {
    if after.patience < before.patience and after.place == before.place {
      return after.setback is some(setback)
        and setback.time == now
        and is_to_blame(setback.obstacle, before.beluga, holes, holes[from], now)
    }

    if after.place is :traveling(swim) and is_longest(swim, before.beluga, :onward, holes) {
      return after.setback is none
    }
  }

  after.setback == before.setback
}

// Lives through the tick that ends at `now`. Nobody sets out after dark.
pub fn Follower.advance(edit self, holes: [Hole], now: Int, is_light: Bool) {
  proved require is_safe(self, holes, now - 1)
  proved require if @place is :waiting(hole) { now < holes[hole].closes_at }
  claim is_safe(self, holes, now)
  claim if is_traced(old self) { is_traced(self) }
  claim keeps_the_rules(old self, self, holes, now, is_light)
  claim notes_setbacks(old self, self, holes, now)
  claim if sea < holes.size {
    (x_of(self, holes, now) - x_of(old self, holes, now - 1)).abs() <= @beluga.speed()
  }

  match @place {
    :traveling(swim) => {
      spec from_x = swim.turn?.x else swim.from_x
      spec since = swim.turn?.time else swim.left_at
      proof paces_evenly(
        swim.to_x - from_x,
        swim.arrives_at - since,
        @beluga.speed(),
        now - 1 - since,
      )
      @breath -= 1
      if now == swim.arrives_at { @arrive(swim) }
    }
    :waiting(hole) => {
      @breath = min(@breath + recovery, @beluga.lungs)
      if @breath == @beluga.lungs and is_light { @decide(holes, hole, now) }
    }
    :returned | :through => @breath = min(@breath + recovery, @beluga.lungs)
  }
}

fn Follower.arrive(edit self, swim: Swim) {
  @route.push(swim)
  @place = if swim.to == sea {
    :through
  } else if swim.to == bay {
    :returned
  } else {
    :waiting(swim.to)
  }
}

fn Follower.decide(edit self, holes: [Hole], from: Int, now: Int) {
  if @wants_to_go_home() and first_swim_home(@beluga, holes, from, now) is some(swim) {
    @place = :traveling(swim)
  } else if @beluga.longest_swim(:onward, holes, from, now) is some(swim) {
    @place = :traveling(swim)
    @patience = full_patience
    @setback = none
  } else {
    if @patience > 0 {
      @setback = Setback { obstacle: obstacle_for(@beluga, holes, from, now), time: now }
    }

    @patience = max(@patience - 1, 0)
  }
}

// It set out back toward the bay and hasn't turned round, and this isn't its last swim home.
spec fn is_on_its_way_back(swim: Swim, holes: [Hole]) -> Bool {
  swim.turn is none
    and swim.to != bay
    and holes[swim.to].origin + holes[swim.to].drift * swim.left_at < swim.from_x
}

// It will wait another 15 seconds. If it's on its way back and can safely do so, it turns round,
// which counts as setting out seaward. That's all that changes.
pub spec fn has_taken_heart(before: Follower, after: Follower, holes: [Hole], now: Int) -> Bool {
  opaque

  if before.place is :traveling(swim)
      and is_on_its_way_back(swim, holes)
      and can_get_back(before.beluga, swim, before.breath, holes, now) {
    return after.place is :traveling(turned)
      and is_turned(turned, swim, before.beluga, holes, now)
      and after == Follower { ..before, patience: 15 * second, place: after.place, setback: none }
  }

  after == Follower { ..before, patience: 15 * second }
}

// It has heard a blow break through.
pub fn Follower.take_heart(edit self, holes: [Hole], now: Int) {
  proved require is_safe(self, holes, now)
  claim is_safe(self, holes, now)
  claim if is_traced(old self) { is_traced(self) }
  claim has_taken_heart(old self, self, holes, now)
  claim @patience == 15 * second and @breath == old @breath and @beluga == old @beluga
  claim if @place is :traveling(_) { x_of(self, holes, now) == x_of(old self, holes, now) }
  claim @status() == (old self).status() and (@place is :traveling(_) or @place == old @place)

  @patience = full_patience
  :traveling(swim) = @place else return

  // It only turns round on its way back, and then just once, and never on its last swim home.
  is_going_seaward = holes[swim.to].x_at(swim.left_at) >= swim.from_x
  has_turned = swim.turn is not none
  if is_going_seaward or has_turned or @has_given_up() { return }

  proof paces_evenly(
    swim.to_x - swim.from_x,
    swim.arrives_at - swim.left_at,
    @beluga.speed(),
    now - swim.left_at,
  )
  @place = :traveling(@beluga.turn_round(swim, @breath, holes, now) else return)
  @setback = none
}

// Safe swims join up from `first` to the bay, each after a rest a third as long as the one before.
pub spec fn leads_home(first: Swim, beluga: Beluga, holes: [Hole]) -> Bool {
  any way: List<Swim> {
    is_safe_way(way, beluga, holes) and way[0] == first and way[way.size - 1].to == bay
  }
}

spec fn is_safe_way(way: [Swim], beluga: Beluga, holes: [Hole]) -> Bool {
  way.size > 0
    and (every swim in way { is_safe_swim(swim, beluga, holes) })
    and every i in 1..way.size { comes_after(way[i], way[i - 1]) }
}

spec fn comes_after(next: Swim, last: Swim) -> Bool {
  next.from == last.to and 3 * (next.left_at - last.arrives_at) >= last.arrives_at - last.left_at
}

// A follower only turns back if it can get all the way to the bay, with a rest at each hole.
fn first_swim_home(beluga: Beluga, holes: [Hole], from: Int, now: Int) -> Swim? {
  require 0 <= from < holes.size
  claim if result is some(swim) { beluga.longest_swim(:back, holes, from, now) == swim }
  claim if result is some(swim) { leads_home(swim, beluga, holes) }

  first = try beluga.longest_swim(:back, holes, from, now)
  var last = first
  spec var way: List<Swim> = [first]
  for _ in holes {
    invariant is_safe_way(way, beluga, holes) and way[0] == first and way[way.size - 1] == last

    if last.to == bay { return first }
    rested_at = last.arrives_at + last.ticks().ceil_div(recovery)
    last = try beluga.longest_swim(:back, holes, last.to, rested_at)
    spec way = way + [last]
  }

  none
}
