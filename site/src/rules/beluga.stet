// The belugas, and how one of them judges a swim.
import ./hole { Hole, sea }
import ./units { Drift, meter, meters_a_second, second }

// Nobody plans a swim that would use the last second and a half of a breath.
pub const spare_breath = 3 * second / 2

// `pace` is in meters a second, and `lungs` is a full breath in ticks.
pub table Beluga | title: Str | about: Str                                   | pace: Int | lungs: Int {
  dart           | "Dart"     | "a young male, quick and soon out of breath" | 12        | 275
  willow         | "Willow"   | "his sister, who's never far behind"         | 10        | 300
  luma           | "Luma"     | "a mother, and a steady swimmer"             | 9         | 375
  bruno          | "Bruno"    | "an old bull with deep lungs"                | 8         | 475
  nan            | "Nan"      | "the grandmother, who takes her time"        | 7         | 375
  pip            | "Pip"      | "Luma's calf, the slowest of all"            | 6         | 375
}

pub fn Beluga.speed(self) -> Int {
  claim result * second == @pace * meter

  @pace * meters_a_second
}

// The widest gap that it will cross toward the sea, to a hole with this drift.
pub fn Beluga.reach(self, drift: Drift = 0) -> Int { (@speed() - drift) * (@lungs - spare_breath) }

// A swim between two holes, which `from` and `to` give by their numbers. One with a `turn` ends at
// the hole where it started.
pub data Swim {
  from: Int,
  to: Int,
  from_x: Int,
  to_x: Int,
  left_at: Int,
  arrives_at: Int,
  turn: Turn? = none,
}

// A beluga turned round at `x` and `time`. The other fields say how its swim was to have ended.
pub data Turn { x: Int, time: Int, to: Int, to_x: Int, arrives_at: Int }

pub fn Swim.ticks(self) -> Int { @arrives_at - @left_at }

pub fn Swim.length(self) -> Int {
  turn = @turn else return (@to_x - @from_x).abs()
  (turn.x - @from_x).abs() + (@to_x - turn.x).abs()
}

// A beluga swims at an even pace to the end of its swim, from the start or from where it turned.
pub spec fn x_on(swim: Swim, time: Int) -> Int {
  turn = swim.turn
    else return swim.from_x
      + (swim.to_x - swim.from_x) * (time - swim.left_at) / (swim.arrives_at - swim.left_at)

  turn.x + (swim.to_x - turn.x) * (time - turn.time) / (swim.arrives_at - turn.time)
}

// Where the beluga is at a time during the swim, which mustn't be before any turn.
pub fn Swim.x_at(self, time: Int) -> Int {
  claim result == x_on(self, time)

  (x, since) = if @turn is some(turn) { (turn.x, turn.time) } else { (@from_x, @left_at) }
  x + (@to_x - x) * (time - since) / (@arrives_at - since)
}

// The swim ends where the hole will have drifted to, before it freezes, and needs no more speed
// than the beluga has.
pub spec fn ends_in_air(swim: Swim, beluga: Beluga, holes: [Hole]) -> Bool {
  0 <= swim.to < holes.size
    and swim.to_x == holes[swim.to].origin + holes[swim.to].drift * swim.arrives_at
    and swim.arrives_at < holes[swim.to].closes_at
    and -beluga.speed() * (swim.arrives_at - swim.left_at) <= swim.to_x - swim.from_x
    and swim.to_x - swim.from_x <= beluga.speed() * (swim.arrives_at - swim.left_at)
}

// If it has turned round, that was by now, and neither the way out nor the way back needs more
// speed than the beluga has.
pub spec fn keeps_its_pace(swim: Swim, beluga: Beluga, now: Int) -> Bool {
  turn = swim.turn else return swim.left_at <= now
  swim.left_at <= turn.time <= now
    and (turn.x - swim.from_x).abs() <= beluga.speed() * (turn.time - swim.left_at)
    and (swim.to_x - turn.x).abs() <= beluga.speed() * (swim.arrives_at - turn.time)
}

// Rounding to whole lengths never takes a swimmer past its speed, in one tick or since the start.
pub proof fn paces_evenly(length: Int, ticks: Int, speed: Int, done: Int) {
  require ticks > 0 and done >= 0 and length.abs() <= speed * ticks
  claim (length * done / ticks).abs() <= speed * done
  claim (length * (done + 1) / ticks - length * done / ticks).abs() <= speed
}

// The swim starts at a hole, and ends in air with a second and a half left of a full breath.
pub spec fn is_safe_swim(swim: Swim, beluga: Beluga, holes: [Hole]) -> Bool {
  0 <= swim.from < holes.size
    and swim.turn is none
    and swim.from_x == holes[swim.from].origin + holes[swim.from].drift * swim.left_at
    and 0 < swim.arrives_at - swim.left_at <= beluga.lungs - 3 * second / 2
    and ends_in_air(swim, beluga, holes)
}

// A swim of some length would meet the hole before it freezes, with that much breath left.
pub spec fn can_reach(beluga: Beluga, start: Hole, target: Hole, now: Int) -> Bool {
  any ticks in 1..=beluga.lungs - 3 * second / 2 { meets(beluga, start, target, now, ticks) }
}

spec fn meets(beluga: Beluga, start: Hole, target: Hole, now: Int, ticks: Int) -> Bool {
  now + ticks < target.closes_at
    and (gap(start, target, now) + target.drift * ticks).abs() <= beluga.speed() * ticks
}

// How much nearer to the sea `target` is than `start`.
spec fn gap(start: Hole, target: Hole, now: Int) -> Int {
  (target.origin + target.drift * now) - (start.origin + start.drift * now)
}

// The swim that it would make on a full breath, or none if it doesn't expect to get there safely.
pub fn Beluga.plan(self, holes: [Hole], from: Int, to: Int, now: Int) -> Swim? {
  require 0 <= from < holes.size and 0 <= to < holes.size
  claim if result is some(swim) {
    (swim.from, swim.to, swim.left_at, swim.from_x) == (from, to, now, holes[from].x_at(now))
      and 0 < swim.arrives_at - now <= @lungs - spare_breath
      and is_safe_swim(swim, self, holes)
  }

  claim (result is not none) == can_reach(self, holes[from], holes[to], now)

  (from_x, target) = (holes[from].x_at(now), holes[to])
  arrives_at = now + @ticks_to_meet(target.x_at(now) - from_x, target.drift)
  if arrives_at - now > @lungs - spare_breath or not target.is_open_at(arrives_at) { return none }
  prove meets(self, holes[from], target, now, arrives_at - now)
  Swim { from, to, from_x, to_x: target.x_at(arrives_at), left_at: now, arrives_at }
}

// A hole that drifts away takes longer to reach, and one that drifts nearer is met sooner.
fn Beluga.ticks_to_meet(self, gap: Int, drift: Drift) -> Int {
  claim result > 0 and -@speed() * result <= gap + drift * result <= @speed() * result
  claim every sooner in 1..result { (gap + drift * sooner).abs() > @speed() * sooner }

  closing_speed = if gap >= 0 { @speed() - drift } else { @speed() + drift }
  max(gap.abs().ceil_div(closing_speed), 1)
}

// From `x`, it could be at the hole after this many ticks, wherever that has drifted to.
pub spec fn gets_to(beluga: Beluga, x: Int, hole: Hole, now: Int, ticks: Int) -> Bool {
  (hole.origin + hole.drift * (now + ticks) - x).abs() <= beluga.speed() * ticks
}

// It could get back to the hole that it left before that freezes, with a second and a half left of
// the breath that it has now.
pub spec fn can_get_back(beluga: Beluga, swim: Swim, breath: Int, holes: [Hole], now: Int) -> Bool {
  any ticks in 1..=breath - 3 * second / 2 {
    now + ticks < holes[swim.from].closes_at
      and gets_to(beluga, x_on(swim, now), holes[swim.from], now, ticks)
  }
}

// `turned` is the same swim up to now. From there it goes back to the hole that it left, as soon as
// the beluga's speed allows.
pub spec fn is_turned(turned: Swim, swim: Swim, beluga: Beluga, holes: [Hole], now: Int) -> Bool {
  (x, hole, ticks) = (x_on(swim, now), holes[swim.from], turned.arrives_at - now)
  turn = turned.turn else return false
  (turn.x, turn.time) == (x, now)
    and (turn.to, turn.to_x, turn.arrives_at) == (swim.to, swim.to_x, swim.arrives_at)
    and (turned.from, turned.from_x, turned.left_at) == (swim.from, swim.from_x, swim.left_at)
    and turned.to == swim.from
    and ticks > 0
    and gets_to(beluga, x, hole, now, ticks)
    and every sooner in 1..ticks { not gets_to(beluga, x, hole, now, sooner) }
}

// The swim as it would be if it turned round now, or none if it doesn't expect to get back safely.
pub fn Beluga.turn_round(self, swim: Swim, breath: Int, holes: [Hole], now: Int) -> Swim? {
  require 0 <= swim.from < holes.size
  claim (result is not none) == can_get_back(self, swim, breath, holes, now)
  claim if result is some(turned) { is_turned(turned, swim, self, holes, now) }

  (x, hole) = (swim.x_at(now), holes[swim.from])
  arrives_at = now + @ticks_to_meet(hole.x_at(now) - x, hole.drift)
  if arrives_at - now > breath - spare_breath or not hole.is_open_at(arrives_at) { return none }
  prove gets_to(self, x, hole, now, arrives_at - now)
  turn = Turn { x, time: now, to: swim.to, to_x: swim.to_x, arrives_at: swim.arrives_at }
  Swim { ..swim, to: swim.from, to_x: hole.x_at(arrives_at), arrives_at, turn }
}

// A beluga doesn't refuse a hole that's within its reach and will stay open for a whole breath.
pub proof fn takes_what_it_can_reach(beluga: Beluga, holes: [Hole], from: Int, to: Int, now: Int) {
  require 0 <= from < holes.size and 0 <= to < holes.size
  require 0 <= holes[to].x_at(now) - holes[from].x_at(now) <= beluga.reach(holes[to].drift)
  require holes[to].closes_at > now + beluga.lungs
  claim beluga.plan(holes, from, to, now) is not none
}

pub type Way = onward | back

spec fn gain_of(way: Way, start: Hole, target: Hole, now: Int) -> Int {
  if way == :onward { gap(start, target, now) } else { -gap(start, target, now) }
}

// There's a hole that way which it can reach.
pub spec fn has_way(beluga: Beluga, way: Way, holes: [Hole], from: Int, now: Int) -> Bool {
  any target in holes {
    gain_of(way, holes[from], target, now) > 0 and can_reach(beluga, holes[from], target, now)
  }
}

// The swim is safe and goes that way, and no hole that it can reach lies farther.
pub spec fn is_longest(swim: Swim, beluga: Beluga, way: Way, holes: [Hole]) -> Bool {
  if not is_safe_swim(swim, beluga, holes) { return false }
  (start, now) = (holes[swim.from], swim.left_at)
  gain = gain_of(way, start, holes[swim.to], now)
  gain > 0 and every target in holes {
    if can_reach(beluga, start, target, now) { gain_of(way, start, target, now) <= gain }
  }
}

// The safe swim that goes farthest in one direction.
pub fn Beluga.longest_swim(self, way: Way, holes: [Hole], from: Int, now: Int) -> Swim? {
  require 0 <= from < holes.size
  claim if result is some(swim) {
    0 <= swim.to < holes.size and @plan(holes, from, swim.to, now) == swim
  }

  claim (result is not none) == has_way(self, way, holes, from, now)
  claim if result is some(swim) {
    swim.from == from and swim.left_at == now and is_longest(swim, self, way, holes)
  }

  var best: Swim? = none, best_gain = 0
  for to, target in holes {
    invariant match best {
      some(swim) => 0 <= swim.to < holes.size
        and 0 < best_gain == gain_of(way, holes[from], holes[swim.to], now)
        and can_reach(self, holes[from], holes[swim.to], now)
      none => best_gain == 0
    }

    invariant every seen in holes[..to] {
      if can_reach(self, holes[from], seen, now) {
        gain_of(way, holes[from], seen, now) <= best_gain
      }
    }

    if not target.is_open_at(now) { continue }
    ahead = target.x_at(now) - holes[from].x_at(now)
    gain = if way == :onward { ahead } else { -ahead }
    if gain > best_gain and @plan(holes, from, to, now) is some(swim) {
      (best, best_gain) = (swim, gain)
    }
  }

  best
}

// From any hole between `from` and `end`, there's a way on.
spec fn is_unbroken(beluga: Beluga, holes: [Hole], from: Int, end: Int, now: Int) -> Bool {
  gap(holes[from], holes[end], now) >= 0 and every between, hole in holes {
    if gap(holes[from], hole, now) >= 0 and gap(hole, holes[end], now) > 0 {
      has_way(beluga, :onward, holes, between, now)
    }
  }
}

// The hole at which its way on from `from` first gives out, or else the sea. It goes by the holes
// as they are now, and doesn't look ahead.
pub fn Beluga.end_of_chain(self, holes: [Hole], from: Int, now: Int) -> Int {
  require 0 <= from < holes.size
  claim 0 <= result < holes.size and is_unbroken(self, holes, from, result, now)
  claim result == sea or not has_way(self, :onward, holes, result, now)

  var last = from
  while last != sea and @longest_swim(:onward, holes, last, now) is some(swim) {
    invariant 0 <= last < holes.size and is_unbroken(self, holes, from, last, now)

    last = swim.to
  }

  last
}
