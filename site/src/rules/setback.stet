// Why a beluga has no way on.
import ./beluga { Beluga, has_way }
import ./hole { Hole, sea }
import ./units { second }

// `frozen` has the hole that's to blame, and `gap` how far the next air lies beyond its reach.
pub type Obstacle = frozen(hole: Int) | gap(excess: Int)

// What stood in its way at a tick in which it counted down its 15 seconds.
pub data Setback { obstacle: Obstacle, time: Int }

// How far short of `hole` it would be on using all but a second and a half of a breath.
spec fn shortfall(beluga: Beluga, start: Hole, hole: Hole, now: Int) -> Int {
  ticks = beluga.lungs - 3 * second / 2
  hole.origin
    + hole.drift * (now + ticks)
    - (start.origin + start.drift * now)
    - beluga.speed() * ticks
}

spec fn is_ahead(start: Hole, hole: Hole, now: Int) -> Bool {
  hole.origin + hole.drift * now > start.origin + start.drift * now
}

spec fn is_within_breath(beluga: Beluga, start: Hole, hole: Hole, now: Int) -> Bool {
  is_ahead(start, hole, now) and shortfall(beluga, start, hole, now) <= 0
}

// Of the holes ahead that are within a breath, it's the last to freeze. If there are none, it's the
// shortfall to the nearest open hole ahead, or the sea.
pub spec fn is_to_blame(
  obstacle: Obstacle,
  beluga: Beluga,
  holes: [Hole],
  start: Hole,
  now: Int,
) -> Bool {
  match obstacle {
    :frozen(blamed) => 0 <= blamed < holes.size
      and is_within_breath(beluga, start, holes[blamed], now)
      and every hole in holes {
        if is_within_breath(beluga, start, hole, now) { hole.closes_at <= holes[blamed].closes_at }
      }
    :gap(excess) => (every hole in holes { not is_within_breath(beluga, start, hole, now) })
      and any air in 0..holes.size {
        is_nearest_air(air, holes, start, now)
          and excess == shortfall(beluga, start, holes[air], now)
      }
  }
}

spec fn is_nearest_air(air: Int, holes: [Hole], start: Hole, now: Int) -> Bool {
  0 <= air < holes.size
    and (air == sea or (is_ahead(start, holes[air], now) and now < holes[air].closes_at))
    and every hole in holes {
      if is_ahead(start, hole, now) and now < hole.closes_at { not is_ahead(hole, holes[air], now) }
    }
}

// For a beluga that can reach no hole ahead of `from`, so any within its breath freezes too soon.
pub fn obstacle_for(beluga: Beluga, holes: [Hole], from: Int, now: Int) -> Obstacle {
  require 0 <= from < holes.size and sea < holes.size
  claim is_to_blame(result, beluga, holes, holes[from], now)

  start = holes[from].x_at(now)
  var blamed: Int? = none, air = sea
  for index, hole in holes {
    invariant air == sea or (is_ahead(holes[from], holes[air], now) and holes[air].is_open_at(now))
    invariant if blamed is some(known) {
      0 <= known < holes.size and is_within_breath(beluga, holes[from], holes[known], now)
    }

    invariant every seen in holes[..index] {
      if is_within_breath(beluga, holes[from], seen, now) {
        blamed is some(known) and seen.closes_at <= holes[known].closes_at
      } else if is_ahead(holes[from], seen, now) and seen.is_open_at(now) {
        not is_ahead(seen, holes[air], now)
      }
    }

    ahead = hole.x_at(now) - start
    if ahead <= 0 { continue }
    if ahead <= beluga.reach(hole.drift) {
      if blamed is some(known) and holes[known].closes_at >= hole.closes_at { continue }
      blamed = index
    } else if hole.is_open_at(now) and hole.x_at(now) < holes[air].x_at(now) {
      air = index
    }
  }

  if blamed is some(hole) { return :frozen(hole) }
  :gap(holes[air].x_at(now) - start - beluga.reach(holes[air].drift))
}

// Nobody is told that a hole froze too soon if it would have outlasted a breath, or that air which
// lay within reach was too far.
pub proof fn blame_is_fair(beluga: Beluga, holes: [Hole], from: Int, now: Int) {
  require 0 <= from < holes.size and sea < holes.size and is_ahead(holes[from], holes[sea], now)
  require not has_way(beluga, :onward, holes, from, now)
  claim match obstacle_for(beluga, holes, from, now) {
    :frozen(hole) => holes[hole].closes_at <= now + beluga.lungs
    :gap(excess) => excess > 0
  }
}
