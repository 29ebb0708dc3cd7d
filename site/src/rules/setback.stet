// Why a beluga has no way on.
import ./beluga { Beluga }
import ./hole { Hole, sea }

// `frozen` has the hole that's to blame, and `gap` how far the next air lies beyond its reach.
pub type Obstacle = frozen(hole: Int) | gap(excess: Int)

// What stood in its way at a tick in which it counted down its 15 seconds.
pub data Setback { obstacle: Obstacle, time: Int }

// For a beluga that can reach no hole ahead of `from`, so any within its breath freezes too soon.
pub fn obstacle_for(beluga: Beluga, holes: [Hole], from: Int, now: Int) -> Obstacle {
  require 0 <= from < holes.size and sea < holes.size

  start = holes[from].x_at(now)
  var blamed: Int? = none, air = sea
  for index, hole in holes {
    ahead = hole.x_at(now) - start
    if ahead <= 0 { continue }
    if ahead <= beluga.reach(hole.drift) {
      if blamed is some(known) and holes[known].closes_at >= hole.closes_at { continue }
      blamed = index
    } else if hole.is_open_at(now) and hole.x_at(now) < holes[air].x_at(now) {
      air = index
    }
  }

  if blamed is some(hole) { return :frozen(hole) }
  :gap(holes[air].x_at(now) - start - beluga.reach(holes[air].drift))
}
