// Where things go on the final map. It's a map of the ice, so a hole stays put on it as both drift.
import ../rules/beluga { Swim }
import ../rules/crossing { Crossing }
import ../rules/hole { bay, is_bay_or_sea }
import ../rules/units { in_meters }
import ./color { lerp }
import ./pen { Point }
import ./scene { swell }

// How many pixels of open water are shown at each end.
const margin = 86.0

// `length` is that of the ice, in meters.
pub data Sheet { width: F64, height: F64, length: F64 }

// A tall sheet runs from the top down, and a wide one from left to right.
pub fn Sheet.is_tall(self) -> Bool { @height > @width }

pub fn Sheet.breadth(self) -> F64 { min(@width, @height) }

// Pixels to a meter.
pub fn Sheet.scale(self) -> F64 { (max(@width, @height) - 2.0 * margin) / @length }

// `along` is in pixels from the bay's edge, and `across` is in pixels from the middle line.
pub fn Sheet.point(self, along: F64, across: F64) -> Point {
  (far, wide) = (margin + along, @breadth() / 2.0 + across)
  if @is_tall() { (wide, far) } else { (far, wide) }
}

// The crossing itself has no breadth, so its meander is only there to please the eye.
fn Sheet.spot(self, origin: Int) -> (F64, F64) {
  (in_meters(origin) * @scale(), @breadth() * 0.17 * swell(in_meters(origin) / @length * 5.0 + 2.6))
}

pub fn Sheet.point_of(self, origin: Int) -> Point {
  (along, across) = @spot(origin)
  @point(along, across)
}

// Followers share a hole, but each has its own berth in the bay and the sea.
pub fn Sheet.stop(self, crossing: Crossing, hole: Int, seat: Int) -> (F64, F64) {
  (along, across) = @spot(crossing.party.holes[hole].origin)
  if not is_bay_or_sea(hole) { return (along, across) }
  (along + (if hole == bay { -22.0 } else { 22.0 }), @lane(crossing, seat) * 2.2)
}

fn Sheet.lane(self, crossing: Crossing, seat: Int) -> F64 {
  (F64(seat) - F64(crossing.party.followers.size - 1) / 2.0) * min(@breadth() * 0.05, 16.0)
}

// A point of a swim. Each follower bows out by its own amount, and farther on the way back.
pub fn Sheet.on_swim(self, crossing: Crossing, swim: Swim, seat: Int, progress: F64) -> Point {
  (from, to) = (@stop(crossing, swim.from, seat), @stop(crossing, swim.to, seat))
  lane = @lane(crossing, seat)
  bow = if swim.to_x < swim.from_x { lane + F64(22.0).copysign(lane) } else { lane }
  across = lerp(from.1, to.1, progress) + bow * 4.0 * progress * (1.0 - progress)
  @point(lerp(from.0, to.0, progress), across)
}
