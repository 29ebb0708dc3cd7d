// How the animals hold themselves. The rules say where they are, and this smooths out the rest.
import math { pi }
import ../rules/beluga { Swim }
import ../rules/crossing { Crossing }
import ../rules/follower { Follower }
import ../rules/hole { bay, is_bay_or_sea, sea }
import ../rules/units { in_meters }
import ../rules/whale { cruise_speed }
import ./color { lerp }
import ./course
import ./scene { Scene }

const lunge_ticks = 35

// `pitch` is in radians, nose up. `heading` goes from 1, facing the sea, to -1, facing the bay.
// `beat` is how far the tail has got through its strokes, and `effort` is how fast it beats.
pub data Pose {
  x: F64,
  depth: F64,
  pitch: F64 = 0.0,
  heading: F64 = 1.0,
  beat: F64 = 0.0,
  effort: F64 = 1.0,
}

// How much of the way to its goal something moves in this time.
pub fn easing(rate: F64, seconds: F64) -> F64 { 1.0 - (-rate * seconds).exp() }

pub fn Pose.follow(edit self, goal: Pose, seconds: F64) {
  (@x, @depth) = (goal.x, goal.depth)
  @pitch = lerp(@pitch, goal.pitch, easing(6.0, seconds))
  @heading = lerp(@heading, goal.heading, easing(4.0, seconds))
  @effort = lerp(@effort, goal.effort, easing(4.0, seconds))
  @beat += @effort * 4.0 * seconds
}

// `ahead` is the fraction of a tick that has passed since the rules last moved the whale.
pub fn of_whale(crossing: Crossing, ahead: F64) -> Pose {
  whale = crossing.whale
  lunge = lunge_of(crossing, ahead)
  depth = max(in_meters(whale.depth) - in_meters(whale.climb) * ahead, 0.0)
  slope = (F64(whale.climb) / F64(cruise_speed) * 0.55).atan()
  Pose {
    x: in_meters(whale.x) + in_meters(whale.speed) * ahead,
    depth: depth - 3.2 * lunge,
    pitch: slope.clamp(-0.36, 0.8) + 0.8 * lunge,
    heading: if whale.facing == :seaward { 1.0 } else { -1.0 },
    effort: if whale.stroke is :rising(_) { 2.4 } else { 0.9 },
  }
}

// A whale that breaks the ice is carried up into the hole for a moment. This goes from 0 to 1 and
// back.
fn lunge_of(crossing: Crossing, ahead: F64) -> F64 {
  strike = crossing.strikes.last() else return 0.0
  progress = (F64(crossing.now() - strike.time) + ahead) / F64(lunge_ticks)
  if strike.has_broken() and progress < 1.0 { (pi * progress.sqrt()).sin() } else { 0.0 }
}

// Each follower has its own place at a hole and its own depth on a swim, which `seat` picks.
pub fn of_follower(scene: Scene, crossing: Crossing, follower: Follower, seat: Int) -> Pose {
  if follower.place is :traveling(swim) { return swimming(scene, swim, seat) }

  hole = follower.hole()
  bob = (scene.seconds() * 2.2 + F64(seat) * 1.9).sin()
  x = scene.place_of_hole(crossing.party.holes[hole]) + berth(hole, seat)
  if is_bay_or_sea(hole) {
    return Pose {
      x,
      depth: resting_depth(hole, seat) + 0.3 * bob,
      pitch: 0.2 + 0.1 * bob,
      effort: 0.5,
    }
  }

  Pose {
    x,
    depth: resting_depth(hole, seat) + 0.25 * bob,
    pitch: 1.15 - 0.16 * F64(seat / 2),
    heading: if seat % 2 == 0 { 1.0 } else { -1.0 },
    effort: 0.4,
  }
}

fn swimming(scene: Scene, swim: Swim, seat: Int) -> Pose {
  pose = on_course(course.planned(swim), seat, course.progress(swim, scene.time))
  if swim.turn is none { return pose }

  // Its hole has drifted since it left.
  drift = in_meters(swim.to_x - swim.from_x) * course.retraced(swim, scene.time)
  Pose { ..pose, x: pose.x + drift, pitch: -pose.pitch, heading: -pose.heading }
}

fn on_course(swim: Swim, seat: Int, progress: F64) -> Pose {
  (from, to) =
    (in_meters(swim.from_x) + berth(swim.from, seat), in_meters(swim.to_x) + berth(swim.to, seat))
  dip = 7.0 + 1.3 * F64(seat)
  level = lerp(resting_depth(swim.from, seat), resting_depth(swim.to, seat), progress)

  // The path is steep at each end, to get through the holes, and flat between them.
  edge = 2.0 * progress - 1.0
  Pose {
    x: lerp(from, to, progress),
    depth: level + dip * (1.0 - edge.powi(8)),
    pitch: (dip * 16.0 * edge.powi(7) / max((to - from).abs(), 1.0)).atan().clamp(-0.9, 1.2),
    heading: if swim.to_x >= swim.from_x { 1.0 } else { -1.0 },
    effort: 2.2,
  }
}

// How far from the middle of a hole, or from the edge of the ice, a follower rests.
fn berth(hole: Int, seat: Int) -> F64 {
  if hole == bay { return -3.0 - 3.6 * F64(seat) }
  if hole == sea { return 8.0 + 3.6 * F64(seat) }
  (0.8 + 0.9 * F64(seat / 2)) * (if seat % 2 == 0 { -1.0 } else { 1.0 })
}

fn resting_depth(hole: Int, seat: Int) -> F64 {
  if is_bay_or_sea(hole) { -2.7 + 2.2 * F64(seat % 2) } else { -3.8 + 0.6 * F64(seat / 2) }
}
