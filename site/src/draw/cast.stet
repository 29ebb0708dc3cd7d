// What the picture remembers from one frame to the next.
import ../rules/crossing { Crossing }
import ./color { lerp }
import ./pose { Pose, easing }
import ./scene { Scene }

// `lead` is how far ahead of the whale the camera looks.
pub data Cast { whale: Pose, followers: List<Pose> = [], lead: F64 = 0.0 }

pub fn Cast.new(crossing: Crossing) -> Cast { Cast { whale: pose.of_whale(crossing, 0.0) } }

// Brings the poses up to date, and returns the scene to draw them in.
pub fn Cast.stage(
  edit self,
  crossing: Crossing,
  ahead: F64,
  seconds: F64,
  size: (F64, F64),
  footer: F64,
) -> Scene {
  @whale.follow(pose.of_whale(crossing, ahead), seconds)
  @lead = lerp(@lead, 2.0 * @whale.heading, easing(1.5, seconds))
  scene = Scene {
    width: size.0,
    height: size.1,
    center: @whale.x + @lead,
    time: F64(crossing.now()) + ahead,
    dusk: min(F64(crossing.now()) / F64(crossing.level.daylight), 1.0),
    footer,
  }

  for seat, follower in crossing.party.followers {
    goal = pose.of_follower(scene, crossing, follower, seat)
    if seat < @followers.size {
      @followers[seat].follow(goal, seconds)
    } else {
      @followers.push(goal)
    }
  }

  scene
}
