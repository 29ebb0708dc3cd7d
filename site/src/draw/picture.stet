// Paints a whole frame, from the back to the front.
import browser
import ../rules/crossing { Crossing }
import ../rules/forecast { Forecast }
import ./animals
import ./cast { Cast }
import ./effects
import ./guides
import ./pack
import ./pen { Pen }
import ./plain
import ./scene { Scene }
import ./sky
import ./water

pub fn draw(
  pen: Pen,
  scene: Scene,
  crossing: Crossing,
  forecast: Forecast,
  cast: Cast,
  has_guides: Bool,
) {
  sky.draw(pen, scene)
  water.draw(pen, scene, crossing)

  pen.save()
  if not window.match_media("(prefers-reduced-motion: reduce)").matches {
    pen.translate(effects.jolt(scene, crossing), 0)
  }

  plain.draw(pen, scene, crossing)
  animals.draw_bowhead(pen, scene, cast.whale)
  for seat, follower in crossing.party.followers {
    pose = cast.followers[seat]
    if scene.shows(pose.x) { animals.draw_beluga(pen, scene, pose, follower.beluga) }
  }

  pack.draw(pen, scene, crossing)
  effects.draw(pen, scene, crossing, cast)
  pen.restore()

  if has_guides {
    guides.draw(pen, scene, crossing, forecast, cast)
    effects.draw_verdict(pen, scene, crossing)
  }
}
