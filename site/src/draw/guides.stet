// What helps the player to choose: the flags, the marks, the swimmers' dots and the whale's aim.
import browser
import ../rules/aim { path_to_ice }
import ../rules/crossing { Crossing }
import ../rules/forecast { Forecast }
import ../rules/ice { light_through }
import ../rules/units { in_meters }
import ./alarms
import ./cast { Cast }
import ./color { ice_shade, ink, tag_color }
import ./flags
import ./pen { Pen, fill_disc, fill_shape, set_font }
import ./scene { Scene }

const ring_radius = 17.0

pub fn draw(pen: Pen, scene: Scene, crossing: Crossing, forecast: Forecast, cast: Cast) {
  flags.draw(pen, scene, crossing)
  at_risk = forecast.holes_at_risk(crossing).map(hole => crossing.party.holes[hole])
  alarms.draw(pen, scene, at_risk, crossing.now())
  draw_dots(pen, scene, crossing, cast)
  if crossing.is_light() { draw_aim(pen, scene, crossing, cast) }
}

// A swimmer has a dot of its color, which matches its flag and its card.
fn draw_dots(pen: Pen, scene: Scene, crossing: Crossing, cast: Cast) {
  for seat, follower in crossing.party.followers {
    pose = cast.followers[seat]
    if follower.status() != :traveling { continue }
    pen.fill_style = tag_color(follower.beluga)
    fill_disc(pen, scene.x(pose.x), scene.y(pose.depth) - 1.1 * scene.scale() - 3.0, 3.5)
  }
}

// The ring has the shade of the thickest bare ice that the blow would break.
fn draw_aim(pen: Pen, scene: Scene, crossing: Crossing, cast: Cast) {
  whale = crossing.whale
  path = path_to_ice(crossing)
  last = path.last() else return

  // The whale is drawn between ticks, so its path is moved along to match.
  shift = if whale.stroke == :diving { cast.whale.x - in_meters(whale.x) } else { 0.0 }
  (x, y) = (scene.x(in_meters(last.x) + shift), scene.ceiling() + ring_radius + 11.0)
  pen.fill_style = "rgb(225 250 255 / 0.55)"
  for step in reverse 0..path.size {
    if (path.size - step) % 4 != 0 { continue }
    dot_y = scene.y(in_meters(path[step].depth))
    if dot_y > y + ring_radius {
      fill_disc(pen, scene.x(in_meters(path[step].x) + shift), dot_y, 1.7)
    }
  }

  light = light_through(whale.blow())
  pen.fill_style = "#fff"
  fill_shape(pen, [(x, scene.ceiling() - 1.0), (x - 8.0, y - 13.0), (x + 8.0, y - 13.0)])
  fill_disc(pen, x, y, ring_radius + (if whale.stroke == :diving { 1.5 } else { 4.0 }))
  pen.fill_style = ice_shade(light).css()
  fill_disc(pen, x, y, ring_radius)
  set_font(pen, 13.0, weight: 700)
  pen.fill_style = if light > 0.5 { ink } else { "#fff" }
  pen.fill_text("{whale.blow()}", x, y + 0.5)
}
