// What helps the player to choose: the whale's aim, the followers' limits and the holes' clocks.
import browser
import ../rules/aim { path_to_ice }
import ../rules/crossing { Crossing }
import ../rules/forecast { Forecast }
import ../rules/ice { light_through }
import ../rules/outlook { Limit, limits }
import ../rules/units { in_meters }
import ./alarms
import ./cast { Cast }
import ./color { ice_shade, tag_color }
import ./pack
import ./pen { Pen, draw_tag, draw_whole_tag, fill_disc, fill_shape, set_font, trace_lines }
import ./scene { Scene }

const ink = "#08203a"
const ring_radius = 17.0

// A hole's tag turns to a warning when it has fewer seconds left than this.
const few_seconds = 8

pub fn draw(pen: Pen, scene: Scene, crossing: Crossing, forecast: Forecast, cast: Cast) {
  flags = limits(crossing)
  if flags.first() is some(limit) {
    draw_span(pen, scene, limit, crossing)

    // The tall pole passes behind the clocks.
    draw_pole(pen, scene, scene.x(in_meters(limit.to)), name_row(scene))
  }

  draw_times_left(pen, scene, crossing)
  for rank, limit in reverse flags {
    if rank == 0 { draw_pressing_limit(pen, scene, limit) } else { draw_pennant(pen, scene, limit) }
  }

  at_risk = forecast.holes_at_risk(crossing).map(hole => crossing.party.holes[hole])
  alarms.draw(pen, scene, at_risk, crossing.now())
  draw_dots(pen, scene, crossing, cast)
  if crossing.is_light() { draw_aim(pen, scene, crossing, cast) }
}

// A swimmer has a dot of its color, which matches its flag and its card.
fn draw_dots(pen: Pen, scene: Scene, crossing: Crossing, cast: Cast) {
  for seat, follower in crossing.party.followers {
    pose = cast.followers[seat]
    if follower.status() != :traveling { continue }
    pen.fill_style = tag_color(follower.beluga)
    fill_disc(pen, scene.x(pose.x), scene.y(pose.depth) - 1.1 * scene.scale() - 3.0, 3.5)
  }
}

// The holes' clocks and the flag's name each have a row of their own, so they never meet.
fn clock_row(scene: Scene) -> F64 { (scene.surface() - 2.6 * scene.scale()).round() - 12.0 }
fn name_row(scene: Scene) -> F64 { clock_row(scene) - 22.0 }

fn draw_times_left(pen: Pen, scene: Scene, crossing: Crossing) {
  for hole in pack.holes_in_view(scene, crossing) {
    if not hole.is_open_at(crossing.now()) { continue }
    seconds = hole.seconds_left(crossing.now())
    paper = if seconds < few_seconds { "#b8402c" } else { "rgb(8 32 58 / 0.72)" }
    x = scene.x(scene.place_of_hole(hole))
    draw_tag(pen, "{seconds} s", x, clock_row(scene), paper, "#fff")
  }
}

// A line along the stretch of ice in which the next hole is needed.
fn draw_span(pen: Pen, scene: Scene, limit: Limit, crossing: Crossing) {
  (start, end) = limit.line(crossing.party.holes, crossing.now())
  y = scene.ceiling() + 7.0
  pen.stroke_style = tag_color(limit.beluga)
  pen.line_width = 2

  // Dashes of 7 pixels and gaps of 6 are fitted to its length, so that there's a dash at each end.
  length = in_meters(end - start) * scene.scale()
  unit = length / (13.0 * (length / 13.0).round() + 7.0)
  pen.set_line_dash([7.0 * unit, 6.0 * unit])
  trace_lines(pen, [(scene.x(in_meters(end)), y), (scene.x(in_meters(start)), y)])
  pen.stroke()
  pen.set_line_dash(List<F64>())
}

// Its name stays at the edge of the screen when the flag itself is out of sight.
fn draw_pressing_limit(pen: Pen, scene: Scene, limit: Limit) {
  x = scene.x(in_meters(limit.to))
  (name, color) = ("{limit.beluga.title}'s limit", tag_color(limit.beluga))
  pen.fill_style = color
  pen.fill_rect(x - 1.5, scene.surface(), 3, scene.ceiling() - scene.surface() + 14.0)
  text = if x < 0.0 { "← {name}" } else if x > scene.width { "{name} →" } else { name }
  draw_whole_tag(pen, text, x, name_row(scene), color, ink)
}

fn draw_pennant(pen: Pen, scene: Scene, limit: Limit) {
  (x, top) = (scene.x(in_meters(limit.to)), scene.surface() - 20.0)
  draw_pole(pen, scene, x, top)
  pen.fill_style = tag_color(limit.beluga)
  fill_shape(pen, [(x, top), (x - 13.0, top + 5.0), (x, top + 10.0)])
  pen.stroke()
}

fn draw_pole(pen: Pen, scene: Scene, x: F64, top: F64) {
  pen.stroke_style = ink
  pen.line_width = 1.5
  trace_lines(pen, [(x, top), (x, scene.surface())])
  pen.stroke()
}

// The ring has the shade of the thickest bare ice that the blow would break.
fn draw_aim(pen: Pen, scene: Scene, crossing: Crossing, cast: Cast) {
  whale = crossing.whale
  path = path_to_ice(crossing)
  last = path.last() else return

  // The whale is drawn between ticks, so its path is moved along to match.
  shift = if whale.stroke == :diving { cast.whale.x - in_meters(whale.x) } else { 0.0 }
  (x, y) = (scene.x(in_meters(last.x) + shift), scene.ceiling() + ring_radius + 11.0)
  pen.fill_style = "rgb(225 250 255 / 0.55)"
  for step in reverse 0..path.size {
    if (path.size - step) % 4 != 0 { continue }
    dot_y = scene.y(in_meters(path[step].depth))
    if dot_y > y + ring_radius {
      fill_disc(pen, scene.x(in_meters(path[step].x) + shift), dot_y, 1.7)
    }
  }

  light = light_through(whale.blow())
  pen.fill_style = "#fff"
  fill_shape(pen, [(x, scene.ceiling() - 1.0), (x - 8.0, y - 13.0), (x + 8.0, y - 13.0)])
  fill_disc(pen, x, y, ring_radius + (if whale.stroke == :diving { 1.5 } else { 4.0 }))
  pen.fill_style = ice_shade(light).css()
  fill_disc(pen, x, y, ring_radius)
  set_font(pen, 13.0, weight: 700)
  pen.fill_style = if light > 0.5 { ink } else { "#fff" }
  pen.fill_text("{whale.blow()}", x, y + 0.5)
}
