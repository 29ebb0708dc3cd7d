// What helps the player to choose: the whale's aim, each follower's limit and each hole's time
// left.
import browser
import ../rules/crossing { Crossing }
import ../rules/ice { light_through }
import ../rules/outlook { Limit, limits }
import ../rules/units { in_meters, second }
import ./cast { Cast }
import ./color { ice_shade, tag_color }
import ./pack
import ./pen { Pen, draw_tag, fill_disc, fill_shape, set_font, trace_lines }
import ./scene { Scene }

const ink = "#08203a"
const ring_radius = 17.0

// A hole's tag turns to a warning when it has fewer seconds left than this.
const few_seconds = 8

pub fn draw(pen: Pen, scene: Scene, crossing: Crossing, cast: Cast) {
  draw_times_left(pen, scene, crossing)
  for rank, limit in reverse limits(crossing) {
    if rank == 0 { draw_span(pen, scene, limit) }
    draw_flag(pen, scene, limit, rank)
  }

  for seat, follower in crossing.party.followers {
    pose = cast.followers[seat]
    if follower.place is :traveling(_) and pose.pitch.abs() < 0.3 {
      set_font(pen, 11.0)
      pen.fill_style = tag_color(follower.beluga)
      pen.fill_text(
        follower.beluga.title,
        scene.x(pose.x - 2.0 * pose.heading),
        scene.y(pose.depth) - 1.4 * scene.scale() - 5.0,
      )
    }
  }

  if crossing.is_light() { draw_aim(pen, scene, crossing, cast) }
}

fn draw_times_left(pen: Pen, scene: Scene, crossing: Crossing) {
  for hole in pack.holes_in_view(scene, crossing) {
    if not hole.is_open_at(crossing.now()) { continue }
    seconds = (hole.closes_at - crossing.now()).ceil_div(second)
    paper = if seconds < few_seconds { "#b8402c" } else { "rgb(8 32 58 / 0.72)" }
    y = scene.surface() - 2.6 * scene.scale() - 12.0
    draw_tag(pen, "{seconds} s", scene.x(scene.place_of_hole(hole)), y, paper, "#fff")
  }
}

// A line along the stretch of ice in which the next hole is needed.
fn draw_span(pen: Pen, scene: Scene, limit: Limit) {
  y = scene.ceiling() + 7.0
  pen.stroke_style = tag_color(limit.beluga)
  pen.line_width = 2
  pen.set_line_dash([7.0, 6.0])
  trace_lines(pen, [(scene.x(in_meters(limit.to)), y), (scene.x(in_meters(limit.from)), y)])
  pen.stroke()
  pen.set_line_dash(List<F64>())
}

// The most pressing flag is the tallest, and has its follower's name.
fn draw_flag(pen: Pen, scene: Scene, limit: Limit, rank: Int) {
  (x, color) = (scene.x(in_meters(limit.to)), tag_color(limit.beluga))
  top = scene.surface() - (if rank == 0 { 40.0 } else { 20.0 })
  pen.stroke_style = ink
  pen.line_width = 1.5
  trace_lines(pen, [(x, top), (x, scene.surface())])
  pen.stroke()
  pen.fill_style = color
  if rank > 0 {
    fill_shape(pen, [(x, top), (x - 13.0, top + 5.0), (x, top + 10.0)])
    pen.stroke()
    return
  }

  pen.fill_rect(x - 1.5, scene.surface(), 3, scene.ceiling() - scene.surface() + 14.0)
  draw_tag(pen, "{limit.beluga.title}'s limit", x, top, color, ink)
}

// The ring has the shade of the thickest bare ice that the blow would break, to hold against the
// ice.
fn draw_aim(pen: Pen, scene: Scene, crossing: Crossing, cast: Cast) {
  whale = crossing.whale
  path = whale.path_up()
  last = path.last() else return

  // The whale is drawn between ticks, so its path is moved along to match.
  shift = if whale.stroke == :diving { cast.whale.x - in_meters(whale.x) } else { 0.0 }
  (x, y) = (scene.x(in_meters(last.x) + shift), scene.ceiling() + ring_radius + 11.0)
  pen.fill_style = "rgb(225 250 255 / 0.55)"
  for step in reverse 0..path.size {
    if (path.size - step) % 4 != 0 { continue }
    dot_y = scene.y(in_meters(path[step].depth))
    if dot_y > y + ring_radius {
      fill_disc(pen, scene.x(in_meters(path[step].x) + shift), dot_y, 1.7)
    }
  }

  light = light_through(whale.blow())
  pen.fill_style = "#fff"
  fill_shape(pen, [(x, scene.ceiling() - 1.0), (x - 8.0, y - 13.0), (x + 8.0, y - 13.0)])
  fill_disc(pen, x, y, ring_radius + (if whale.stroke == :diving { 1.5 } else { 4.0 }))
  pen.fill_style = ice_shade(light).css()
  fill_disc(pen, x, y, ring_radius)
  set_font(pen, 13.0, weight: 700)
  pen.fill_style = if light > 0.5 { ink } else { "#fff" }
  pen.fill_text("{whale.blow()}", x, y + 0.5)
}
