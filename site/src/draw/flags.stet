// The followers' flags, and the holes' clocks that stand among them.
import browser
import ../rules/crossing { Crossing }
import ../rules/flag { Flag, flags_of }
import ../rules/units { in_meters }
import ./color { ink, tag_color }
import ./pack
import ./pen { Pen, draw_tag, draw_whole_tag, fill_shape, trace_lines }
import ./scene { Scene }

// A hole's clock turns to a warning when it has fewer seconds left than this.
const few_seconds = 8

// The nearest flag has a dashed line, a tall pole, a foot and a name. The clocks and the other
// flags pass in front of its pole, and behind its foot.
pub fn draw(pen: Pen, scene: Scene, crossing: Crossing) {
  flags = flags_of(crossing)
  nearest = flags.first() else return draw_clocks(pen, scene, crossing)
  x = scene.x(in_meters(nearest.x))
  draw_dashed_line(pen, scene, nearest, crossing)
  draw_pole(pen, scene, x, name_row(scene))
  draw_clocks(pen, scene, crossing)
  for flag in reverse flags[1..] { draw_small_flag(pen, scene, flag) }
  draw_foot(pen, scene, nearest, x)
  draw_name(pen, scene, nearest, x)
}

// The holes' clocks and the flag's name each have a row of their own, so they never meet.
fn clock_row(scene: Scene) -> F64 { (scene.surface() - 2.6 * scene.scale()).round() - 12.0 }
fn name_row(scene: Scene) -> F64 { clock_row(scene) - 22.0 }

// A line along the stretch of ice in which a hole would help.
fn draw_dashed_line(pen: Pen, scene: Scene, flag: Flag, crossing: Crossing) {
  (start, end) = flag.dashed_line(crossing.party.holes, crossing.now())
  y = scene.ceiling() + 7.0
  pen.stroke_style = tag_color(flag.beluga)
  pen.line_width = 2

  // Dashes of 7 pixels and gaps of 6 are fitted to its length, so that there's a dash at each end.
  length = in_meters(end - start) * scene.scale()
  unit = length / (13.0 * (length / 13.0).round() + 7.0)
  pen.set_line_dash([7.0 * unit, 6.0 * unit])
  trace_lines(pen, [(scene.x(in_meters(end)), y), (scene.x(in_meters(start)), y)])
  pen.stroke()
  pen.set_line_dash(List<F64>())
}

fn draw_pole(pen: Pen, scene: Scene, x: F64, top: F64) {
  pen.stroke_style = ink
  pen.line_width = 1.5
  trace_lines(pen, [(x, top), (x, scene.surface())])
  pen.stroke()
}

fn draw_clocks(pen: Pen, scene: Scene, crossing: Crossing) {
  for hole in pack.holes_in_view(scene, crossing) {
    if not hole.is_open_at(crossing.now()) { continue }
    seconds = hole.seconds_left(crossing.now())
    paper = if seconds < few_seconds { "#b8402c" } else { "rgb(8 32 58 / 0.72)" }
    x = scene.x(scene.place_of_hole(hole))
    draw_tag(pen, "{seconds} s", x, clock_row(scene), paper, "#fff")
  }
}

fn draw_small_flag(pen: Pen, scene: Scene, flag: Flag) {
  (x, top) = (scene.x(in_meters(flag.x)), scene.surface() - 20.0)
  draw_pole(pen, scene, x, top)
  pen.fill_style = tag_color(flag.beluga)
  fill_shape(pen, [(x, top), (x - 13.0, top + 5.0), (x, top + 10.0)])
  pen.stroke()
}

// The foot goes down through the ice, and past the dashed line.
fn draw_foot(pen: Pen, scene: Scene, flag: Flag, x: F64) {
  pen.fill_style = tag_color(flag.beluga)
  pen.fill_rect(x - 1.5, scene.surface(), 3, scene.ceiling() - scene.surface() + 14.0)
}

// The name stays at the edge of the screen when the flag itself is out of sight.
fn draw_name(pen: Pen, scene: Scene, flag: Flag, x: F64) {
  name = "{flag.beluga.title}'s limit"
  text = if x < 0.0 { "← {name}" } else if x > scene.width { "{name} →" } else { name }
  draw_whole_tag(pen, text, x, name_row(scene), tag_color(flag.beluga), ink)
}
