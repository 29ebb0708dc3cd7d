// The marks on holes that are at risk.
import browser
import ../rules/hole { Hole, radius }
import ../rules/units { in_meters }
import ./pen { Pen, draw_tag, fill_shape, set_font }
import ./scene { Scene }

const red = "#e0143c"

// A hole that's this near to the screen's edge has its clock cut off, so it counts as out of sight.
const margin = 22.0

pub fn draw(pen: Pen, scene: Scene, holes: [Hole], now: Int) {
  for hole in holes {
    place = scene.place_of_hole(hole)
    if scene.shows(place) { draw_mark(pen, scene, scene.x(place)) }
  }

  for (x, texts) in edge_tags(scene, holes, now) {
    for row, text in texts {
      draw_tag(pen, text, x, scene.ceiling() + 28.0 + 24.0 * F64(row), red, "#fff")
    }
  }
}

// Where the tags go at the left edge and the right, and what they say.
fn edge_tags(scene: Scene, holes: [Hole], now: Int) -> List<(F64, List<Text>)> {
  left = holes.filter(hole => scene.x(scene.place_of_hole(hole)) < margin)
  right = holes.filter(hole => scene.x(scene.place_of_hole(hole)) > scene.width - margin)

  // A tag's middle is `inset` from the edge. On a narrow screen, the ring would cover a long one.
  (inset, verb) = if scene.layout().is_narrow { (34.0, "") } else { (62.0, "Renew, ") }
  [
    (inset, left.map(hole => "← {verb}{hole.seconds_left(now)} s")),
    (scene.width - inset, right.map(hole => "{verb}{hole.seconds_left(now)} s →")),
  ]
}

// A frame around the hole, and a warning sign below it that's clear of the whale's ring.
fn draw_mark(pen: Pen, scene: Scene, x: F64) {
  (half, top) = (in_meters(radius) * scene.scale() + 3.0, scene.surface() - 7.0)
  pen.begin_path()
  pen.round_rect(x - half, top, 2.0 * half, scene.ceiling() + 5.0 - top, 6)
  pen.move_to(x, scene.ceiling() + 5.0)
  pen.line_to(x, scene.ceiling() + 54.0)
  for (color, width) in [("#fff", 6.0), (red, 4.0)] {
    pen.stroke_style = color
    pen.line_width = width
    pen.stroke()
  }

  y = scene.ceiling() + 78.0
  pen.fill_style = red
  fill_shape(pen, [(x, y - 28.0), (x + 16.0, y), (x - 16.0, y)])
  pen.close_path()
  pen.stroke_style = "#fff"
  pen.line_width = 1.5
  pen.stroke()
  set_font(pen, 17.0, weight: 800)
  pen.fill_style = "#fff"
  pen.fill_text("!", x, y - 9.0)
}
