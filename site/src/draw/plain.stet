// The top of the ice and the water, which run back to the horizon.
import browser
import ../rules/crossing { Crossing }
import ../rules/hole { Hole, radius }
import ../rules/ice { Slab }
import ../rules/units { in_meters }
import ./pack { holes_in_view, is_ridge, opening }
import ./pen { Pen, Point, fade, fill_oval, fill_shape, trace_lines }
import ./scene { Scene, scatter, swell }

pub fn draw(pen: Pen, scene: Scene, crossing: Crossing) {
  (far, near) = (scene.horizon(), scene.surface())
  pen.fill_style = fade(pen, far, near, [scene.lit(0x9cc3dc).css(), scene.lit(0x2a7fae).css()])
  pen.fill_rect(0, far, scene.width, near - far)
  draw_glitter(pen, scene)

  shores = shore(scene, crossing.ice.bay_edge()) + shore(scene, crossing.ice.sea_edge()).reversed()
  pen.save()
  trace_lines(pen, shores)
  pen.clip()
  pen.fill_style = fade(pen, far, near, [scene.lit(0xf3e3df).css(), scene.lit(0xe9f4fc).css()])
  pen.fill_rect(0, far, scene.width, near - far)
  draw_wind_marks(pen, scene, crossing.ice.slabs)
  holes = holes_in_view(scene, crossing)
  for hole in holes { draw_pool(pen, scene, hole) }
  pen.restore()
  draw_heaps(pen, scene, crossing.ice.slabs, holes)
}

fn draw_heaps(pen: Pen, scene: Scene, slabs: [Slab], holes: [Hole]) {
  for index, slab in slabs {
    place = scene.place_of_slab(slab)
    if not scene.shows(place) { continue }

    // Whatever lay on or beside a hole fell in when it was made.
    if holes.any(hole => (scene.place_of_hole(hole) - place).abs() < in_meters(radius) + 3.0) {
      continue
    }

    if is_ridge(slab) { draw_blocks(pen, scene, slab, index) }
    if slab.snow > 30 and index % 2 == 0 { draw_drift(pen, scene, slab, index) }
  }
}

// A point on top of the ice or the water. `distance` runs from 0 in front to 1 at the horizon.
fn on_top(scene: Scene, place: F64, distance: F64) -> Point {
  x = scene.width / 2.0 + (scene.x(place) - scene.width / 2.0) * (1.0 - 0.6 * distance)
  (x, scene.surface() + (scene.horizon() - scene.surface()) * distance)
}

fn shore(scene: Scene, edge: Hole) -> List<Point> {
  place = scene.place_of_hole(edge)
  List.filled_by(13, i => on_top(scene, place + F64(i) * swell(F64(i) * 1.3), F64(i) / 12.0))
}

fn draw_glitter(pen: Pen, scene: Scene) {
  pen.fill_style = scene.lit(0xfff2dc).css(0.45)
  for glint in 0..60 {
    distance = scatter(glint, 4)
    shift = scene.center * scene.scale() * (1.0 - 0.6 * distance)
    x = (scatter(glint, 5) * scene.width - shift).floor_mod(scene.width)
    length = scene.scale() * (1.0 + (scene.seconds() * 1.5 + F64(glint)).sin()) * (1.2 - distance)
    fill_oval(pen, x, on_top(scene, 0.0, distance).1, length, 0.7)
  }
}

fn draw_wind_marks(pen: Pen, scene: Scene, slabs: [Slab]) {
  pen.fill_style = scene.lit(0xa9bfe0).css(0.4)
  for index, slab in slabs {
    if not scene.shows(scene.place_of_slab(slab), margin: 90.0) { continue }
    distance = 0.1 + 0.88 * scatter(index, 6)
    (x, y) = on_top(scene, scene.place_of_slab(slab), distance)
    size = scene.scale() * (1.15 - distance) * (0.5 + scatter(index, 7))
    fill_oval(pen, x, y, size * 3.2, size * 0.13)
  }
}

// Young ice fills a hole from its rim, and leaves a gray scar.
fn draw_pool(pen: Pen, scene: Scene, hole: Hole) {
  (x, y) = (scene.x(scene.place_of_hole(hole)), scene.surface())
  open = opening(scene, hole) * scene.scale()
  scar = in_meters(radius) * scene.scale() * 1.12
  pen.fill_style = scene.lit(0xb4d3e6).css()
  fill_oval(pen, x, y, scar, scar * 0.36)
  pen.fill_style = scene.lit(0x2a7fae).css()
  fill_oval(pen, x, y, open, open * 0.34)
}

fn draw_blocks(pen: Pen, scene: Scene, slab: Slab, index: Int) {
  (x, y, scale) = (scene.x(scene.place_of_slab(slab)), scene.surface() - 2.0, scene.scale())
  peak = (x + (scatter(index, 8) - 0.5) * scale * 2.0, y - (1.8 + 2.4 * scatter(index, 9)) * scale)
  pen.fill_style = scene.lit(0x93b1d8).css()
  fill_shape(pen, [(x - 2.2 * scale, y), peak, (x + 2.2 * scale, y)])
  pen.fill_style = scene.lit(0xfdf8f4).css()
  fill_shape(pen, [(x + 0.2 * scale, y), peak, (x + 2.2 * scale, y)])
}

fn draw_drift(pen: Pen, scene: Scene, slab: Slab, index: Int) {
  (x, y, scale) = (scene.x(scene.place_of_slab(slab)), scene.surface() - 2.0, scene.scale())
  top = y - F64(slab.snow) / 55.0 * (2.4 + 1.4 * scatter(index, 8)) * scale
  pen.fill_style =
    fade(pen, top, y, [0xffffff, 0xf4f8ff, 0xa3bde6].map(code => scene.lit(code).css()))
  pen.begin_path()
  pen.move_to(x - 5.0 * scale, y)
  pen.bezier_curve_to(x - scale, top, x + 2.0 * scale, top, x + 4.5 * scale, y)
  pen.fill()
  pen.stroke_style = scene.lit(0x93b1d8).css()
  pen.line_width = 1
  pen.stroke()
}
