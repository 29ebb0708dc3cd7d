// The pack ice: its snowy top, which runs back to the horizon, and its lit underside.
import browser
import ../rules/crossing { Crossing }
import ../rules/hole { Hole, radius }
import ../rules/ice { Slab, light_through }
import ../rules/units { in_meters, in_seconds, meter }
import ./color { ice_shade }
import ./pen { Pen, Point, fade, fill_oval, fill_shape, trace_lines }
import ./scene { Scene, drawn_thickness, scatter, swell }

// The thickness from which ice is drawn piled up, as a ridge.
const ridge_thickness = 150

// Half of a hole's width in meters, which shrinks to nothing as it freezes.
pub fn opening(scene: Scene, hole: Hole) -> F64 {
  0.85 * max(in_seconds(hole.closes_at) - scene.seconds(), 0.0).sqrt()
}

// The holes that the whale has made, leaving out the bay and the sea.
pub fn holes_in_view(scene: Scene, crossing: Crossing) -> List<Hole> {
  crossing.party.holes[2..].filter(hole => scene.shows(scene.place_of_hole(hole)))
}

// How much daylight comes down at this place, from 0 to 1.
pub fn light_at(scene: Scene, crossing: Crossing, place: F64) -> F64 {
  x = (place * F64(meter)).to_int_clamped()
  slab = crossing.ice.slab_over(x, crossing.now()) else return 0.92
  var light = slab.light()
  for hole in crossing.party.holes[2..] {
    nearness = opening(scene, hole) - (scene.place_of_hole(hole) - place).abs()
    light = max(light, min(nearness * 0.5 + 0.5, 1.1))
  }

  light
}

pub fn draw_top(pen: Pen, scene: Scene, crossing: Crossing) {
  (far, near) = (scene.horizon(), scene.surface())
  pen.fill_style = fade(pen, far, near, [scene.lit(0x9cc3dc).css(), scene.lit(0x2a7fae).css()])
  pen.fill_rect(0, far, scene.width, near - far)
  draw_glitter(pen, scene)

  shores = shore(scene, crossing.ice.bay_edge()) + shore(scene, crossing.ice.sea_edge()).reversed()
  pen.save()
  trace_lines(pen, shores)
  pen.clip()
  pen.fill_style = fade(pen, far, near, [scene.lit(0xf3e3df).css(), scene.lit(0xe9f4fc).css()])
  pen.fill_rect(0, far, scene.width, near - far)
  draw_wind_marks(pen, scene, crossing.ice.slabs)
  for hole in holes_in_view(scene, crossing) { draw_pool(pen, scene, hole) }
  pen.restore()

  for index, slab in crossing.ice.slabs {
    if scene.shows(scene.place_of_slab(slab)) { draw_heap(pen, scene, slab, index) }
  }
}

// A point on top of the ice or the water. `distance` runs from 0 in front to 1 at the horizon.
fn on_top(scene: Scene, place: F64, distance: F64) -> Point {
  x = scene.width / 2.0 + (scene.x(place) - scene.width / 2.0) * (1.0 - 0.6 * distance)
  (x, scene.surface() + (scene.horizon() - scene.surface()) * distance)
}

fn shore(scene: Scene, edge: Hole) -> List<Point> {
  place = scene.place_of_hole(edge)
  List.filled_by(13, i => on_top(scene, place + F64(i) * swell(F64(i) * 1.3), F64(i) / 12.0))
}

fn draw_glitter(pen: Pen, scene: Scene) {
  pen.fill_style = scene.lit(0xfff2dc).css(0.45)
  for glint in 0..60 {
    distance = scatter(glint, 4)
    shift = scene.center * scene.scale() * (1.0 - 0.6 * distance)
    x = (scatter(glint, 5) * scene.width - shift).floor_mod(scene.width)
    length = scene.scale() * (1.0 + (scene.seconds() * 1.5 + F64(glint)).sin()) * (1.2 - distance)
    fill_oval(pen, x, on_top(scene, 0.0, distance).1, length, 0.7)
  }
}

fn draw_wind_marks(pen: Pen, scene: Scene, slabs: [Slab]) {
  pen.fill_style = scene.lit(0xa9bfe0).css(0.4)
  for index, slab in slabs {
    if not scene.shows(scene.place_of_slab(slab), margin: 90.0) { continue }
    distance = 0.1 + 0.88 * scatter(index, 6)
    (x, y) = on_top(scene, scene.place_of_slab(slab), distance)
    size = scene.scale() * (1.15 - distance) * (0.5 + scatter(index, 7))
    fill_oval(pen, x, y, size * 3.2, size * 0.13)
  }
}

// Young ice fills a hole from its rim, and leaves a gray scar.
fn draw_pool(pen: Pen, scene: Scene, hole: Hole) {
  (x, y) = (scene.x(scene.place_of_hole(hole)), scene.surface())
  open = opening(scene, hole) * scene.scale()
  scar = max(in_meters(radius) * scene.scale(), open) * 1.15
  pen.fill_style = scene.lit(0xb4d3e6).css()
  fill_oval(pen, x, y, scar, scar * 0.36)
  pen.fill_style = scene.lit(0x2a7fae).css()
  fill_oval(pen, x, y, open, open * 0.34)
}

// A ridge has blocks piled on it, and deep snow lies in a soft drift.
fn draw_heap(pen: Pen, scene: Scene, slab: Slab, index: Int) {
  (x, y, scale) = (scene.x(scene.place_of_slab(slab)), scene.surface() - 2.0, scene.scale())
  if slab.thickness > ridge_thickness {
    peak =
      (x + (scatter(index, 8) - 0.5) * scale * 2.0, y - (1.8 + 2.4 * scatter(index, 9)) * scale)
    pen.fill_style = scene.lit(0x93b1d8).css()
    fill_shape(pen, [(x - 2.2 * scale, y), peak, (x + 2.2 * scale, y)])
    pen.fill_style = scene.lit(0xfdf8f4).css()
    fill_shape(pen, [(x + 0.2 * scale, y), peak, (x + 2.2 * scale, y)])
  } else if slab.snow > 30 and index % 2 == 0 {
    height = F64(slab.snow) / 55.0 * (1.5 + scatter(index, 8)) * scale
    pen.fill_style =
      fade(pen, y - height, y, [scene.lit(0xffffff).css(), scene.lit(0xb9cdea).css()])
    pen.begin_path()
    pen.move_to(x - 5.0 * scale, y)
    pen.bezier_curve_to(
      x - scale,
      y - height * 1.3,
      x + 2.0 * scale,
      y - height * 1.3,
      x + 4.5 * scale,
      y,
    )
    pen.fill()
  }
}

// This goes over the swimmers, so that their heads show only in the holes.
pub fn draw_underside(pen: Pen, scene: Scene, crossing: Crossing) {
  slabs = crossing.ice.slabs.filter(slab => scene.shows(scene.place_of_slab(slab)))
  if slabs.size < 2 { return }
  holes = holes_in_view(scene, crossing)
  pen.save()
  for hole in holes { clip_around(pen, scene, hole) }

  (left, right) = (slab_x(scene, slabs[0]), slab_x(scene, slabs[slabs.size - 1]))
  top = scene.surface()
  trace_lines(pen, slabs.map(slab => keel(scene, slab)) + [(right, top - 3.0), (left, top - 3.0)])
  shades = pen.create_linear_gradient(left, 0, right, 0)
  for slab in slabs {
    shades.add_color_stop(
      (slab_x(scene, slab) - left) / (right - left),
      ice_shade(slab.light()).css(),
    )
  }

  pen.fill_style = shades
  pen.fill()
  pen.stroke_style = "rgb(210 250 255 / 0.35)"
  pen.line_width = 1
  pen.stroke()
  pen.clip()
  for hole in holes { draw_young_ice(pen, scene, hole) }
  draw_grain(pen, scene, slabs)
  pen.fill_style = scene.lit(0xffffff).css()
  pen.fill_rect(left, top - 3.0, right - left, 3.0 + 0.3 * scene.scale())
  pen.restore()
}

fn slab_x(scene: Scene, slab: Slab) -> F64 { scene.x(scene.place_of_slab(slab)) }

fn keel(scene: Scene, slab: Slab) -> Point {
  roughness = scatter(slab.origin / meter)
  sag = if slab.thickness > ridge_thickness {
    0.6 + 1.8 * roughness
  } else {
    0.45 * roughness - 0.2
  }

  (slab_x(scene, slab), scene.ceiling() + sag * scene.scale())
}

// Keeps what's drawn next out of a hole, whose sides are jagged.
fn clip_around(pen: Pen, scene: Scene, hole: Hole) {
  (x, open) = (scene.x(scene.place_of_hole(hole)), opening(scene, hole) * scene.scale())
  if open == 0.0 { return }
  thickness = drawn_thickness * scene.scale()
  side = [(1.0, -0.3), (1.0, 0.1), (0.88, 0.35), (1.02, 0.6), (0.95, 0.8), (1.25, 1.2), (1.3, 2.0)]
  right = side.map(((out, down)) => (x + open * out, scene.surface() + thickness * down))
  left = side.map(((out, down)) => (x - open * out, scene.surface() + thickness * down * 0.92))
  trace_lines(pen, right + left.reversed())
  pen.close_path()
  pen.rect(0, 0, scene.width, scene.height)
  pen.clip(:evenodd)
}

fn draw_young_ice(pen: Pen, scene: Scene, hole: Hole) {
  skin = hole.skin_at(scene.time.to_int_clamped())
  light = light_through(max(skin, 10))
  half = in_meters(radius) * scene.scale()
  pen.fill_style = ice_shade(light).css()
  pen.fill_rect(
    scene.x(scene.place_of_hole(hole)) - half,
    scene.surface(),
    half * 2.0,
    scene.height,
  )
}

fn draw_grain(pen: Pen, scene: Scene, slabs: [Slab]) {
  pen.fill_style = "rgb(255 255 255 / 0.09)"
  for slab in slabs {
    (x, bottom) = keel(scene, slab)
    slant = (scatter(slab.origin / meter, 1) - 0.5) * 3.0 * scene.scale()
    fill_shape(pen, [
      (x, bottom),
      (x + slant, scene.surface()),
      (x + slant * 0.4 + scene.scale(), scene.surface()),
    ])
  }
}
