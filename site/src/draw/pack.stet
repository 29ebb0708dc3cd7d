// The pack ice in cross section, lit from above, with the holes that have been made in it.
import browser
import ../rules/crossing { Crossing }
import ../rules/hole { Hole, made_holes, radius }
import ../rules/ice { Slab, light_through, slab_width }
import ../rules/units { in_meters, in_seconds, meter }
import ../rules/whale { blow_from, deepest }
import ./color { ice_shade }
import ./pen { Pen, Point, fill_shape, trace_lines }
import ./scene { Scene, drawn_thickness, scatter }

// A ridge is ice that no blow can break.
pub fn is_ridge(slab: Slab) -> Bool { slab.thickness > blow_from(deepest) }

// Half of a hole's width in meters, which shrinks to nothing as it freezes. It's never drawn wider
// than the rules take it to be, or a blow could be stopped by ice that looked like water.
pub fn opening(scene: Scene, hole: Hole) -> F64 {
  min(0.72 * max(in_seconds(hole.closes_at) - scene.seconds(), 0.0).sqrt(), in_meters(radius))
}

pub fn holes_in_view(scene: Scene, crossing: Crossing) -> List<Hole> {
  made_holes(crossing.party.holes).filter(hole => scene.shows(scene.place_of_hole(hole)))
}

// How much daylight comes down at this place, from 0 to 1.
pub fn light_at(scene: Scene, crossing: Crossing, place: F64) -> F64 {
  x = (place * F64(meter)).to_int_clamped()
  slab = crossing.ice.slab_over(x, crossing.now()) else return 0.92
  var light = slab.light()
  for hole in made_holes(crossing.party.holes) {
    nearness = opening(scene, hole) - (scene.place_of_hole(hole) - place).abs()
    light = max(light, min(nearness * 0.5 + 0.5, 1.1))
  }

  light
}

// This goes over the swimmers, so that their heads show only in the holes.
pub fn draw(pen: Pen, scene: Scene, crossing: Crossing) {
  slabs = crossing.ice.slabs.filter(slab => scene.shows(scene.place_of_slab(slab)))
  if slabs.size < 2 { return }
  holes = holes_in_view(scene, crossing)
  pen.save()
  for hole in holes { clip_around(pen, scene, hole) }

  (left, right) = (slab_x(scene, slabs[0]), slab_x(scene, slabs[slabs.size - 1]))
  top = scene.surface()
  trace_lines(pen, slabs.map(slab => keel(scene, slab)) + [(right, top - 3.0), (left, top - 3.0)])
  shades = pen.create_linear_gradient(left, 0, right, 0)
  for i, slab in slabs {
    // Two slabs meet in the darker one's shade, so that neither looks thinner than it is.
    joint = min(slab.light(), slabs[max(i - 1, 0)].light())
    start = slab_x(scene, slab)
    middle = start + in_meters(slab_width) / 2.0 * scene.scale()
    for (x, light) in [(start, joint), (middle, slab.light())] {
      shades.add_color_stop(((x - left) / (right - left)).clamp(0.0, 1.0), ice_shade(light).css())
    }
  }

  pen.fill_style = shades
  pen.fill()
  pen.stroke_style = "rgb(210 250 255 / 0.35)"
  pen.line_width = 1
  pen.stroke()
  pen.clip()
  for hole in holes { draw_young_ice(pen, scene, hole) }
  draw_grain(pen, scene, slabs)
  pen.fill_style = scene.lit(0xffffff).css()
  pen.fill_rect(left, top - 3.0, right - left, 3.0 + 0.3 * scene.scale())
  pen.restore()
}

fn slab_x(scene: Scene, slab: Slab) -> F64 { scene.x(scene.place_of_slab(slab)) }

fn keel(scene: Scene, slab: Slab) -> Point {
  roughness = scatter(slab.origin / meter)
  sag = if is_ridge(slab) { 0.6 + 1.8 * roughness } else { 0.45 * roughness - 0.2 }

  (slab_x(scene, slab), scene.ceiling() + sag * scene.scale())
}

// Keeps what's drawn next out of a hole, whose sides are jagged.
fn clip_around(pen: Pen, scene: Scene, hole: Hole) {
  (x, open) = (scene.x(scene.place_of_hole(hole)), opening(scene, hole) * scene.scale())
  if open == 0.0 { return }
  thickness = drawn_thickness * scene.scale()
  side = [(1.0, -0.3), (1.0, 0.1), (0.88, 0.35), (1.02, 0.6), (0.95, 0.8), (1.25, 1.2), (1.3, 2.0)]
  right = side.map(((out, down)) => (x + open * out, scene.surface() + thickness * down))
  left = side.map(((out, down)) => (x - open * out, scene.surface() + thickness * down * 0.92))
  trace_lines(pen, right + left.reversed())
  pen.close_path()
  pen.rect(0, 0, scene.width, scene.height)
  pen.clip(:evenodd)
}

fn draw_young_ice(pen: Pen, scene: Scene, hole: Hole) {
  skin = hole.skin_at(scene.time.to_int_clamped())
  (x, half) = (scene.x(scene.place_of_hole(hole)), in_meters(radius) * scene.scale())
  pen.fill_style = ice_shade(light_through(max(skin, 10))).css()
  pen.fill_rect(x - half, scene.surface(), half * 2.0, scene.height)
}

// The grain is in shadow, since a bright streak would promise thinner ice than there is.
fn draw_grain(pen: Pen, scene: Scene, slabs: [Slab]) {
  pen.fill_style = "rgb(0 0 0 / 0.08)"
  for slab in slabs {
    (x, bottom) = keel(scene, slab)
    slant = (scatter(slab.origin / meter, 1) - 0.5) * 3.0 * scene.scale()
    fill_shape(pen, [
      (x, bottom),
      (x + slant, scene.surface()),
      (x + slant * 0.4 + scene.scale(), scene.surface()),
    ])
  }
}
