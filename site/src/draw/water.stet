// The sea under the ice, with the shafts of light that tell how thick it is.
import browser
import ../rules/crossing { Crossing }
import ./color { rgb }
import ./pack
import ./pen { Pen, Point, fade, fill_disc, fill_shape }
import ./scene { Scene, scatter, swell }

// The shafts lean away from the sun by this much for each pixel down.
const lean = 0.2

pub fn draw(pen: Pen, scene: Scene, crossing: Crossing) {
  (top, depth) = (scene.surface(), scene.height - scene.surface())
  pen.fill_style = scene.lit(0x0c3a5e).css()
  pen.fill_rect(0, top, scene.width, depth)
  draw_shafts(pen, scene, crossing)

  (blue, deep) = (scene.lit(0x0f466e), scene.lit(0x082846))
  pen.fill_style =
    fade(pen, top, scene.height, [blue.css(0.0), blue.css(0.55), blue.css(0.86), deep.css()])
  pen.fill_rect(0, top, scene.width, depth)

  pen.fill_style = scene.lit(0x08294a).css(0.7)
  draw_seabed(pen, scene, 0.3, 0.86)
  pen.fill_style = rgb(0x051a31).css()
  draw_seabed(pen, scene, 0.6, 0.93)
  draw_plankton(pen, scene)
}

fn draw_shafts(pen: Pen, scene: Scene, crossing: Crossing) {
  span = scene.width + scene.height * lean
  shafts = pen.create_linear_gradient(0, 0, span, 0)
  color = scene.lit(0x7becff)
  left = (scene.center - scene.width / scene.scale() / 2.0).floor()
  for step in 0..=(span / scene.scale()).to_int_clamped() + 1 {
    place = left + F64(step)
    shimmer = 0.8
      + 0.12 * swell(place * 0.5 + scene.seconds() * 0.5)
      + 0.1 * swell(place * 0.37 - scene.seconds() * 0.7)
    light = pack.light_at(scene, crossing, place)
    shafts.add_color_stop(
      (scene.x(place) / span).clamp(0.0, 1.0),
      color.css(light.pow(1.6) * shimmer),
    )
  }

  pen.save()
  pen.transform(1, 0, -lean, 1, lean * scene.ceiling(), 0)
  pen.fill_style = shafts
  pen.fill_rect(-20, scene.surface(), span + 20.0, scene.height)
  pen.restore()
}

fn draw_seabed(pen: Pen, scene: Scene, nearness: F64, level: F64) {
  var floor: List<Point> = [(scene.width, scene.height), (0.0, scene.height)]
  for step in 0..=80 {
    x = scene.width * F64(step) / 80.0
    place = x / scene.scale() + scene.center * nearness
    floor.push((x, scene.height * level + 3.5 * scene.scale() * swell(place * 0.07 + level * 50.0)))
  }

  fill_shape(pen, floor)
}

fn draw_plankton(pen: Pen, scene: Scene) {
  pen.fill_style = "rgb(200 240 255 / 0.22)"
  for speck in 0..90 {
    nearness = 0.4 + scatter(speck, 1)
    x = (scatter(speck, 2) * scene.width - scene.center * scene.scale() * nearness).floor_mod(
      scene.width
    )
    sunk = (scatter(speck, 3) + scene.seconds() * 0.006 * nearness).floor_mod(1.0)
    fill_disc(pen, x, scene.ceiling() + sunk * (scene.height - scene.ceiling()), nearness * 1.2)
  }
}
