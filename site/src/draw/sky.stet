// The sky, whose sun is the clock, and the far shore.
import browser
import ./color { lerp, ramp, rgb }
import ./pen { Pen, Point, fade, fill_disc, fill_glow, fill_shape }
import ./scene { Scene, scatter, swell }

pub fn draw(pen: Pen, scene: Scene) {
  high = ramp([0x1b4586, 0x204b8c, 0x28407e, 0x232a5e, 0x080d26], scene.dusk)
  middle = ramp([0x5f94cc, 0x6e9bcb, 0x9c8ab8, 0x87598f, 0x172250], scene.dusk)
  low = ramp([0xffe6c7, 0xffe2b8, 0xffc48f, 0xff9670, 0x5b3f74], scene.dusk)
  pen.fill_style = fade(pen, 0.0, scene.horizon(), [high.css(), middle.css(), low.css()])
  pen.fill_rect(0, 0, scene.width, scene.horizon() + 1.0)

  night = (scene.dusk - 0.65) / 0.35
  if night > 0.0 {
    draw_stars(pen, scene, night)
    draw_aurora(pen, scene, night)
  }

  draw_sun(pen, scene)
  pen.fill_style = middle.mix(low, 0.25).css()
  draw_mountains(pen, scene, 0.04, 0.3)
  pen.fill_style = middle.mix(high, 0.35).css()
  draw_mountains(pen, scene, 0.09, 0.16)
}

fn draw_sun(pen: Pen, scene: Scene) {
  radius = scene.horizon() * 0.085
  x = scene.width * lerp(0.8, 0.9, scene.dusk)
  y = lerp(scene.horizon() * 0.62, scene.horizon() + radius, scene.dusk * scene.dusk)
  color = ramp([0xfffbea, 0xffedbf, 0xff8f5a], scene.dusk)
  fill_glow(pen, x, y, radius * 8.0, color.css(0.55), color.css(0.0))
  pen.fill_style = color.css()
  fill_disc(pen, x, y, radius)
}

fn draw_stars(pen: Pen, scene: Scene, night: F64) {
  for star in 0..70 {
    pen.fill_style = rgb(0xffffff).css(night * scatter(star, 1))
    fill_disc(pen, scene.width * scatter(star, 2), scene.horizon() * scatter(star, 3) * 0.8, 1.0)
  }
}

// The curtain is made of narrow strips, each of which fades upward from its hem.
fn draw_aurora(pen: Pen, scene: Scene, night: F64) {
  (violet, green, width) = (rgb(0xb07cff), rgb(0x6cffbf), 6.0)
  for strip in 0..=(scene.width / width).to_int_clamped() {
    along = F64(strip) * width / 230.0
    hem = scene.horizon() * (0.6 + 0.18 * swell(along + scene.seconds() * 0.15))
    glow = night * (0.3 + 0.25 * swell(along * 3.0 - scene.seconds() * 0.4))
    colors = [
      violet.css(0.0),
      violet.css(glow * 0.3),
      green.css(glow * 0.6),
      green.css(glow),
      green.css(0.0),
    ]
    pen.fill_style = fade(pen, hem - scene.horizon() * 0.55, hem, colors)
    pen.fill_rect(F64(strip) * width, 0, width, hem)
  }
}

// `nearness` is how fast the range slides by, and `height` is its share of the sky.
fn draw_mountains(pen: Pen, scene: Scene, nearness: F64, height: F64) {
  spacing = scene.horizon() * 0.17
  shift = scene.center * scene.scale() * nearness
  first = (shift / spacing).floor().to_int_clamped()
  var peaks: List<Point> = [(scene.width, scene.horizon() + 1.0), (0.0, scene.horizon() + 1.0)]
  for peak in first..first + (scene.width / spacing).to_int_clamped() + 3 {
    rise = 0.3 + 0.6 * swell(F64(peak) * 0.21 + nearness * 90.0) + 0.3 * scatter(peak)
    peaks.push((F64(peak) * spacing - shift, scene.horizon() * (1.0 - height * max(rise, 0.0))))
  }

  fill_shape(pen, peaks)
}
