// The bowhead and the belugas. Their outlines are in meters, facing right, with y going down.
import browser
import ../rules/beluga { Beluga }
import ./color { rgb }
import ./pen { Pen, Point, fade, fill_disc, fill_oval, fill_rounded, trace_rounded }
import ./pose { Pose }
import ./scene { Scene }

// The bowhead's outlines start from the crown of its head, which is what strikes the ice.
const bowhead_body: List<Point> = [
  (5.3, 2.7), (4.2, 1.2), (2.0, 0.15), (0.0, -0.35), (-1.2, 0.35), (-2.2, 0.65), (-4.4, -0.05),
  (-7.4, 0.5), (-10.2, 1.7), (-12.4, 2.4), (-13.6, 2.6), (-13.6, 3.2), (-12.2, 3.4), (-9.8, 4.3),
  (-6.4, 5.7), (-2.4, 6.1), (1.6, 5.7), (4.4, 4.7), (5.5, 3.6),
]

const bowhead_flukes: List<Point> = [
  (-12.6, 2.9), (-13.8, 1.6), (-16.2, 0.7), (-16.2, 0.7), (-15.3, 2.1), (-14.7, 2.9), (-14.7, 2.9),
  (-15.4, 3.7), (-16.4, 4.9), (-16.4, 4.9), (-13.9, 4.2),
]

const bowhead_chin: List<Point> = [
  (5.9, 2.8), (4.6, 2.7), (3.4, 2.5), (3.3, 3.6), (2.1, 4.1), (2.0, 5.2), (0.6, 6.2), (5.8, 6.2),
]

const bowhead_band: List<Point> = [
  (-11.2, 1.2), (-12.9, 1.8), (-12.9, 4.2), (-11.0, 4.6), (-11.9, 3.0),
]

const bowhead_flipper: List<Point> = [
  (-2.2, 4.5), (-2.6, 6.3), (-5.0, 7.7), (-5.0, 6.4), (-4.0, 4.6),
]

// A beluga's outlines start from the front of its melon.
const beluga_body: List<Point> = [
  (0.62, 0.36), (0.34, 0.14), (0.42, -0.36), (-0.2, -0.72), (-0.85, -0.6), (-1.9, -0.88),
  (-3.3, -0.62), (-4.4, -0.16), (-5.1, -0.06), (-5.1, 0.2), (-4.3, 0.34), (-3.1, 0.86),
  (-1.6, 0.98), (-0.5, 0.68), (0.4, 0.6),
]

const beluga_flukes: List<Point> = [
  (-4.7, 0.06), (-5.3, -0.55), (-6.1, -0.62), (-5.65, 0.06), (-5.65, 0.06), (-6.1, 0.76),
  (-5.3, 0.68),
]

const beluga_flipper: List<Point> = [(-0.95, 0.5), (-1.15, 1.3), (-2.0, 1.55), (-1.7, 0.55)]

// Calves are small and gray, and whiten as they grow.
table build(beluga: Beluga) -> (F64, Int) {
  :dart   => (0.98, 0xe2ecf4)
  :willow => (0.95, 0xeaf2f8)
  :luma   => (1.1, 0xffffff)
  :bruno  => (1.28, 0xffffff)
  :nan    => (1.08, 0xfff9ea)
  :pip    => (0.72, 0xcdd9e6)
}

// The bowhead's tail swings by less than this many meters for each radian of pitch.
const tail_swing = 18.0

// It dives flatter near the ice and climbs flatter near the footer, so its tail stays between them.
fn bowhead_pitch(scene: Scene, pose: Pose) -> F64 {
  (y, swing) = (scene.y(pose.depth), tail_swing * scene.scale())
  pose.pitch.clamp(
    -max(y - scene.ceiling(), 0.0) / swing,
    max(scene.lowest_crown() - y, 0.0) / swing,
  )
}

pub fn draw_bowhead(pen: Pen, scene: Scene, pose: Pose) {
  pen.save()
  place(pen, scene, Pose { ..pose, pitch: bowhead_pitch(scene, pose) }, 1.0)
  trace_rounded(pen, flexed(bowhead_body, pose, 16.0))
  pen.fill_style =
    fade(pen, -0.3, 6.0, [scene.lit(0x425b78).css(), "#1a293d", "#101a29", "#0b121e"])
  pen.fill()
  pen.stroke_style = fade(pen, -0.3, 6.0, ["rgb(170 235 255 / 0.8)", "rgb(120 190 230 / 0.2)"])
  pen.line_width = 0.1
  pen.stroke()

  pen.save()
  pen.clip()
  pen.fill_style = scene.lit(0xdfeaf0).css()
  fill_rounded(pen, bowhead_chin)
  pen.fill_style = scene.lit(0xb4c8d8).css(0.55)
  fill_rounded(pen, flexed(bowhead_band, pose, 16.0))
  pen.restore()

  pen.fill_style = "#18263a"
  fill_rounded(pen, flexed(bowhead_flukes, pose, 16.0))
  pen.stroke()
  draw_bowhead_face(pen)
  pen.fill_style = "#22344c"
  fill_rounded(pen, bowhead_flipper.map(((x, y)) => (x + (y - 4.5) * 0.14 * pose.beat.cos(), y)))
  pen.restore()
}

fn draw_bowhead_face(pen: Pen) {
  pen.stroke_style = "rgb(165 200 225 / 0.75)"
  pen.line_width = 0.14
  pen.line_cap = :round
  pen.begin_path()
  pen.move_to(5.2, 2.85)
  pen.bezier_curve_to(3.6, 0.9, 0.2, 0.6, -0.3, 3.3)
  pen.quadratic_curve_to(-0.5, 4.2, -1.3, 4.1)
  pen.stroke()

  pen.fill_style = "#16222f"
  for spot in 0..4 {
    fill_disc(pen, 4.7 - 0.5 * F64(spot), 3.5 + 0.3 * F64(spot), 0.11)
  }

  pen.fill_style = "#a9c4d8"
  fill_oval(pen, -1.35, 3.3, 0.3, 0.23)
  pen.fill_style = "#05090f"
  fill_disc(pen, -1.3, 3.3, 0.16)
}

pub fn draw_beluga(pen: Pen, scene: Scene, pose: Pose, beluga: Beluga) {
  (size, skin_code) = build(beluga)
  skin = scene.lit(skin_code).mix(rgb(skin_code), 0.6)
  shadow = skin.mix(rgb(0x3f7fae), 0.45)
  pen.save()
  place(pen, scene, pose, size)
  pen.fill_style = shadow.mix(skin, 0.4).css()
  fill_rounded(pen, flexed(beluga_flukes, pose, 5.5))
  pen.fill_style = fade(pen, -0.8, 1.0, [skin.css(), skin.css(), shadow.css()])
  fill_rounded(pen, flexed(beluga_body, pose, 5.5))
  pen.stroke_style = "rgb(20 70 110 / 0.45)"
  pen.line_width = 0.06
  pen.stroke()
  pen.fill_style = shadow.css()
  fill_rounded(pen, beluga_flipper)

  pen.fill_style = "#1a2c40"
  fill_disc(pen, -0.38, 0.08, 0.09)
  pen.begin_path()
  pen.move_to(0.5, 0.38)
  pen.quadratic_curve_to(0.1, 0.48, -0.16, 0.3)
  pen.stroke()
  pen.restore()
}

// An animal narrows as it turns, but never to nothing.
fn place(pen: Pen, scene: Scene, pose: Pose, size: F64) {
  width = max(pose.heading.abs(), 0.35).copysign(pose.heading)
  pen.translate(scene.x(pose.x), scene.y(pose.depth))
  pen.scale(scene.scale() * size * width, scene.scale() * size)
  pen.rotate(-pose.pitch)
}

// Sends a wave down an outline, which grows toward the tail.
fn flexed(outline: [Point], pose: Pose, length: F64) -> List<Point> {
  outline.map(((x, y)) => {
    along = max(-x / length, 0.0)
    (x, y + 0.085 * length * along * along * (pose.beat - 2.6 * along).sin())
  })
}
