// Shards, cracks, bubbles and spouts. Each is worked out from the time, so none has to be stored.
import browser
import ../rules/crossing { Crossing, Strike }
import ../rules/units { in_meters, in_seconds }
import ./cast { Cast }
import ./color { rgb }
import ./pen { Pen, draw_whole_tag, fill_disc, fill_glow, fill_shape, trace_lines }
import ./pose { Pose }
import ./scene { Scene, drawn_thickness, scatter }

const gravity = 22.0
const white = rgb(0xffffff)

fn age_of(scene: Scene, strike: Strike) -> F64 { scene.seconds() - in_seconds(strike.time) }

// How many pixels the last blow is shaking the picture by.
pub fn jolt(scene: Scene, crossing: Crossing) -> F64 {
  strike = crossing.strikes.last() else return 0.0
  age = age_of(scene, strike)
  F64(strike.blow) / 220.0 * scene.scale() * (-7.0 * age).exp() * (38.0 * age).sin()
}

pub fn draw(pen: Pen, scene: Scene, crossing: Crossing, cast: Cast) {
  for strike in crossing.strikes {
    age = age_of(scene, strike)
    if age > 5.0 { continue }
    x = scene.x(in_meters(strike.x))
    if strike.has_broken() {
      draw_burst(pen, scene, strike, x, age)
    } else {
      draw_cracks(pen, scene, strike, x, age)
    }

    draw_bubbles(pen, scene, strike, x, age)
  }

  for seat, follower in crossing.party.followers {
    if follower.place is :traveling(_) { continue }
    arrival = in_seconds(follower.route.last()?.arrives_at else (-70 * seat))
    draw_spout(pen, scene, cast.followers[seat], (scene.seconds() - arrival).floor_mod(4.5))
  }
}

// Says how thick the ice really was, so that the player learns to read its light.
pub fn draw_verdict(pen: Pen, scene: Scene, crossing: Crossing) {
  strike = crossing.strikes.last() else return
  age = age_of(scene, strike)
  if age > 3.0 { return }
  text = verdict_on(strike) else return
  (x, y) = (scene.x(in_meters(strike.x)), scene.ceiling() + 9.0 * scene.scale() + 8.0 * age)
  pen.global_alpha = min(3.0 - age, 1.0)
  (paper, ink) = if strike.has_broken() { ("#e9fffb", "#08203a") } else { ("#ffd9a8", "#4a2104") }
  draw_whole_tag(pen, text, x, y, paper, ink)
  pen.global_alpha = 1
}

// A blow that only renews an open hole has none.
fn verdict_on(strike: Strike) -> Text? {
  if strike.thickness == 0 { return none }
  if strike.has_broken() { return "Broke {strike.thickness} cm" }
  "{strike.thickness} cm is too thick for {strike.blow}"
}

fn draw_burst(pen: Pen, scene: Scene, strike: Strike, x: F64, age: F64) {
  if age < 0.6 {
    fill_glow(
      pen,
      x,
      scene.surface(),
      scene.scale() * (8.0 + 22.0 * age),
      white.css(0.8 - age / 0.75),
      white.css(0.0),
    )
  }

  for piece in 0..8 + min(strike.thickness, 80) / 2 {
    seed = strike.time + piece
    launch = (7.0 + 12.0 * scatter(seed, 1)) * (0.5 + F64(strike.blow) / 220.0)
    height = launch * age - gravity * age * age / 2.0
    if height < 0.0 { continue }
    out = (scatter(seed, 2) - 0.5) * (6.0 + 14.0 * age)
    size = (0.2 + 1.1 * scatter(seed, 3).powi(3)) * scene.scale()
    pen.save()
    pen.translate(x + out * scene.scale(), scene.surface() - height * scene.scale())
    pen.rotate(age * 12.0 * (scatter(seed, 4) - 0.5) + F64(piece))
    pen.fill_style = ["#ffffff", "#8fdcec", "#4fa9d6"][piece % 3]
    fill_shape(pen, [
      (-size, -0.5 * size),
      (0.7 * size, -0.8 * size),
      (size, 0.4 * size),
      (-0.3 * size, 0.7 * size),
    ])
    pen.restore()
  }
}

// The cracks go as far into the ice as the blow came to breaking it.
fn draw_cracks(pen: Pen, scene: Scene, strike: Strike, x: F64, age: F64) {
  length =
    F64(strike.blow) / F64(strike.thickness) * drawn_thickness * scene.scale() * min(age * 9.0, 1.0)
  pen.stroke_style = white.css(1.5 - age / 2.0)
  pen.line_width = 1.3
  for crack in 0..5 {
    spread = F64(crack - 2) * 0.6
    trace_lines(pen, List.filled_by(5, step => {
      along = F64(step) / 4.0 * length
      (
        x + along * (spread + 0.7 * (scatter(strike.time + crack, step) - 0.5)),
        scene.ceiling() - along,
      )
    }))

    pen.stroke()
  }
}

fn draw_bubbles(pen: Pen, scene: Scene, strike: Strike, x: F64, age: F64) {
  pen.fill_style = white.css(0.5 - age / 6.0)
  for bubble in 0..strike.blow / 3 {
    seed = strike.time + bubble
    burst = 1.0 - (-5.0 * age).exp()
    depth = 11.0 * scatter(seed, 5) * burst - age * (1.5 + 2.5 * scatter(seed, 6))
    if depth < 0.0 { continue }
    out = (scatter(seed, 7) - 0.5) * 15.0 * burst + 0.2 * (age * 7.0 + F64(bubble)).sin()
    fill_disc(
      pen,
      x + out * scene.scale(),
      scene.y(depth),
      (0.08 + 0.22 * scatter(seed, 8)) * scene.scale(),
    )
  }
}

fn draw_spout(pen: Pen, scene: Scene, pose: Pose, age: F64) {
  if age > 1.5 or pose.depth > -2.0 { return }
  pen.fill_style = rgb(0xd9efff).css(0.6 - 0.4 * age)
  for puff in 0..9 {
    height = 1.0 + (1.0 + 4.0 * scatter(puff, 1)) * age.sqrt()
    out = (scatter(puff, 2) - 0.5) * height * 0.6
    radius = (0.15 + 0.4 * age) * scene.scale()
    fill_disc(pen, scene.x(pose.x + out), scene.surface() - height * scene.scale(), radius)
  }
}
