// Shapes that several drawings use.
import browser
import math { tau }

pub type Pen = CanvasRenderingContext2D
pub type Point = (F64, F64)

// Spaces the colors evenly from the top to the bottom.
pub fn fade(pen: Pen, top: F64, bottom: F64, colors: [Text]) -> CanvasGradient {
  gradient = pen.create_linear_gradient(0, top, 0, bottom)
  for i, color in colors {
    gradient.add_color_stop(F64(i) / F64(colors.size - 1), color)
  }

  gradient
}

pub fn fill_oval(pen: Pen, x: F64, y: F64, half_width: F64, half_height: F64) {
  pen.begin_path()
  pen.ellipse(x, y, half_width, half_height, 0, 0, tau)
  pen.fill()
}

pub fn fill_disc(pen: Pen, x: F64, y: F64, radius: F64) { fill_oval(pen, x, y, radius, radius) }

pub fn fill_glow(pen: Pen, x: F64, y: F64, radius: F64, inner: Str, outer: Str) {
  glow = pen.create_radial_gradient(x, y, 0, x, y, radius)
  glow.add_color_stop(0, inner)
  glow.add_color_stop(1, outer)
  pen.fill_style = glow
  fill_disc(pen, x, y, radius)
}

pub fn trace_lines(pen: Pen, points: [Point]) {
  pen.begin_path()
  for (x, y) in points { pen.line_to(x, y) }
}

pub fn fill_shape(pen: Pen, points: [Point]) {
  trace_lines(pen, points)
  pen.fill()
}

// A closed curve that rounds off each corner. A point that's given twice stays sharp.
pub fn trace_rounded(pen: Pen, points: [Point]) {
  (last_x, last_y) = points[points.size - 1]
  pen.begin_path()
  pen.move_to((last_x + points[0].0) / 2.0, (last_y + points[0].1) / 2.0)
  for i, (x, y) in points {
    (next_x, next_y) = points[(i + 1) % points.size]
    pen.quadratic_curve_to(x, y, (x + next_x) / 2.0, (y + next_y) / 2.0)
  }
}

pub fn fill_rounded(pen: Pen, points: [Point]) {
  trace_rounded(pen, points)
  pen.fill()
}

// Matches the canvas's pixels to its size on the screen, and returns that size.
pub fn fit(pen: Pen) -> (F64, F64) {
  canvas = pen.canvas
  (width, height) = (F64(max(canvas.client_width, 1)), F64(max(canvas.client_height, 1)))
  density = min(window.device_pixel_ratio, 2.0)
  (across, down) = ((width * density).to_int_clamped(), (height * density).to_int_clamped())
  if canvas.width != across or canvas.height != down {
    canvas.width = across
    canvas.height = down
  }

  pen.set_transform(density, 0, 0, density, 0, 0)
  (width, height)
}

pub fn set_font(pen: Pen, size: F64, weight: Int = 600) {
  pen.font = "{weight} {size}px system-ui, sans-serif"
  pen.text_align = :center
  pen.text_baseline = :middle
}

fn tag_width(pen: Pen, text: Str) -> F64 {
  set_font(pen, 12.0)
  pen.measure_text(text).width + 14.0
}

// Words on a rounded tag, which is 20 pixels high, and whose middle is at this point.
pub fn draw_tag(pen: Pen, text: Str, x: F64, y: F64, paper: Str, ink: Str) {
  width = tag_width(pen, text)
  pen.fill_style = paper
  pen.begin_path()
  pen.round_rect(x - width / 2.0, y - 10.0, width, 20, 10)
  pen.fill()
  pen.fill_style = ink
  pen.fill_text(text, x, y + 0.5)
}

// The same, moved sideways as far as it takes to have all of it on the screen.
pub fn draw_whole_tag(pen: Pen, text: Str, x: F64, y: F64, paper: Str, ink: Str) {
  inset = tag_width(pen, text) / 2.0 + 2.0
  draw_tag(pen, text, max(min(x, F64(pen.canvas.client_width) - inset), inset), y, paper, ink)
}
