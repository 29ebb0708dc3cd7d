// Where things are on the screen in one frame. Places are in meters, and the screen is in CSS
// pixels.
import ../layout { Layout, shape_of }
import ../rules/hole { Hole }
import ../rules/ice { Slab }
import ../rules/units { in_meters, second }
import ../rules/whale { deepest }
import ./color { Color, rgb }

// The ice is drawn this thick everywhere, so that only its light gives it away.
pub const drawn_thickness = 3.0

// A level whale takes up this many meters below the crown of its head.
const whale_height = 8.0

const deepest_dive = in_meters(deepest)

// `time` is in ticks, and has a fraction. `dusk` runs from 0 at dawn to 1 at nightfall. `footer` is
// how much of the screen's height the cards and the buttons take up.
pub data Scene { width: F64, height: F64, center: F64, time: F64, dusk: F64, footer: F64 }

pub fn Scene.layout(self) -> Layout { Layout(@width, @height) }

// Pixels to a meter.
pub fn Scene.scale(self) -> F64 { min(@width / 76.0, @height / 70.0) }

pub fn Scene.horizon(self) -> F64 { @surface() * 0.75 }

// However small the window is, half of it is water.
pub fn Scene.surface(self) -> F64 {
  shape_of(@width, @height).headroom.clamp(@height * 0.3, @height * 0.5)
}

pub fn Scene.ceiling(self) -> F64 { @surface() + drawn_thickness * @scale() }

pub fn Scene.x(self, meters: F64) -> F64 { @width / 2.0 + (meters - @center) * @scale() }

// The lowest that a level whale's crown can be, with all of it above the footer.
pub fn Scene.lowest_crown(self) -> F64 { @height - @footer - whale_height * @scale() }

// Depths are stretched or squeezed to fit the water. Even in a tiny window, deeper is lower.
pub fn Scene.y(self, depth: F64) -> F64 {
  if depth < 0.0 { return @ceiling() + depth * @scale() }
  bottom = min(@height * 0.76, @lowest_crown())
  @ceiling() + depth * max((bottom - @ceiling()) / deepest_dive, 1.0)
}

pub fn Scene.seconds(self) -> F64 { @time / F64(second) }

pub fn Scene.place_of_slab(self, slab: Slab) -> F64 {
  in_meters(slab.origin) + in_meters(slab.drift) * @time
}

pub fn Scene.place_of_hole(self, hole: Hole) -> F64 {
  in_meters(hole.origin) + in_meters(hole.drift) * @time
}

pub fn Scene.shows(self, meters: F64, margin: F64 = 12.0) -> Bool {
  (meters - @center).abs() < @width / @scale() / 2.0 + margin
}

// A color as it looks at this time of day. Evening takes out the green first, and leaves the blue.
pub fn Scene.lit(self, code: Int) -> Color {
  (Color { red, green, blue }, evening) = (rgb(code), @dusk.powi(3))
  Color {
    red: red * (1.0 - 0.5 * evening),
    green: green * (1.0 - 0.52 * evening),
    blue: blue * (1.0 - 0.28 * evening),
  }
}

// A number from 0 to 1 that looks random, and is always the same for the same seed.
pub fn scatter(seed: Int, salt: Int = 0) -> F64 {
  ((F64(seed) * 12.9898 + F64(salt) * 78.233).sin() * 43758.5453).floor_mod(1.0)
}

// A rolling line between -1 and 1, which doesn't visibly repeat.
pub fn swell(x: F64) -> F64 {
  0.5 * x.sin() + 0.3 * (x * 2.3 + 1.7).sin() + 0.2 * (x * 5.1 + 0.4).sin()
}
