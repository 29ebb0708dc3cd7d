// Places where a beluga can breathe.
import ./units { Centimeters, Drift, meter, second }

// A blow this near to the middle of a hole lands on that hole, and doesn't make another.
pub const radius = 5 * meter

// The open water at each end of the ice is a hole too, which outlasts any day.
pub const bay = 0
pub const sea = 1
const never_closes = 1_000_000 * second

pub fn is_bay_or_sea(hole: Int) -> Bool { hole == bay or hole == sea }

// The rest, which the whale has made.
pub fn made_holes(holes: [Hole]) -> [Hole] { holes[sea + 1..] }

const first_skin = 10

// `origin` is where the hole's piece of ice was at dawn.
pub data Hole { origin: Int, drift: Drift, opened_at: Int = 0, closes_at: Int = never_closes }

// The two differ only in when they close.
pub spec fn is_same_hole(a: Hole, b: Hole) -> Bool {
  a.origin == b.origin and a.drift == b.drift and a.opened_at == b.opened_at
}

pub fn Hole.x_at(self, time: Int) -> Int { @origin + @drift * time }

pub fn Hole.is_open_at(self, time: Int) -> Bool { time < @closes_at }

// What its clock shows.
pub fn Hole.seconds_left(self, time: Int) -> Int { (@closes_at - time).ceil_div(second) }

pub fn Hole.covers(self, x: Int, time: Int) -> Bool {
  claim result == (x - 5 * meter <= @origin + @drift * time <= x + 5 * meter)

  (@x_at(time) - x).abs() <= radius
}

// The ice over a frozen hole starts thin, and grows by a centimeter a second.
pub spec fn young_ice(hole: Hole, time: Int) -> Int {
  if time < hole.closes_at { 0 } else { 10 + (time - hole.closes_at) / second }
}

pub fn Hole.skin_at(self, time: Int) -> Centimeters {
  claim result == young_ice(self, time)
  claim (result == 0) == @is_open_at(time)

  if @is_open_at(time) { 0 } else { first_skin + (time - @closes_at) / second }
}

// Nothing makes a hole close sooner or drift differently, so a swimmer can count on its forecast.
pub fn Hole.keep_open_until(edit self, time: Int) {
  claim self == Hole { ..old self, closes_at: max(old @closes_at, time) }

  if @closes_at < time { @closes_at = time }
}
