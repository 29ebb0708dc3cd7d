// The rules count in whole numbers, so that a follower's forecast is exact and can be proved.
// Lengths are in hundredths of a millimeter, times are in ticks, and speeds are lengths a tick.

pub const meter = 100_000
pub const second = 50
pub const meters_a_second = meter / second

// The thickness of ice. A blow is measured by the thickest ice that it breaks.
pub type Centimeters = Int where it >= 0

// How fast ice moves, where more than zero is toward the sea. Any beluga can outswim it.
pub type Drift = Int where -2 * meters_a_second <= it <= 2 * meters_a_second

pub fn in_meters(length: Int) -> F64 { F64(length) / F64(meter) }
pub fn in_seconds(ticks: Int) -> F64 { F64(ticks) / F64(second) }
