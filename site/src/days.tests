// How the tests play a day.
import ./rules/crossing { Crossing, Level }
import ./rules/ice { Weather }
import ./rules/units { second }

// A made-up level, for tests that move the rules by hand. The ice is thin, but for a ridge from 50
// to 70 meters.
pub const sample = Level {
  title: "Sample",
  chart: "2222299922222222",
  belugas: [:pip],
  daylight: 100 * second,
  par: 1,
}

// The dawn of a level on other ice.
pub fn with_ice(level: Level, chart: Str, wind: Int = 0) -> Crossing {
  Crossing(Level { ..level, chart, weather: Weather { ..level.weather, wind } })
}

pub fn pass(edit crossing: Crossing, seconds: Int, is_held: Bool = false) {
  for _ in 0..seconds * second { crossing.advance(is_held) }
}

// The crossing as it would end if the player chose "End the day" now.
pub fn ended(take crossing: Crossing) -> Crossing {
  crossing.end_day()
  while not crossing.is_over() { crossing.advance(false) }
  crossing
}
