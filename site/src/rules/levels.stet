// The crossings, in the order that they're played. ice.stet says how to read a chart.
import ./crossing { Level }
import ./ice { Weather }
import ./units { meters_a_second, second }

const centimeter_a_second = meters_a_second / 100

pub const levels: List<Level> = [
  Level {
    title: "First Light",
    about: "Young ice, and a mother with her calf.",
    chart: "1222232233223432232221",
    weather: Weather { wind: -10 * centimeter_a_second, hole_life: 35 * second },
    belugas: [:luma, :pip],
    daylight: 120 * second,
    par: 7,
  },
  Level {
    title: "Skylights",
    about: "Old, dark ice. Aim for the bright patches.",
    chart: "23536737726637647627736473652",
    weather: Weather {
      wind: -15 * centimeter_a_second,
      shear: 4 * centimeter_a_second,
      hole_life: 30 * second,
    },
    belugas: [:dart, :luma, :pip],
    daylight: 130 * second,
    par: 9,
  },
  Level {
    title: "The Ridges",
    about: "No blow breaks a ridge, so make a hole just before it.",
    chart: "2343993443993354399244399366343992",
    weather: Weather { shear: 6 * centimeter_a_second, hole_life: 28 * second },
    belugas: [:dart, :willow, :luma, :pip],
    daylight: 150 * second,
    par: 11,
  },
  Level {
    title: "Offshore Wind",
    about: "The holes drift away from a swimmer, so keep them closer.",
    chart: "2335436634453773345466335437733443542",
    weather: Weather {
      wind: 70 * centimeter_a_second,
      shear: 12 * centimeter_a_second,
      hole_life: 28 * second,
    },
    belugas: [:dart, :willow, :luma, :nan, :pip],
    daylight: 170 * second,
    par: 15,
  },
  Level {
    title: "Snowfall",
    about: "Snow darkens ice that may be thin. Look for the drifts on top.",
    chart: "234bb77cb77bc663993bb77cc77b663bb99cb77bc42",
    weather: Weather {
      wind: -25 * centimeter_a_second,
      shear: 10 * centimeter_a_second,
      hole_life: 24 * second,
    },
    belugas: [:dart, :willow, :luma, :bruno, :nan, :pip],
    daylight: 180 * second,
    par: 14,
  },
  Level {
    title: "The Deep Cold",
    about: "Holes freeze fast. Hit hard, and don't leave the slowest behind.",
    chart: "2344366399345bb773554399cc6635544993bb7735543992663442",
    weather: Weather {
      wind: 20 * centimeter_a_second,
      shear: -14 * centimeter_a_second,
      hole_life: 15 * second,
    },
    belugas: [:dart, :willow, :luma, :bruno, :nan, :pip],
    daylight: 220 * second,
    par: 21,
  },
]

pub fn level_after(level: Level) -> Level? {
  index = try levels.find_where(other => other.title == level.title)
  levels.get(index + 1)
}
