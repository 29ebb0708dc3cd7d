// A new crossing for each date, which is the same for everyone.
import random { Rng }
import time { Date }
import ./beluga { Beluga }
import ./crossing { Crossing, Level }
import ./ice { Weather }
import ./pilot
import ./units { meters_a_second, second }

// A chart takes turns between ice that gives way and ice that's in the way, or looks as if it is.
const openings: List<Text> = ["23", "32", "343", "33", "244", "435", "42"]
const obstacles: List<Text> = ["99", "66", "77", "676", "bb", "cc", "b77", "55", "9"]

pub fn title_for(date: Date) -> Text { "The Ice of {date}" }

// Only ice that the pilot has brought everyone through is offered, and its blows set the par.
pub fn level_for(date: Date) -> Level {
  var rng = random.new(date.year * 10_000 + date.month * 100 + date.day)
  loop {
    level = propose(edit rng, title_for(date))
    var trial = Crossing(level)
    while not trial.is_over() { pilot.steer(edit trial) }
    if trial.party.count(:through) == level.belugas.size {
      return Level { ..level, par: trial.strikes.size + 1 }
    }
  }
}

fn propose(edit rng: Rng, title: Str) -> Level {
  var chart = "22"
  while chart.size < 34 {
    chart.add(obstacles[rng.below(obstacles.size)])
    chart.add(openings[rng.below(openings.size)])
  }

  Level {
    title,
    about: "Everyone gets the same ice today, and there's more tomorrow.",
    chart,
    weather: Weather {
      wind: rng.between(-40, 50) * meters_a_second / 100,
      shear: rng.between(-10, 10) * meters_a_second / 100,
      hole_life: rng.between(18, 28) * second,
    },
    belugas: Beluga.all.filter(beluga => beluga is :luma | :pip or rng.chance(0.7)),
    daylight: 170 * second,
    par: 0,
  }
}
