import test_tabs { TestColor }
import ../days { Day, Moves, ticks_in }
import ../helpers { Device, desktop, phone }
import ../pixels { scan, steps }

const broken_paper = TestColor { r: 233, g: 255, b: 251, a: 255 }
const held_paper = TestColor { r: 255, g: 217, b: 168, a: 255 }

test "the verdict on a blow stays whole as the whale swims on, on the narrowest phone"
    with test_tabs {
  set_time_limit(120s)
  moves = Moves { level: "The Ridges", short_holds: [(6s, 7.8s)] }
  var day = Day(moves, phone(280, 653, frame_rate: 10))
  day.play_until(9.7s)
  tab = day.tab
  expect [0.0, 14.0].map(
    x => scan(tab, :column(x), steps(230.0, 300.0, 1.0), color => color == held_paper).size > 0
  ) == [false, true]
}

test "a tag under the ice says what a blow broke or what held, and nothing of a renewal"
    with test_tabs {
  set_time_limit(120s)
  moves = Moves { holds: [4s, 8s, 14s, 21s, 27s], lefts: [16s], rights: [23s] }
  var day = Day(moves, Device { ..desktop, frame_rate: 4 })
  moments: List<(Duration, Int, Text?, TestColor?)> = [
    (7s, 1, "Broke 40 cm", broken_paper),
    (10s, 2, "60 cm is too thick for 58", held_paper),
    (29s, 5, none, none),
  ]

  for (time, blows, words, paper) in moments {
    day.play_until(time)
    strike = day.crossing.strikes[blows - 1]
    expect day.crossing.strikes.size == blows and ticks_in(time - 2s) < strike.time
    expect verdict_on(strike) == words

    // A tag's middle sinks from 330 pixels down at 8 a second. This row is above its words.
    row = 330.0 + 8.0 * in_seconds(ticks_in(time) - strike.time) - 8.0
    shown = [broken_paper, held_paper].first_where(
      tag => scan(day.tab, :row(row), steps(440.0, 840.0, 4.0), color => color == tag).size >= 10
    )
    expect shown == paper
  }
}
