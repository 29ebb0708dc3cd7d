import test_tabs { TestColor }
import ../days { Day, Moves }
import ../helpers { phone }
import ../pixels { scan, steps }

test "the verdict on a blow stays whole as the whale swims on, on the narrowest phone"
    with test_tabs {
  set_time_limit(120s)
  moves = Moves { level: "The Ridges", short_holds: [(6s, 7.8s)] }
  var day = Day(moves, phone(280, 653, frame_rate: 10))
  day.play_until(9.7s)
  tab = day.tab
  paper = TestColor { r: 255, g: 217, b: 168, a: 255 }
  expect [0.0, 14.0].map(
    x => scan(tab, :column(x), steps(230.0, 300.0, 1.0), color => color == paper).size > 0
  ) == [false, true]
}
