import test_tabs { TestColor, css, wait }
import ../helpers { dive_and_strike, open_game, phone, steps }

test "the verdict on a blow stays whole as the whale swims on, on the narrowest phone"
    with test_tabs {
  set_time_limit(120s)
  tab = open_game("The Ridges", phone(280, 653, frame_rate: 10))
  dive_and_strike(tab, 6s, 1.8s)
  wait(1.9s)
  paper = TestColor { r: 255, g: 217, b: 168, a: 255 }
  expect [0.0, 14.0].map(
    x => steps(230.0, 300.0, 1.0).any(y => tab.color_at(css("#sea"), x, y) == paper)
  ) == [false, true]
}
