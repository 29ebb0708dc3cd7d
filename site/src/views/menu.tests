import test_tabs { css }
import ../helpers { open_menu }

with test_tabs

test "the menu gives each crossing's party and length" {
  expect open_menu().texts(css(".level small")) == [
    "2 belugas, 210 m",
    "3 belugas, 280 m",
    "4 belugas, 330 m",
    "5 belugas, 360 m",
    "6 belugas, 420 m",
    "6 belugas, 530 m",
    "New each day",
  ]
}
