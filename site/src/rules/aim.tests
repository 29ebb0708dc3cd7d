import ./levels { levels }
import ./units { second }

test "the aim is on the piece of ice that's then struck, whichever way the whale is going" {
  var crossing = Crossing(levels[each(0..levels.size)]), struck = 0
  for step in 0..100 {
    // The whale swims on for nine steps in twelve, and cuts every fifth dive short.
    crossing.face(if step % 12 < 9 { :seaward } else { :bayward })
    for _ in 0..second { crossing.advance(step % 5 == 4) }
    aim = path_to_ice(crossing).last() else continue
    var ahead = copy crossing
    while ahead.whale.stroke != :surfaced { ahead.advance(true) }
    strike = ahead.strikes.get(crossing.strikes.size) else continue
    drift = (strike.x - strike.origin) / strike.time
    expect aim.x == strike.origin + drift * crossing.now()
    struck += 1
  }

  expect struck >= 40
}
