import ./crossing { Crossing }
import ./pilot
import ./whale { deepest }

test "the pilot earns three stars with a third of the day left" {
  set_time_limit(120s)
  var crossing = Crossing(levels[each(0..levels.size)])
  while not crossing.is_over() { pilot.steer(edit crossing) }
  expect crossing.stars() == 3
  expect crossing.now() * 3 < crossing.level.daylight * 2
}

test "always hitting as hard as possible spaces the holes too far apart for Pip" {
  var crossing = Crossing(levels[0])
  while crossing.now() < 40 * second {
    crossing.advance(crossing.whale.depth == deepest or crossing.whale.stroke is :rising(_))
  }

  expect crossing.party.followers.map(follower => follower.status()) == [:through, :returned]
}

test "shear never drives one slab past another" {
  for level in levels {
    slabs = Crossing(level).ice.slabs
    last_moment = level.daylight + 10 * second
    for i in 1..slabs.size {
      expect slabs[i - 1].x_at(last_moment) < slabs[i].x_at(last_moment)
    }
  }
}
