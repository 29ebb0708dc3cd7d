import ../rules/levels { levels }
import ../rules/pilot
import ../rules/units { second }

// The crossing as it would end if the player stopped now.
fn ended(crossing: Crossing) -> Crossing {
  var last = copy crossing
  last.end_day()
  while not last.is_over() { last.advance(false) }
  last
}

fn places(crossing: Crossing, size: (F64, F64)) -> List<Point> {
  sheet = Sheet {
    width: size.0,
    height: size.1,
    length: in_meters(crossing.party.holes[sea].origin),
  }

  followers = crossing.party.followers
  List.filled_by(followers.size, seat => name_place(sheet, crossing, followers[seat].hole(), seat))
}

// A name's tag is 20 pixels high, and from 36 to 60 wide.
fn are_apart(a: Point, b: Point, width: F64, height: F64) -> Bool {
  (a.0 - b.0).abs() >= width or (a.1 - b.1).abs() >= height
}

test "on a phone, names at one hole don't hide those at the next" {
  var crossing = Crossing(levels[5])
  for _ in 0..26 * second { pilot.steer(edit crossing) }
  last = ended(crossing)
  expect last.party.followers.map(follower => follower.hole()) == [6, 6, 6, 5, 5, 4]
  names = places(last, (350.0, 576.0))
  for i, name in names {
    expect names[..i].all(other => are_apart(name, other, 36.0, 18.0))
  }
}
