import ../days { ended, recall, windy_recall }
import ../rules/levels { levels }
import ../rules/pilot
import ../rules/units { second }

fn sheet_for(crossing: Crossing, width: F64, height: F64) -> Sheet {
  Sheet { width, height, length: in_meters(crossing.party.holes[sea].origin) }
}

// A name's tag is 20 pixels high, and from 36 to 60 wide.
fn are_apart(a: Point, b: Point, width: F64, height: F64) -> Bool {
  (a.0 - b.0).abs() >= width or (a.1 - b.1).abs() >= height
}

test "on a phone, names at one hole don't hide those at the next" {
  var crossing = Crossing(levels[5])
  for _ in 0..26 * second { pilot.steer(edit crossing) }
  last = ended(crossing)
  expect last.party.followers.map(follower => follower.hole()) == [6, 6, 6, 5, 5, 4]
  names = name_places(sheet_for(last, 350.0, 576.0), last)
  for i, name in names {
    expect names[..i].all(other => are_apart(name, other, 36.0, 18.0))
  }
}

// The largest and smallest maps that the page shows, wide and tall.
const sizes: List<(F64, F64)> = [(1152.0, 416.0), (521.0, 240.0), (520.0, 576.0), (280.0, 576.0)]

test "however a day ends, each name is on the map, and clear of the other names and every mark" {
  set_time_limit(120s)
  var crossing = Crossing(levels[each(0..levels.size)])
  while not crossing.is_over() {
    for _ in 0..second { pilot.steer(edit crossing) }
    last = ended(crossing)
    for (width, height) in sizes {
      sheet = sheet_for(last, width, height)
      marks = last.strikes.map(strike => sheet.point_of(strike.origin))
      names = name_places(sheet, last)
      for i, name in names {
        expect 30.0 <= name.0 <= width - 30.0 and 10.0 <= name.1 <= height - 10.0

        // Two tags may share their last row of pixels, and a mark is 14 pixels across.
        expect names[..i].all(other => are_apart(name, other, 60.0, 18.5))
        expect marks.all(mark => are_apart(name, mark, 37.0, 17.0))
      }
    }
  }
}

test "as the map is traced, each dot goes out along its spur and back, and never jumps" {
  crossing = ended(each(recall.crossing_at(60s), windy_recall.crossing_at(45s)))
  sheet = sheet_for(crossing, 1152.0, 416.0)
  expect crossing.party.followers[0].route.any(swim => swim.turn is not none)
  for seat, follower in crossing.party.followers {
    var last = dot_place(sheet, crossing, follower.route[0], seat, 0)
    for swim in follower.route {
      expect not are_apart(dot_place(sheet, crossing, swim, seat, swim.left_at), last, 0.001, 0.001)
      for time in swim.left_at + 1..=swim.arrives_at {
        dot = dot_place(sheet, crossing, swim, seat, time)
        if swim.turn is some(turn) {
          expect not are_apart(dot, last, 2.0, 2.0) and (dot.0 < last.0) == (time <= turn.time)
        }

        last = dot
      }
    }
  }
}
