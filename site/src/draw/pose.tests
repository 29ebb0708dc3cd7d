import ../days { recall, windy_recall }
import ../pixels { bare_scene }
import ../rules/beluga { Turn }
import ../rules/units { meter, second }

fn pose_at(crossing: Crossing, seat: Int, ahead: F64) -> Pose {
  time = F64(crossing.now()) + ahead
  scene = Scene { ..bare_scene(390.0, 700.0), time }
  of_follower(scene, crossing, crossing.party.followers[seat], seat)
}

// Plays on to the end of a swim that's turned, and compares each tick's end with the next's start.
fn expect_unbroken(take crossing: Crossing, seat: Int) {
  while crossing.party.followers[seat].status() == :traveling {
    (start, end) = (pose_at(crossing, seat, 0.0), pose_at(crossing, seat, 1.0))
    expect start.heading == 1.0
    expect (end.x - start.x).abs() < 0.3 and (end.depth - start.depth).abs() < 1.1
    crossing.advance(false)

    // One that has arrived bobs by up to 25 cm.
    next = pose_at(crossing, seat, 0.0)
    expect next.x.is_near(end.x, 0.001) and next.depth.is_near(end.depth, 0.26)
  }
}

test "a beluga turns where it is on the sea, and swims back to its berth without a jump" {
  (moves, seat, time) = each(
    (recall, 0, 47.74s),
    (windy_recall, 0, 37.74s),
    (windy_recall, 1, 37.74s),
    (windy_recall, 2, 37.74s),
    (windy_recall, 3, 37.74s),
  )
  turned = moves.crossing_at(time)
  (before, after) = (pose_at(moves.crossing_at(time - 20ms), seat, 1.0), pose_at(turned, seat, 0.0))
  expect (before.x, before.depth, before.heading) == (after.x, after.depth, -1.0)
  expect after.depth > 2.0
  expect_unbroken(turned, seat)
}

test "a beluga that turns in the tick that it sets out stays at its berth" {
  turn = Turn { x: 60 * meter, time: 100, to: 2, to_x: 30 * meter, arrives_at: 100 + 5 * second }
  swim = Swim { from: 3, to: 3, from_x: turn.x, to_x: turn.x, left_at: 100, arrives_at: 101, turn }
  time = each(100.0, 100.5, 101.0)
  pose = swimming(Scene { ..bare_scene(390.0, 700.0), time }, swim, 0)
  expect (pose.x, pose.depth) == (60.0 + berth(3, 0), resting_depth(3, 0))
}
