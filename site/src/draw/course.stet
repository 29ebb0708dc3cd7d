// A beluga that turns round is drawn going back along the course that it set out on.
import ../rules/beluga { Swim }

// The swim as it was when the beluga set out.
pub fn planned(swim: Swim) -> Swim {
  turn = swim.turn else return swim
  Swim { ..swim, to: turn.to, to_x: turn.to_x, arrives_at: turn.arrives_at, turn: none }
}

// How far along the planned swim it had been by `time`, from 0 to 1.
pub fn farthest(swim: Swim, time: F64) -> F64 {
  until = min(time, F64(swim.turn?.time else swim.arrives_at))
  max(until - F64(swim.left_at), 0.0) / F64(planned(swim).ticks())
}

// How much of the way back from its turn it has come, from 0 to 1.
pub fn retraced(swim: Swim, time: F64) -> F64 {
  turn = swim.turn else return 0.0
  ((time - F64(turn.time)) / F64(swim.arrives_at - turn.time)).clamp(0.0, 1.0)
}

// How far along the planned swim it is at `time`, from 0 to 1.
pub fn progress(swim: Swim, time: F64) -> F64 {
  farthest(swim, time) * (1.0 - retraced(swim, time))
}
