// The daylight clock and the forecasts, as they're said on the page.
import ../rules/follower { Fate }
import ../rules/units { second }

// A part of a second counts as a whole one, so that a countdown shows 0:00 only when it's over.
pub fn clock(ticks: Int) -> Text {
  seconds = max(ticks, 0).ceil_div(second)
  "{seconds / 60}:{(seconds % 60).zero_pad(2)}"
}

expect [0, 1, 50, 3000, 3251, -90].map(clock) == ["0:00", "0:01", "0:01", "1:00", "1:06", "0:00"]

// What a card says of a fate, in parts that a narrow card can put on lines of their own.
pub fn foretell(fate: Fate, now: Int) -> List<Text> {
  match fate {
    :through(time) => ["Through", "in {(time - now).ceil_div(second)} s"]
    :stopped(setback) => {
      reason = if setback.obstacle is :frozen(_) { "Frozen" } else { "Gap" }
      if now >= setback.time { return [reason] }
      ["{reason},", "{(setback.time - now).ceil_div(second)} s left"]
    }
    :out_of_light => ["Out of", "light"]
  }
}
