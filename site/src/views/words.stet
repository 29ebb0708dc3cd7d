// Figures and lists, as they're said on the page.
import ../rules/units { second }

// A part of a second counts as a whole one, so that a countdown shows 0:00 only when it's over.
pub fn clock(ticks: Int) -> Text {
  seconds = max(ticks, 0).ceil_div(second)
  "{seconds / 60}:{(seconds % 60).zero_pad(2)}"
}

expect [0, 1, 50, 3000, 3251, -90].map(clock) == ["0:00", "0:01", "0:01", "1:00", "1:06", "0:00"]
