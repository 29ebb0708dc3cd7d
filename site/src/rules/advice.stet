// The one sentence that the player most needs just now.
import ./crossing { Crossing }
import ./forecast { Forecast }
import ./flag { nearest_flag }
import ./units { meter, second }

// How long the result of a blow is talked about.
const lingering = 3 * second

// How far the whale can stray past a flag before it's told.
const overshoot = 2 * meter

pub data Advice { text: Text, is_warning: Bool = false }

pub fn advice_for(crossing: Crossing, forecast: Forecast) -> Advice? {
  if not crossing.is_light() {
    return Advice { text: "The day is over. Those under the ice are finishing their swims." }
  }

  if forecast.is_way_open(crossing) { return Advice { text: "The way is open." } }
  if warning_for(crossing, forecast) is some(text) { return Advice { text, is_warning: true } }
  Advice { text: try hint_for(crossing, forecast) }
}

fn warning_for(crossing: Crossing, forecast: Forecast) -> Text? {
  leavers = crossing.party.followers.filter(follower => follower.is_heading_home())
  if leavers.first_where(leaver => not leaver.has_given_up()) is some(leaver) {
    return "{leaver.beluga.title} is turning back. A new hole nearby would change that."
  }

  if leavers.first() is some(lost) {
    return "{lost.beluga.title} has given up, and is swimming home."
  }

  if crossing.strikes.last() is some(strike)
      and not strike.has_broken()
      and crossing.now() - strike.time < lingering {
    return "The ice held. Dive deeper, or aim for brighter ice."
  }

  if forecast.risks(crossing).first() is some(risk) {
    return "A hole will freeze before {risk.beluga.title} gets there. Go and renew it."
  }

  flag = try nearest_flag(crossing)
  if crossing.whale.x <= flag.x + overshoot { return none }
  if crossing.whale.facing == :bayward {
    return "Make a hole on {flag.beluga.title}'s dashed line."
  }

  "{flag.beluga.title} can't get this far. Turn back and close the gap."
}

fn hint_for(crossing: Crossing, forecast: Forecast) -> Text? {
  failing = try forecast.first_to_fail(crossing)
  flag = nearest_flag(crossing) else return "{failing.title} won't get through as things stand."
  if crossing.whale.stroke == :surfaced { return "Let go to dive again." }
  match crossing.strikes.size {
    0 => "Hold to rise before the ring passes {flag.beluga.title}'s limit."
    1 => "Deeper starts hit harder. Ice that's brighter than the ring will break."
    else => none
  }
}
