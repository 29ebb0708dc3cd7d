// The whole crossing in miniature, which shows the stragglers who are off the screen.
import ../draw/color { tag_color }
import ../game
import ../rules/follower { Follower }
import ../rules/hole { bay, is_bay_or_sea, sea }

pub view Strip() {
  live at_risk = game.forecast.holes_at_risk(game.crossing)

  <div class="strip" role="img" aria-label="The party's progress from the bay to the open sea">
    <span>"Bay"</span>
    <div class="track">
      for i, hole in game.crossing.party.holes key i {
        if is_bay_or_sea(i) { continue }
        <i
          class="hole"
          class.frozen={not hole.is_open_at(game.crossing.now())}
          class.at-risk={@at_risk.has(i)}
          style.left="{percent(hole.x_at(game.crossing.now()))}%"
        ></i>
      }
      <i class="whale" style.left="{percent(game.crossing.whale.x)}%"></i>
      for seat, follower in game.crossing.party.followers key seat {
        <i
          class="follower"
          style.left="{percent(place_of(follower))}%"
          style.top="{13 + 3 * seat}px"
          style.background-color={tag_color(follower.beluga)}
        ></i>
      }
    </div>
    <span>"Sea"</span>
  </div>
}

fn place_of(follower: Follower) -> Int {
  follower.x_at(game.crossing.party.holes, game.crossing.now())
}

fn percent(x: Int) -> F64 {
  (holes, now) = (game.crossing.party.holes, game.crossing.now())
  (from, to) = (holes[bay].x_at(now), holes[sea].x_at(now))
  (100.0 * F64(x - from) / F64(to - from)).clamp(0.0, 100.0).round_to(1)
}
