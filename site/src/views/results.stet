// How the crossing went.
import ../game
import ../rules/beluga { Beluga }
import ../rules/crossing { Crossing }
import ../rules/levels { level_after }
import ../rules/log { entry_for }
import ../rules/party { Party }
import ./log_table { LogTable }
import ./route_map { RouteMap }
import ./stars { StarRow }
import ./tally { Tally }

pub view Results() {
  var chosen: Beluga? = none

  <section class="results">
    <div class="page">
      <header>
        <hgroup>
          // The focus starts here, so that one press of Space too many doesn't skip the map.
          <h1 tabindex="-1" autofocus>{headline(game.crossing.party)}</h1>
          <p><StarRow stars={game.crossing.stars()}/><span>{summary(game.crossing)}</span></p>
        </hgroup>
        <Choices/>
      </header>
      <RouteMap chosen={@chosen}/>
      <Tally party={game.crossing.party}/>
      <LogTable entries={game.crossing.party.followers.map(entry_for)} chosen={edit @chosen}/>
    </div>
  </section>
}

view Choices() {
  live next = level_after(game.crossing.level)
  live is_won = game.crossing.stars() >= 2

  <div class="row">
    <button class="ghost" on.click={game.show_menu()}>"All crossings"</button>
    <button class.primary={not @is_won} on.click={game.restart()}>"Try again"</button>
    if @is_won and @next is some(next) {
      <button class="primary" on.click={game.brief(next)}>"On to {next.title}"</button>
    }
  </div>
}

fn summary(crossing: Crossing) -> Text {
  level = crossing.level
  goal = match crossing.stars() {
    0 => "Get anyone through for a star."
    1 => "Get everyone through for a second star."
    2 => "Do it in {level.par} for the third star."
    3 => "That's within the par of {level.par}."
  }

  "{level.title}, in {crossing.strikes.size.with_noun("blow", "blows")}. {goal}"
}

fn headline(party: Party) -> Text {
  through = party.count(:through)
  if through == party.followers.size { return "Everyone reached open water" }
  if through == 0 { return "Nobody got through today" }
  "{through} of {party.followers.size} reached open water"
}
