// How the crossing went.
import ../game
import ../rules/beluga { Beluga }
import ../rules/log { entry_for }
import ../rules/party { Party }
import ./log_table { LogTable }
import ./route_map { RouteMap }
import ./tally { Tally }

pub view Results() {
  var chosen: Beluga? = none

  <section class="results">
    <div class="page">
      <header>
        <hgroup>
          // The focus starts here, so that one press of Space too many doesn't skip the map.
          <h1 tabindex="-1" autofocus>{headline(game.crossing.party)}</h1>
          <p>
            "{game.crossing.level.title}, in {game.crossing.strikes.size.with_noun("blow", "blows")}"
          </p>
        </hgroup>
        <div class="row">
          <button class="ghost" on.click={game.show_menu()}>"All crossings"</button>
          <button on.click={game.restart()}>"Try again"</button>
        </div>
      </header>
      <RouteMap chosen={@chosen}/>
      <LogTable entries={game.crossing.party.followers.map(entry_for)} chosen={edit @chosen}/>
      <Tally party={game.crossing.party}/>
    </div>
  </section>
}

fn headline(party: Party) -> Text {
  through = party.count(:through)
  if through == party.followers.size { return "Everyone reached open water" }
  if through == 0 { return "Nobody got through today" }
  "{through} of {party.followers.size} reached open water"
}
