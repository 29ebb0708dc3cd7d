// How the crossing went.
import ../game
import ./tally { Tally }

pub view Results() {
  <section class="results">
    <Tally party={game.crossing.party}/>
    <button on.click={game.show_menu()}>"All crossings"</button>
    <button on.click={game.restart()}>"Try again"</button>
  </section>
}
