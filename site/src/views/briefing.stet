// The dialogs that hold a crossing still: one before it starts, and one for a pause.
import widgets/dialog { Dialog }
import widgets/shortcuts { KeyCaps }
import ../draw/color { tag_color }
import ../game
import ../keys
import ../rules/units { meter }
import ./hud

pub view Briefing() {
  live level = game.crossing.level

  <Dialog aria-label={@level.title} on.close={game.show_menu()}>
    <hgroup>
      <h2>{@level.title}</h2>
      <p>{@level.about}</p>
    </hgroup>
    <ul class="roll" aria-label="The party">
      for beluga in @level.belugas {
        <li>
          <span><b style.color={tag_color(beluga)}>{beluga.title}</b>", {beluga.about}"</span>
          <small>"{beluga.reach() / meter} m a breath"</small>
        </li>
      }
    </ul>
    <HowToPlay/>
    <footer>
      <button class="ghost" on.click={game.show_menu()}>"All crossings"</button>
      <button class="primary" autofocus on.click={game.play()}>"Dive"</button>
    </footer>
  </Dialog>
}

pub view Paused() {
  <Dialog aria-label="Paused" on.close={game.play()} on.keydown={keys.press_in_pause(event)}>
    <hgroup><h2>"Paused"</h2></hgroup>
    <HowToPlay/>
    <footer>
      <button class="ghost" on.click={game.show_menu()}>"All crossings"</button>
      <button on.click={game.restart()}>"Start again"</button>
      <button on.click={game.end_day()}>"End the day"</button>
      <button class="primary" autofocus on.click={game.play()}>"Go on"</button>
    </footer>
  </Dialog>
}

view HowToPlay() {
  live has_cards = hud.window_layout.cards != :hidden

  <ul class="how">
    <li>
      <b>"Hold to rise,"</b>
      " with "
      <KeyCaps keys="space"/>
      " or anywhere on the sea. Let go to dive. The deeper you start, the harder you hit."
    </li>
    <li>
      <b>"Read the light."</b>
      " A ring shows where you'd strike. Ice that's brighter than the ring will break."
    </li>
    <li>
      <b>"Mind the slowest."</b>
      " Make each hole before their flag. A blow within 5 m of an old hole only reopens that one."
      " If you miss, or a hole freezes, turn back with "
      <KeyCaps keys="left"/>
      " and "
      <KeyCaps keys="right"/>
      " or Turn."
    </li>
    <li>
      <b>"Look ahead."</b>
      " The forecast is how each beluga's day will end if no more blows land."
      if @has_cards { <span>" It's on their cards."</span> }
      " A hole framed in red will freeze too soon. Once all will get through, Hurry with "
      <KeyCaps keys="f"/>
      "."
    </li>
    if @has_cards {
      <li>
        <b>"Watch their breath."</b>
        " The bar on each beluga's card is the breath that it has left."
      </li>
    }
  </ul>
}
