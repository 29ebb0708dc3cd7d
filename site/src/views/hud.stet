// What's laid over the sea during a crossing.
import icons { Icon }
import ../draw/color { tag_color }
import ../game
import ../rules/advice { advice_for }
import ../rules/follower { Follower }
import ../sound
import ./strip { Strip }
import ./tally { Tally }
import ./words { clock }

pub view Hud() {
  live advice = advice_for(game.crossing)

  <div class="hud">
    <header>
      <div class="day">
        <h1>{game.crossing.level.title}</h1>
        <p>
          <span id="daylight">
            <Icon name={icons.sunset}/>
            "{clock(game.crossing.nightfall - game.crossing.now())} of light"
          </span>
          <span id="blows">
            "{game.crossing.strikes.size.with_noun("blow", "blows")}, par {game.crossing.level.par}"
          </span>
        </p>
      </div>
      <div class="overview"><Strip/></div>
      <Tools/>
    </header>
    <div class="advice" role="status">
      if @advice is some(advice) { <p class.urgent={advice.is_warning}>{advice.text}</p> }
    </div>
    <footer>
      <TurnButton/>
      <div class="party">
        <ul class="followers" aria-label="The party">
          for seat, follower in game.crossing.party.followers key seat {
            <Card follower={follower}/>
          }
        </ul>
        <Tally party={game.crossing.party}/>
      </div>
      <RiseButton/>
    </footer>
  </div>
}

view Tools() {
  <div class="tools">
    <button
      class="ghost icon"
      aria-label="Mute"
      aria-pressed={sound.is_muted}
      data-tip="Mute"
      data-tip-keys="M"
      on.click={sound.toggle()}
    >
      <Icon name={if sound.is_muted { icons.volume_x } else { icons.volume_2 }}/>
    </button>
    <button
      class="ghost icon"
      aria-label="Pause"
      data-tip="Pause"
      data-tip-keys="P"
      on.click={game.pause()}
    >
      <Icon name={icons.pause}/>
    </button>
  </div>
}

view Card(follower: Follower) {
  <li style.color={tag_color(follower.beluga)}>
    <b>{follower.beluga.title}</b>
    <small>{follower.status().label}</small>
    <div class="breath" title="Breath">
      <div style.width="{100 * follower.breath / follower.beluga.lungs}%"></div>
    </div>
  </li>
}

// A tap gives no click while another finger is down, so a finger turns the whale as it lands, and
// its click isn't counted. A click from the keyboard has a count of 0.
view TurnButton() {
  var was_touched = false

  <button
    class="pad turn"
    on.pointerdown={
      @was_touched = event.touch
      if event.touch { game.turn() }
    }
    on.click={if not @was_touched or event.click_count == 0 { game.turn() }}
  >
    <Icon name={icons.arrow_left_right}/>
    "Turn"
  </button>
}

view RiseButton() {
  <button
    class="pad rise"
    class.held={game.is_held}
    on.pointerdown={game.hold_with(event)}
    on.pointermove={}
    on.pointerup={game.release(:pointer(event.id))}
    on.pointercancel={game.release(:pointer(event.id))}
    on.contextmenu.prevent={}
    on.keydown.enter={game.hold(:key(event.code))}
  >
    <Icon name={icons.arrow_up_to_line}/>
    "Hold to rise"
  </button>
}
