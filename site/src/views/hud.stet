// What's laid over the sea during a crossing.
import icons { Icon }
import page
import viewport
import ../draw/color { tag_color }
import ../game
import ../layout { Layout }
import ../rules/advice { advice_for }
import ../rules/follower { Fate, Follower }
import ../sound
import ./strip { Strip }
import ./tally { Tally }
import ./words { clock, foretell }

pub live window_layout = Layout(F64(viewport.width), F64(viewport.height))

// How much of a screen's height the cards and the buttons take up, as they're drawn just now.
pub fn footer_height(screen_height: F64) -> F64 {
  footer = page.rect(".hud footer") else return 0.0
  screen_height - footer.y
}

pub view Hud() {
  live advice = advice_for(game.crossing, game.forecast)

  // As on the sea, a finger that lifts mustn't click a dialog that has come up under it.
  <div
    class="hud shape-{@window_layout.shape.name} cards-{@window_layout.cards.name}"
    class.is-narrow={@window_layout.is_narrow}
    class.is-low={@window_layout.is_low}
    on.touchend.prevent={}
  >
    <header>
      <div class="day">
        <h1>{game.crossing.level.title}</h1>
        <p>
          <span id="daylight">
            <Icon name={icons.sunset}/>
            "{clock(game.crossing.nightfall - game.crossing.now())} of light"
          </span>
          <span id="blows">
            "{game.crossing.strikes.size.with_noun("blow", "blows")}, par {game.crossing.level.par}"
          </span>
        </p>
      </div>
      <div class="overview"><Strip/></div>
      <Tools/>
    </header>
    <div class="advice" role="status">
      if @advice is some(advice) { <p class.urgent={advice.is_warning}>{advice.text}</p> }
    </div>
    <footer>
      <TurnButton/>
      <div class="party">
        <ul class="followers" aria-label="The party">
          for seat, follower in game.crossing.party.followers key seat {
            <Card follower={follower} fate={game.forecast.fate_of(seat)}/>
          }
        </ul>
        <Tally party={game.crossing.party}/>
      </div>
      if game.is_hurry_offered { <HurryButton/> }
      <RiseButton/>
    </footer>
  </div>
}

view Tools() {
  <div class="tools">
    <PlayButton
      class="ghost icon"
      aria-label="Mute"
      aria-pressed={sound.is_muted}
      data-tip="Mute"
      data-tip-keys="M"
      on.press={sound.toggle()}
    >
      <Icon name={if sound.is_muted { icons.volume_x } else { icons.volume_2 }}/>
    </PlayButton>
    <PlayButton
      class="ghost icon"
      aria-label="Pause"
      data-tip="Pause"
      data-tip-keys="P"
      on.press={game.pause()}
    >
      <Icon name={icons.pause}/>
    </PlayButton>
  </div>
}

view Card(follower: Follower, fate: Fate) {
  live percent = 100 * follower.breath / follower.beluga.lungs

  <li style.color={tag_color(follower.beluga)}>
    <b>{follower.beluga.title}</b>
    <small>{follower.status().label}</small>
    <p class="forecast" class.safe={fate is :through(_)}>
      if not follower.has_finished() {
        for i, part in foretell(fate, game.crossing.now()) key i { <span>{part}</span> " " }
      }
    </p>
    <div
      class="breath"
      role="meter"
      aria-label="{follower.beluga.title}'s breath"
      aria-valuenow={@percent}
    >
      <div style.width="{@percent}%"></div>
    </div>
  </li>
}

// A tap gives no click while another finger is down, so a finger or a pen presses this as it lands,
// and any click of its isn't counted. A click from the keyboard has a count of 0.
view PlayButton(on.press, children: view(), ...button) {
  var was_touched = false

  <button
    ...
    on.pointerdown={
      @was_touched = event.touch or event.pen
      if @was_touched { on.press() }
    }
    on.click={if not @was_touched or event.click_count == 0 { on.press() }}
  >
    children()
  </button>
}

view TurnButton() {
  <PlayButton class="pad turn" on.press={game.turn()}>
    <Icon name={icons.arrow_left_right}/>
    "Turn"
  </PlayButton>
}

view HurryButton() {
  <PlayButton
    class="pad hurry"
    aria-pressed={game.is_hurrying}
    aria-disabled={game.is_held}
    aria-keyshortcuts="F"
    on.press={game.toggle_hurry()}
  >
    <Icon name={icons.fast_forward}/>
    "Hurry"
  </PlayButton>
}

view RiseButton() {
  <button
    class="pad rise"
    class.held={game.is_held}
    on.pointerdown={game.hold_with(event)}
    on.pointermove={}
    on.pointerup={game.release(:pointer(event.id))}
    on.pointercancel={game.release(:pointer(event.id))}
    on.contextmenu.prevent={}
    on.keydown.enter={game.hold(:key(event.code))}
  >
    <Icon name={icons.arrow_up_to_line}/>
    "Hold to rise"
  </button>
}
