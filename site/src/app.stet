// Breathing Holes: a bowhead whale breaks the ice for a party of belugas.
import browser
import widgets/tooltips { Tooltips }
import ./game
import ./keys
import ./views/briefing { Briefing, Paused }
import ./views/hud { Hud, footer_height }
import ./views/menu { Menu }
import ./views/results { Results }

view Page() {
  <main class="dark" on.keydown={keys.press(event)} on.keyup={keys.lift(event)}>
    <canvas
      id="sea"
      role="img"
      aria-label="A bowhead whale and a party of belugas under the sea ice"
      on.mount={if element.get_context("2d") is some(pen) { await game.run(pen, footer_height) }}
      on.pointerdown={game.hold_with(event)}
      on.pointermove={}
      on.pointerup={game.release(:pointer(event.id))}
      on.pointercancel={game.release(:pointer(event.id))}
      on.contextmenu.prevent={}
      // A finger's click goes to whatever is under it when it lifts, which may by then be a dialog.
      on.touchend.prevent={}
    ></canvas>
    if game.phase is :playing | :paused | :ending { <Hud/> }
    match game.phase {
      :menu => <Menu/>
      :briefing => <Briefing/>
      :paused => <Paused/>
      :finished => <Results/>
      :playing | :ending => {}
    }
    <Tooltips/>
  </main>
}
