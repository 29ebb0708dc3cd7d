import browser
import ./game
import ./views/hud { Hud }

view Page() {
  <main class="dark" on.keydown={press(event)} on.keyup={game.release(:key(event.code))}>
    <canvas
      id="sea"
      role="img"
      aria-label="The sea under the ice"
      on.mount={if element.get_context("2d") is some(pen) { await game.run(pen) }}
      on.pointerdown={game.hold_with(event)}
      on.pointermove={}
      on.pointerup={game.release(:pointer(event.id))}
      on.pointercancel={game.release(:pointer(event.id))}
      on.contextmenu.prevent={}
    ></canvas>
    <Hud/>
  </main>
}

fn press(event: KeyEvent) {
  match event.code {
    "Space" | "ArrowUp" => game.hold(:key(event.code))
    "ArrowLeft" => game.face(:bayward)
    "ArrowRight" => game.face(:seaward)
    else => return
  }

  event.prevent_default()
}
