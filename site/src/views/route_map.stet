import browser
import ../draw/map
import ../draw/pen { Pen }
import ../game
import ../rules/beluga { Beluga }

const tracing_ms = 4000.0

// Traces the routes from dawn when it appears, and then keeps them up to date with `chosen`.
pub view RouteMap(chosen: Beluga?) {
  live highlighted = chosen

  fn trace_routes(pen: Pen) {
    start = await Window.next_frame()
    is_still = Window.matches_media("(prefers-reduced-motion: reduce)")
    loop {
      now = await Window.next_frame()
      done = if is_still { 1.0 } else { min((now - start) / tracing_ms, 1.0) }
      map.draw(pen, game.crossing, (done * F64(game.crossing.now())).to_int_clamped(), @highlighted)
    }
  }

  <figure>
    <canvas
      id="map"
      role="img"
      aria-label="A map of each beluga's route from the bay"
      on.mount={if element.get_context("2d") is some(pen) { await trace_routes(pen) }}
    ></canvas>
    <figcaption>
      <span><i class="open"></i>"Open hole"</span>
      <span><i class="frozen"></i>"Frozen over"</span>
      <span><b>"×"</b>"The ice held"</span>
      <span><i class="back"></i>"Turning back"</span>
      <span><i class="shades"></i>"Thin to thick"</span>
    </figcaption>
  </figure>
}
