import browser
import ./draw/pen { fit }
import ./draw/picture
import ./draw/scene { Scene }
import ./rules/crossing { Crossing }
import ./rules/levels { levels }

fn paint(canvas: HTMLCanvasElement) {
  pen = canvas.get_context("2d") else return
  (width, height) = fit(pen)
  picture.draw(
    pen,
    Scene { width, height, center: 35.0, time: 0.0, dusk: 0.0 },
    Crossing(levels[2]),
  )
}

view Page() {
  <main>
    <canvas
      id="sea"
      role="img"
      aria-label="The sea under the ice"
      on.mount={paint(element)}
    ></canvas>
  </main>
}
