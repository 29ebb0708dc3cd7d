// Paints a whole frame, from the back to the front.
import browser
import ../rules/crossing { Crossing }
import ./pack
import ./pen { Pen }
import ./scene { Scene }
import ./sky
import ./water

pub fn draw(pen: Pen, scene: Scene, crossing: Crossing) {
  sky.draw(pen, scene)
  water.draw(pen, scene, crossing)
  pack.draw_top(pen, scene, crossing)
  pack.draw_underside(pen, scene, crossing)
}
