// The crossing that's being played, and the loop that moves and paints it.
import browser
import ./draw/cast { Cast }
import ./draw/pen { Pen, fit }
import ./draw/picture
import ./rules/crossing { Crossing }
import ./rules/levels { levels }
import ./rules/units { second }
import ./rules/whale { Facing }

// A hidden tab gets no frames, so a longer gap than this counts as this much.
const longest_frame_seconds = 0.25

// Something that can hold the button down. It's let go when the last of them is.
pub type Grip = key(Text) | pointer(Int)

pub var crossing = Crossing(levels[0])
var cast = Cast(@crossing)
var grips = Set<Grip>()

// The part of a tick that has passed, but hasn't been played yet.
var ahead = 0.0

pub live is_held = @grips.size > 0

pub fn hold(grip: Grip) { @grips.add(grip) }

// Only the main button counts, since a menu can swallow the release of another.
pub fn hold_with(event: PointerEvent) {
  if event.button == 0 { hold(:pointer(event.id)) }
}

pub fn release(grip: Grip) { @grips.swap_remove(grip) }

pub fn face(facing: Facing) { @crossing.face(facing) }

pub fn turn() {
  face(if @crossing.whale.facing == :seaward { :bayward } else { :seaward })
}

// A key that's let go in another window is never reported.
task release_on_blur {
  loop {
    await Window.wait_for(["blur"])
    @grips = Set<Grip>()
  }
}

pub fn run(pen: Pen) {
  var last_frame = await Window.next_frame()
  loop {
    now = await Window.next_frame()
    seconds = min((now - last_frame) / 1000.0, longest_frame_seconds)
    last_frame = now
    pass(seconds)
    scene = @cast.stage(@crossing, @ahead, seconds, fit(pen))
    picture.draw(pen, scene, @crossing, @cast, true)
  }
}

fn pass(seconds: F64) {
  @ahead += seconds * F64(second)
  while @ahead >= 1.0 {
    @ahead -= 1.0
    @crossing.advance(@is_held)
  }
}
