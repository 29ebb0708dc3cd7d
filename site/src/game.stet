// The crossing that's being played, and the loop that moves and paints it.
import browser
import ./draw/cast { Cast }
import ./draw/pen { Pen, fit }
import ./draw/picture
import ./progress
import ./rules/crossing { Crossing, Level }
import ./rules/forecast { Forecast }
import ./rules/levels { levels }
import ./rules/pilot
import ./rules/units { second }
import ./rules/whale { Facing }
import ./sound

// A hidden tab gets no frames, so a longer gap than this counts as this much.
const longest_frame_seconds = 0.25

const hurried_speed = 4.0

// Behind the menu, the pilot plays. `ending` is a moment to watch the last arrival.
pub type Phase = menu | briefing | playing | paused | ending | finished

// Something that can hold the button down. It's let go when the last of them is.
pub type Grip = key(Text) | pointer(Int)

pub var phase = Phase.menu
pub var crossing = demonstration()

// This isn't kept up behind the menu, where nothing shows it.
pub var forecast = Forecast(@crossing)

var cast = Cast(@crossing)
var grips = Set<Grip>()
pub var is_hurrying = false

// The part of a tick that has passed, but hasn't been played yet.
var ahead = 0.0

pub live is_held = @grips.size > 0
pub live is_hurry_offered = @forecast.is_way_open(@crossing)

// It's already under way, so that the first screen has the party in it.
fn demonstration() -> Crossing {
  var shown = Crossing(levels[2])
  for _ in 0..13 * second { pilot.steer(edit shown) }
  shown
}

fn load(take next: Crossing, next_phase: Phase) {
  @cast = Cast(next)
  @forecast = Forecast(next)
  @crossing = next
  @ahead = 0.0
  enter(next_phase)
}

// A dialog takes the release of a key for itself, so nothing stays held from one phase to the next.
fn enter(next_phase: Phase) {
  @phase = next_phase
  @grips = Set<Grip>()
  @is_hurrying = false
}

pub fn show_menu() { load(demonstration(), :menu) }

pub fn brief(level: Level) { load(Crossing(level), :briefing) }

pub fn restart() { load(Crossing(@crossing.level), :playing) }

pub fn play() {
  sound.wake()
  enter(:playing)
}

pub fn pause() {
  if @phase == :playing { enter(:paused) }
}

pub fn end_day() {
  @crossing.end_day()
  @forecast = Forecast(@crossing)
  play()
}

pub fn hold(grip: Grip) {
  if @phase != :playing { return }
  @grips.add(grip)
  @is_hurrying = false
}

// Only a blow or the end of the day can close the way, and a hold or a pause comes before those.
pub fn toggle_hurry() {
  if @phase == :playing and @is_hurry_offered and not @is_held { @is_hurrying = not @is_hurrying }
}

// Only the main button counts, since a menu can swallow the release of another.
pub fn hold_with(event: PointerEvent) {
  if event.button == 0 { hold(:pointer(event.id)) }
}

pub fn release(grip: Grip) { @grips.swap_remove(grip) }

pub fn face(facing: Facing) { @crossing.face(facing) }

pub fn turn() {
  face(if @crossing.whale.facing == :seaward { :bayward } else { :seaward })
}

task pause_when_left {
  loop {
    await Window.wait_for(["blur", "visibilitychange"])
    pause()
  }
}

task linger {
  run while @phase == :ending

  await sleep(1.5s)
  enter(:finished)
}

// The whale is drawn above a footer, which `footer_height` measures on a screen of a given height.
pub fn run(pen: Pen, footer_height: fn(F64) -> F64) {
  var last_frame = await Window.next_frame()
  loop {
    now = await Window.next_frame()
    seconds = min((now - last_frame) / 1000.0, longest_frame_seconds)
    last_frame = now
    if @phase == :finished { continue }
    speed = if @is_hurrying { hurried_speed } else { 1.0 }
    moved = if @phase is :briefing | :paused { 0.0 } else { speed * seconds }
    pass(moved)
    size = fit(pen)
    scene = @cast.stage(@crossing, @ahead, moved, size, footer_height(size.1))
    picture.draw(pen, scene, @crossing, @forecast, @cast, @phase is :playing | :paused)
  }
}

fn pass(seconds: F64) {
  @ahead += seconds * F64(second)
  while @ahead >= 1.0 {
    @ahead -= 1.0
    if @phase == :menu { demonstrate_tick() } else { play_tick() }
  }
}

fn demonstrate_tick() {
  pilot.steer(edit @crossing)
  if @crossing.is_over() { show_menu() }
}

fn play_tick() {
  had_star = @crossing.stars() > 0
  @forecast.follow(edit @crossing, @is_held)
  sound.play_news(@crossing)

  // The first star is kept at once, since the player may not stay for the end.
  if not had_star and @crossing.stars() > 0 { progress.note(@crossing) }
  if @phase == :playing and @crossing.is_over() {
    progress.note(@crossing)
    enter(:ending)
  }
}
