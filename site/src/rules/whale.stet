// The bowhead, which always swims on, rises while the button is held, and otherwise dives.
import ./units { Centimeters, meter, meters_a_second }

pub const deepest = 30 * meter
pub const cruise_speed = 7 * meters_a_second
const dive_speed = 6 * meters_a_second

// These are changes of speed in one tick.
const thrust = cruise_speed / 35
const lift = 2 * meters_a_second / 5
const drag = meters_a_second

// How far the crown of the whale's head is below the ice.
pub type Depth = Int where 0 <= it <= deepest

pub type Facing = seaward | bayward

// A whale that has surfaced stays up until the button is let go.
pub type Stroke = diving | rising(from: Depth) | surfaced

pub data Whale {
  x: Int,
  depth: Depth,
  speed: Int = cruise_speed,
  climb: Int = 0,
  facing: Facing = :seaward,
  stroke: Stroke = :diving,
}

// Each meter of the rise breaks five centimeters of ice.
pub fn blow_from(depth: Depth) -> Centimeters {
  claim result <= 150 and result * meter <= 5 * depth < (result + 1) * meter

  depth * 5 / meter
}

pub proof fn deeper_is_harder(shallow: Depth, deep: Depth) {
  claim if deep >= shallow { blow_from(deep) >= blow_from(shallow) }
  claim if deep >= shallow + meter { blow_from(deep) > blow_from(shallow) }
}

// The blow that holding the button from now on would give.
pub fn Whale.blow(self) -> Centimeters {
  claim if @stroke == :diving { result == blow_from(@depth) }

  match @stroke {
    :rising(from) => blow_from(from)
    :diving => blow_from(@depth)
    :surfaced => 0
  }
}

// Moves on by a tick. Returns the blow, if the whale has just reached the top of a rise.
pub fn Whale.swim(edit self, is_held: Bool) -> Centimeters? {
  spec is_rising = is_held and old @stroke != :surfaced
  claim if is_rising { @depth < old @depth or @depth == 0 }
  claim (result is not none) == (is_rising and @depth == 0)

  // The blow is settled where the rise starts, and doesn't change on the way up.
  claim if result is some(blow) { blow == (old self).blow() }
  claim if is_rising and result is none { @blow() == (old self).blow() }

  cruise = if @facing == :seaward { cruise_speed } else { -cruise_speed }
  @speed += (cruise - @speed).clamp(-thrust, thrust)
  @x += @speed

  if not is_held {
    @dive()
    return none
  }

  if @stroke == :surfaced { return none }
  @rise()
}

fn Whale.dive(edit self) {
  @stroke = :diving
  @climb = max(@climb - drag, -dive_speed)
  @depth = (@depth - @climb).clamp(0, deepest)
  if @depth == deepest { @climb = 0 }
}

fn Whale.rise(edit self) -> Centimeters? {
  if @stroke == :diving { @stroke = :rising(@depth) }
  @climb = max(@climb, 0) + lift
  if @climb < @depth {
    @depth -= @climb
    return none
  }

  blow = @blow()
  (@depth, @climb, @speed, @stroke) = (0, 0, 0, :surfaced)
  blow
}

// Where holding the button from now on would take the whale, a tick at a time, up to the ice.
pub fn Whale.path_up(self) -> List<Whale> {
  var ghost = copy self, path: List<Whale> = []
  while ghost.stroke != :surfaced {
    _ = ghost.swim(true)
    path.push(ghost)
  }

  path
}
