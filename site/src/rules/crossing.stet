// One day's crossing, in which the whale's blows meet the ice and the party follows.
import ./beluga { Beluga }
import ./hole { bay, sea, young_ice }
import ./ice { Chart, Ice, Weather, breaks }
import ./party { Party }
import ./units { Centimeters, meter }
import ./whale { Facing, Whale }

// The whale turns by itself when it's this far out from either edge of the ice.
const leash = 45 * meter

// `daylight` is in ticks, and `par` is how few blows earn the last star.
pub data Level {
  title: Text,
  about: Text = "",
  chart: Chart,
  weather: Weather = Weather {},
  belugas: List<Beluga>,
  daylight: Int,
  par: Int,
}

// `origin` is where the ice that was struck had been at dawn, as for a hole.
pub data Strike { x: Int, origin: Int, time: Int, blow: Centimeters, thickness: Centimeters }

pub fn Strike.has_broken(self) -> Bool { breaks(@blow, @thickness) }

pub type Crossing {
  pub readonly level: Level,
  pub readonly ice: Ice,
  pub readonly whale: Whale,
  pub readonly party: Party,
  pub readonly strikes: List<Strike> = [],
  pub readonly nightfall: Int,
}

pub fn Crossing.new(level: Level) -> Crossing {
  claim result.party.followers.map(follower => follower.beluga) == level.belugas

  ice = Ice(level.chart, level.weather)
  party = Party(level.belugas, ice.bay_edge(), ice.sea_edge())
  whale = Whale { x: -12 * meter, depth: 2 * meter }
  Crossing { level, ice, whale, party, nightfall: level.daylight }
}

pub fn Crossing.now(self) -> Int { @party.now }

pub fn Crossing.is_light(self) -> Bool { @now() < @nightfall }

pub fn Crossing.is_over(self) -> Bool {
  claim if result { @party.count(:traveling) == 0 }

  @party.followers.all(follower => follower.has_finished())
    or (not @is_light() and @party.count(:traveling) == 0)
}

pub fn Crossing.face(edit self, facing: Facing) { @whale.facing = facing }

pub fn Crossing.end_day(edit self) { @nightfall = min(@nightfall, @now()) }

// Moves everything on by a tick.
pub fn Crossing.advance(edit self, is_held: Bool) {
  claim @party.followers.size == old @party.followers.size
  claim every i, before in old @party.followers { @party.followers[i].beluga == before.beluga }

  @party.advance(@is_light())
  if @whale.x > @party.holes[sea].x_at(@now()) + leash { @face(:bayward) }
  if @whale.x < @party.holes[bay].x_at(@now()) - leash { @face(:seaward) }
  if @whale.swim(is_held and @is_light()) is some(blow) { @strike(@whale.x, blow) }
}

// What a blow at `x` has to break. It's none in the bay and the sea, and 0 in an open hole.
pub fn Crossing.thickness_over(self, x: Int) -> Centimeters? {
  spec is_at_edge =
    @party.holes[bay].covers(x, @party.now) or @party.holes[sea].covers(x, @party.now)
  claim (result is none) == (is_at_edge or @ice.slab_over(x, @party.now) is none)

  // It's the least of the slab's own thickness, in which snow plays no part, and the young ice of
  // each hole there.
  claim if result is some(thickness) and @ice.slab_over(x, @party.now) is some(slab) {
    thickness <= slab.thickness
      and (every hole in @party.holes {
        if hole.covers(x, @party.now) { thickness <= young_ice(hole, @party.now) }
      })
      and (thickness == slab.thickness or any hole in @party.holes {
        hole.covers(x, @party.now) and thickness == young_ice(hole, @party.now)
      })
  }

  slab = try @ice.slab_over(x, @now())
  if @party.holes[bay].covers(x, @now()) or @party.holes[sea].covers(x, @now()) { return none }
  known = @party.hole_over(x) else return slab.thickness
  min(@party.holes[known].skin_at(@now()), slab.thickness)
}

fn Crossing.strike(edit self, x: Int, blow: Centimeters) {
  // A blow as great as the thickness leaves a hole there, and a lesser one changes nothing.
  claim if old @thickness_over(x) is some(thickness) and blow >= thickness {
    any hole in @party.holes {
      hole.covers(x, @now()) and hole.closes_at >= @now() + @level.weather.hole_life
    }
  } else {
    identical(@party, old @party)
  }

  claim @party.followers.size == old @party.followers.size
  claim every i, before in old @party.followers { @party.followers[i].beluga == before.beluga }

  slab = @ice.slab_over(x, @now()) else return
  thickness = @thickness_over(x) else return
  @strikes.push(Strike { x, origin: x - slab.drift * @now(), time: @now(), blow, thickness })
  if breaks(blow, thickness) {
    @party.open_hole(x, slab.drift, @level.weather.life_of_hole(blow, thickness))
  }
}

pub type Stars = Int where 0 <= it <= 3

// There's a star for getting anyone through, one for everyone, and one for doing that within par.
pub fn Crossing.stars(self) -> Stars {
  through = @party.count(:through)
  if through == 0 { return 0 }
  if through < @party.followers.size { return 1 }
  if @strikes.size > @level.par { 2 } else { 3 }
}
