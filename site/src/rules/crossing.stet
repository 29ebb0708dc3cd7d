// One day's crossing, in which the whale's blows meet the ice and the party follows.
import ./beluga { Beluga }
import ./hole { Hole, bay, sea, young_ice }
import ./ice { Chart, Ice, Slab, Weather, breaks }
import ./party { Party, has_heard, has_opened }
import ./units { Centimeters, meter, second }
import ./whale { Facing, Whale }

// The whale turns by itself when it's this far out from either edge of the ice.
const leash = 45 * meter

// `daylight` is in ticks, and `par` is how few blows earn the last star.
pub data Level {
  title: Text,
  about: Text = "",
  chart: Chart,
  weather: Weather = Weather {},
  belugas: List<Beluga>,
  daylight: Int,
  par: Int,
}

// `origin` is where the ice that was struck had been at dawn, as for a hole.
pub data Strike { x: Int, origin: Int, time: Int, blow: Centimeters, thickness: Centimeters }

pub fn Strike.has_broken(self) -> Bool { breaks(@blow, @thickness) }

pub type Crossing {
  pub readonly level: Level,
  pub readonly ice: Ice,
  pub readonly whale: Whale,
  pub readonly party: Party,
  pub readonly strikes: List<Strike> = [],
  pub readonly nightfall: Int,
}
  // Apart from the bay and the sea, there's no hole but where a blow was great enough.
  claim every i in 2..@party.holes.size {
    any strike in @strikes { has_made(strike, @party.holes[i]) }
  }

spec fn has_made(strike: Strike, hole: Hole) -> Bool {
  strike.blow >= strike.thickness and strike.origin == hole.origin and strike.time == hole.opened_at
}

spec fn is_open_water(hole: Hole, edge: Slab) -> Bool {
  hole.origin == edge.origin and hole.drift == edge.drift and hole.closes_at > 24 * 3600 * second
}

pub fn Crossing.new(level: Level) -> Crossing {
  claim result.party.followers.map(follower => follower.beluga) == level.belugas
  claim result.party.now == 0 and result.nightfall == level.daylight

  // The only air at dawn is at the two ends of the ice, and that stays open all day and all night.
  spec slabs = result.ice.slabs
  claim result.party.holes.size == 2
    and is_open_water(result.party.holes[bay], slabs[0])
    and is_open_water(result.party.holes[sea], slabs[slabs.size - 1])

  ice = Ice(level.chart, level.weather)
  party = Party(level.belugas, ice.bay_edge(), ice.sea_edge())
  whale = Whale { x: -12 * meter, depth: 2 * meter }
  Crossing { level, ice, whale, party, nightfall: level.daylight }
}

pub fn Crossing.now(self) -> Int { @party.now }

pub fn Crossing.is_light(self) -> Bool { @now() < @nightfall }

pub fn Crossing.is_over(self) -> Bool {
  claim result == every follower in @party.followers {
    follower.place is :returned | :through
      or (follower.place is :waiting(_) and @party.now >= @nightfall)
  }

  @party.is_done(@nightfall)
}

pub fn Crossing.face(edit self, facing: Facing) {
  claim identical(self, Crossing { ..old self, whale: Whale { ..old @whale, facing } })

  @whale.facing = facing
}

pub fn Crossing.end_day(edit self) {
  claim not @is_light() and identical(self, Crossing { ..old self, nightfall: @nightfall })

  @nightfall = min(@nightfall, @now())
}

// The crossing as the whale will find it in the next tick, once the party has moved. It's only
// used in claims.
fn Crossing.with_party_moved(self) -> Crossing {
  var next = copy self
  next.party.advance(@party.now + 1 < @nightfall)
  next
}

// Moves everything on by a tick.
pub fn Crossing.advance(edit self, is_held: Bool) {
  spec is_rising = old (is_held and @party.now + 1 < @nightfall and @whale.stroke != :surfaced)
  spec moved = (old self).with_party_moved()

  // By day, a held button lifts the whale, whose blow lands just where and when it reaches the top.
  claim if is_rising and @whale.depth > 0 {
    @whale.depth < old @whale.depth and @whale.blow() == (old @whale).blow()
  }

  claim if is_rising and @whale.depth == 0 {
    has_struck(moved, self, @whale.x, (old @whale).blow())
  } else {
    is_untouched(moved, self)
  }

  // Ice never gives way by itself: with no blow, there's no new hole, and a frozen one stays so.
  claim if @strikes.size == old @strikes.size {
    @party.holes.size == old @party.holes.size and every i, before in old @party.holes {
      if not before.is_open_at(old @party.now) { @party.holes[i] == before }
    }
  }

  // Once the clock has run out, whoever was waiting stays where it was.
  claim if @party.now >= @nightfall {
    every i, before in old @party.followers {
      if before.place is :waiting(_) { @party.followers[i].place == before.place }
    }
  }

  // The first star is kept as soon as it's won, so the rest of the day mustn't take it back.
  claim if (old self).stars() >= 1 { @stars() >= 1 }

  claim @party.now == old @party.now + 1 and @nightfall == old @nightfall
  claim identical(@ice, old @ice) and identical(@level, old @level)
  claim @party.followers.size == old @party.followers.size
  claim every i, before in old @party.followers { @party.followers[i].beluga == before.beluga }

  // The party acts at the end of the tick, as the whale does, so it goes by the light then.
  @party.advance(@now() + 1 < @nightfall)
  if @whale.x > @party.holes[sea].x_at(@now()) + leash { @face(:bayward) }
  if @whale.x < @party.holes[bay].x_at(@now()) - leash { @face(:seaward) }
  if @whale.swim(is_held and @is_light()) is some(blow) { @strike(@whale.x, blow) }
}

// What a blow at `x` has to break. It's none in the bay and the sea, and 0 in an open hole.
pub fn Crossing.thickness_over(self, x: Int) -> Centimeters? {
  spec is_at_edge =
    @party.holes[bay].covers(x, @party.now) or @party.holes[sea].covers(x, @party.now)
  claim (result is none) == (is_at_edge or @ice.slab_over(x, @party.now) is none)

  // It's the least of the slab's own thickness, in which snow plays no part, and the young ice of
  // each hole there.
  claim if result is some(thickness) and @ice.slab_over(x, @party.now) is some(slab) {
    thickness <= slab.thickness
      and (every hole in @party.holes {
        if hole.covers(x, @party.now) { thickness <= young_ice(hole, @party.now) }
      })
      and (thickness == slab.thickness or any hole in @party.holes {
        hole.covers(x, @party.now) and thickness == young_ice(hole, @party.now)
      })
  }

  slab = try @ice.slab_over(x, @now())
  if @party.holes[bay].covers(x, @now()) or @party.holes[sea].covers(x, @now()) { return none }
  known = @party.hole_over(x) else return slab.thickness
  min(@party.holes[known].skin_at(@now()), slab.thickness)
}

spec fn is_untouched(before: Crossing, after: Crossing) -> Bool {
  identical(after.party, before.party) and after.strikes == before.strikes
}

// A blow on ice is noted. If it's as great as the thickness, it opens a hole that drifts with that
// slab, and lasts a second longer for each five centimeters left over. If not, nothing else
// changes.
spec fn has_struck(before: Crossing, after: Crossing, x: Int, blow: Int) -> Bool {
  now = before.party.now
  slab = before.ice.slab_over(x, now) else return is_untouched(before, after)
  thickness = before.thickness_over(x) else return is_untouched(before, after)
  closes_at = now + before.level.weather.hole_life + (blow - thickness) * second / 5
  after.strikes.last() is some(strike)
    and after.strikes == before.strikes + [strike]
    and (strike.x, strike.time, strike.blow, strike.thickness) == (x, now, blow, thickness)
    and strike.origin + slab.drift * now == x
    and if blow >= thickness {
      has_opened(before.party, after.party, x, slab.drift, closes_at)
        and has_heard(before.party, after.party, x)
    } else {
      identical(after.party, before.party)
    }
}

fn Crossing.strike(edit self, x: Int, blow: Centimeters) {
  claim has_struck(old self, self, x, blow)
  claim @party.followers.size == old @party.followers.size
  claim every i, before in old @party.followers { @party.followers[i].beluga == before.beluga }

  slab = @ice.slab_over(x, @now()) else return
  thickness = @thickness_over(x) else return
  @strikes.push(Strike { x, origin: x - slab.drift * @now(), time: @now(), blow, thickness })
  if breaks(blow, thickness) {
    @party.open_hole(x, slab.drift, @level.weather.life_of_hole(blow, thickness))
  }
}

pub type Stars = Int where 0 <= it <= 3

// There's a star for getting anyone through, one for everyone, and one for doing that within par.
pub fn Crossing.stars(self) -> Stars {
  spec has_anyone = any follower in @party.followers { follower.place == :through }
  spec has_everyone = has_anyone
    and every follower in @party.followers { follower.place == :through }
  claim (result >= 1) == has_anyone and (result >= 2) == has_everyone
  claim (result == 3) == (has_everyone and @strikes.size <= @level.par)
  claim if result >= 2 { @is_over() }

  through = @party.count(:through)
  if through == 0 { return 0 }
  if through < @party.followers.size { return 1 }
  if @strikes.size > @level.par { 2 } else { 3 }
}
