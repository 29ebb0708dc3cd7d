// The pack ice: how thick it is, how it drifts, and what a blow does to it.
import math { pi }
import ./hole { Hole }
import ./units { Centimeters, Drift, meter, second }

pub const slab_width = 2 * meter
const slabs_a_mark = 5

// A chart has a mark for every ten meters. The digits 1 to 9 are bare ice of 20 to 180 cm, and the
// letters a to i are the same ice under snow.
pub type Chart = Text where it.size >= 2 and it.bytes.all(mark => mark is '1'..='9' | 'a'..='i')

// `wind` moves the whole pack. `shear` moves some stretches faster than others, so that the gaps
// between holes widen and narrow. `hole_life` is how long the smallest hole stays open.
pub data Weather { wind: Int = 0, shear: Int = 0, hole_life: Int = 30 * second }

pub data Slab { origin: Int, drift: Drift, thickness: Centimeters, snow: Centimeters }

pub fn Slab.x_at(self, time: Int) -> Int { @origin + @drift * time }

// How much daylight gets through this much ice or snow, from 0 to 1.
pub fn light_through(cover: Centimeters) -> F64 { max(1.0 - F64(cover) / 175.0, 0.0) }

// Snow dims the light, but adds nothing to the ice's strength.
pub fn Slab.light(self) -> F64 { light_through(@thickness + @snow) }

pub type Ice { pub readonly slabs: List<Slab> }
  claim @slabs.size > 0

pub fn Ice.new(chart: Chart, weather: Weather) -> Ice {
  last = (chart.size - 1) * slabs_a_mark
  slabs = List.filled_by(last + 1, index => Slab {
    origin: index * slab_width,
    drift: drift_of(weather, F64(index) / F64(last)),
    thickness: blend(chart, index, thickness_of),
    snow: blend(chart, index, snow_of),
  })

  Ice { slabs }
}

fn drift_of(weather: Weather, fraction: F64) -> Drift {
  weather.wind + (F64(weather.shear) * (3.0 * pi * fraction).sin()).round().to_int_clamped()
}

fn thickness_of(mark: u8) -> Int {
  20 * Int(if mark >= 'a' { mark - 'a' + 1 } else { mark - '0' })
}

fn snow_of(mark: u8) -> Int {
  if mark >= 'a' { 55 } else { 0 }
}

// A slab between two marks takes after each, by how near it is.
fn blend(chart: Str, index: Int, measure: fn(u8) -> Int) -> Int {
  before = measure(chart[index / slabs_a_mark])
  after = measure(chart[index.ceil_div(slabs_a_mark)])
  before + (after - before) * (index % slabs_a_mark) / slabs_a_mark
}

pub fn Ice.bay_edge(self) -> Hole { Hole { origin: @slabs[0].origin, drift: @slabs[0].drift } }

pub fn Ice.sea_edge(self) -> Hole {
  last = @slabs[@slabs.size - 1]
  Hole { origin: last.origin, drift: last.drift }
}

// The last slab that starts at or before `x`. It's none in the open water at either end.
pub fn Ice.slab_over(self, x: Int, time: Int) -> Slab? {
  spec starts_by = @slabs.filter(slab => slab.origin + slab.drift * time <= x)
  spec last = @slabs[@slabs.size - 1]
  claim result == if x < last.origin + last.drift * time { starts_by.last() } else { none }

  if x >= @sea_edge().x_at(time) { return none }
  @slabs.last_where(slab => slab.x_at(time) <= x)
}

pub fn breaks(blow: Centimeters, thickness: Centimeters) -> Bool { blow >= thickness }

// Force that's left over makes a wider hole, which lasts a second longer for every five
// centimeters.
pub fn Weather.life_of_hole(self, blow: Centimeters, thickness: Centimeters) -> Int {
  require breaks(blow, thickness)
  claim result >= @hole_life

  @hole_life + (blow - thickness) * second / 5
}
