import ./units { meters_a_second }

test "a chart's marks are ten meters apart, and the ice between them is blended" {
  ice = Ice("164", Weather {})
  expect ice.slabs.map(slab => slab.thickness) == [20, 40, 60, 80, 100, 120, 112, 104, 96, 88, 80]
  expect ice.sea_edge().x_at(0) == 20 * meter
}

test "thicker ice is darker, and snow darkens ice without thickening it" {
  slabs = Ice("25b", Weather {}).slabs
  (thin, thick, snowy) = (slabs[0], slabs[5], slabs[10])
  expect thin.light() > thick.light() and thin.light() > snowy.light()
  expect snowy.thickness == thin.thickness
}

test "there's no ice over the bay or the sea" {
  ice = Ice("164", Weather {})
  expect ice.slab_over(-1, 0) is none and ice.slab_over(20 * meter, 0) is none
  expect ice.slab_over(0, 0)?.thickness == 20
  expect ice.slab_over(20 * meter - 1, 0)?.thickness == 88
}

test "the wind carries the ice and both of its edges" {
  ice = Ice("164", Weather { wind: meters_a_second })
  expect ice.slab_over(17 * meter, 7 * second)?.thickness == 120
  expect ice.bay_edge().x_at(7 * second) == 7 * meter
  expect ice.sea_edge().x_at(7 * second) == 27 * meter
}

test "shear pushes the ends of the pack one way and its middle the other" {
  slabs = Ice("3333333", Weather { shear: 100 }).slabs
  expect [0, 5, 15, 25, 30].map(index => slabs[index].drift) == [0, 100, -100, 100, 0]
}

test "a hole lasts longer for force that's left over" {
  weather = Weather { hole_life: 20 * second }
  expect weather.life_of_hole(60, 60) == 20 * second
  expect weather.life_of_hole(110, 60) == 30 * second
}

test "a hole freezes on time, and its skin then thickens" {
  frozen = Hole { origin: 0, drift: 0, closes_at: 100 }
  expect [99, 100, 100 + 5 * second].map(time => frozen.skin_at(time)) == [0, 10, 15]
}

expect Chart.of("3") is none and Chart.of("30") is none and Chart.of("3c") is not none
