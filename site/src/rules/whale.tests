import ./units { second }

fn swim_for(edit whale: Whale, ticks: Int, is_held: Bool) -> List<Int> {
  var blows = List<Int>()
  for _ in 0..ticks {
    if whale.swim(is_held) is some(blow) { blows.push(blow) }
  }

  blows
}

test "a long hold gives one blow, of five centimeters for each meter" {
  for (meters, blow) in [(4, 20), (17, 85), (30, 150)] {
    var whale = Whale { x: 0, depth: meters * meter }
    expect swim_for(edit whale, 5 * second, true) == [blow]
    expect whale.depth == 0
  }
}

test "a whale that's left alone dives to thirty meters, and swims on at seven a second" {
  var whale = Whale { x: 0, depth: 0 }
  expect swim_for(edit whale, 10 * second, false).is_empty()
  expect (whale.x, whale.depth) == (70 * meter, 30 * meter)
}

test "a rise that's broken off doesn't strike, even if the whale coasts up to the ice" {
  var whale = Whale { x: 0, depth: 20 * meter }
  while whale.depth > meter { _ = whale.swim(true) }
  expect swim_for(edit whale, second, false).is_empty()
}

test "a rise that's taken up again counts from where it was taken up" {
  var whale = Whale { x: 0, depth: 30 * meter }
  _ = swim_for(edit whale, second, true)
  _ = whale.swim(false)
  expect whale.depth / meter == 19
  expect swim_for(edit whale, 3 * second, true) == [97]
}

test "a whale that turns slows down, and then swims back" {
  var whale = Whale { x: 0, depth: 0, facing: :bayward }
  _ = whale.swim(false)
  expect whale.speed > 0
  _ = swim_for(edit whale, 2 * second, false)
  expect whale.speed == -cruise_speed
}

test "the path up ends where the blow lands" (depth: Depth, facing: Facing) {
  var whale = Whale { x: 0, depth, facing }
  aim = whale.path_up().last()?.x
  while whale.swim(true) is none {}
  expect aim == whale.x
}
