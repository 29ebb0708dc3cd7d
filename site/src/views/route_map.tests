// The final map is read back against the same crossing as the rules play it, wide and tall.
import test_tabs { TestColor, becomes_true, css, wait }
import ../days { Day, Moves, ended, recall }
import ../helpers { Device, slim_window, small_window }
import ../pixels { color_of, cross_color, open_water, young_ice }
import ../rules/follower { Follower }
import ../rules/hole { bay, sea }

with test_tabs

const quick_window = Device { ..small_window, frame_rate: 5 }

// With reduced motion, the routes are shown whole, and there's no tracing to wait for.
fn still_day(moves: Moves, device: Device = quick_window) -> Day {
  day = Day(moves, device)
  day.tab.set_reduced_motion(true)
  day
}

fn end_day_at(edit day: Day, time: Duration) {
  day.play_until(time)
  day.tab.press("p")
  day.tab.click("End the day")
  day.crossing = ended(day.crossing)
  expect becomes_true(12s, () => day.tab.is_visible("Try again"))
}

// The map's canvas, on which the ice runs along the longer side with 86 pixels of water at each
// end.
data ShownMap { day: Day, is_tall: Bool, length: F64, breadth: F64 }

fn show_map(day: Day, is_tall: Bool) -> ShownMap {
  if is_tall { day.tab.resize(390, 800) } else { day.tab.resize(1280, 700) }
  wait(400ms)
  box = day.tab.bounding_box(css("#map"))
  expect (box.height > box.width) == is_tall
  ShownMap { day, is_tall, length: max(box.width, box.height), breadth: min(box.width, box.height) }
}

// How many pixels along the map a piece of ice is, by where it was at dawn.
fn ShownMap.place_of(self, origin: Int) -> F64 {
  86.0 + (@length - 172.0) * F64(origin) / F64(@day.crossing.party.holes[sea].origin)
}

fn ShownMap.place_of_hole(self, hole: Int) -> F64 {
  @place_of(@day.crossing.party.holes[hole].origin)
}

fn ShownMap.pixel(self, along: F64, across: F64) -> TestColor {
  (x, y) = if @is_tall { (across, along) } else { (along, across) }
  @day.tab.color_at(css("#map"), x.floor(), y.floor())
}

// The colors on a line across the middle of the map.
fn ShownMap.cut(self, along: F64) -> List<TestColor> {
  List.filled_by(
    (@breadth * 0.7).to_int_clamped(),
    step => @pixel(along, @breadth * 0.15 + F64(step)),
  )
}

fn ShownMap.expect_holes_and_crosses(self) {
  crossing = @day.crossing
  for hole in crossing.party.holes[2..] {
    colors = @cut(@place_of(hole.origin))
    color = if hole.is_open_at(crossing.now()) { open_water } else { young_ice }
    expect colors.count(other => other == color) >= 8
  }

  for strike in crossing.strikes {
    if not strike.has_broken() { expect @cut(@place_of(strike.origin)).has(cross_color) }
  }
}

// Between each two holes there's a line for those who swam that far, and for nobody else.
fn ShownMap.expect_routes(self, names: [F64]) {
  party = @day.crossing.party
  stops = party.holes.map(hole => @place_of(hole.origin)).sorted()
  for i in 1..stops.size {
    middle = (stops[i - 1] + stops[i]) / 2.0
    colors = @cut(middle)
    for seat, follower in party.followers {
      color = color_of(follower.beluga)
      if follower.route.any(swim => @place_of_hole(swim.to) > middle) {
        // One line can hide another where they cross.
        expect colors.has(color) or @cut(middle + 4.0).has(color)
      } else if (names[seat] - middle).abs() > 35.0 {
        expect not colors.has(color)
      }
    }
  }
}

fn is_in_water(follower: Follower) -> Bool { follower.hole() == bay or follower.hole() == sea }

// How far along each name is. One in the water is just past the edge of the ice, and the rest are
// looked for in their row along the side of the map.
fn ShownMap.name_places(self) -> List<F64> {
  row = List.filled_by(((@length - 172.0) / 3.0).to_int_clamped(), step => {
    along = 86.0 + 3.0 * F64(step)
    (along, @pixel(along, if @is_tall { 36.0 } else { 12.0 }))
  })

  var places = List<F64>()
  for seat, follower in @day.crossing.party.followers {
    if is_in_water(follower) {
      out = if @is_tall { 28.0 + 19.0 * F64(seat % 2) } else { 40.0 }
      places.push(@place_of_hole(follower.hole()) + if follower.hole() == bay { -out } else { out })
    } else {
      found = row.filter(((_, color)) => color == color_of(follower.beluga))
      expect found.size >= 2
      places.push((found[0].0 + found[found.size - 1].0) / 2.0)
    }
  }

  places
}

// A tag is wider than any line.
fn ShownMap.expect_names(self, names: [F64]) {
  for seat, follower in @day.crossing.party.followers {
    colors = if is_in_water(follower) {
      @cut(names[seat])
    } else {
      @expect_line(names[seat], @place_of_hole(follower.hole()))
      List.filled_by(if @is_tall { 66 } else { 30 }, across => @pixel(names[seat], F64(across)))
    }

    expect colors.count(color => color == color_of(follower.beluga)) >= 9
  }
}

// A pale line runs from just beside the row of names to a hole. No ice has that much red in it.
fn ShownMap.expect_line(self, name: F64, hole: F64) {
  water = @cut(hole).find(open_water) else panic("the hole isn't open")
  (from, to) = (if @is_tall { 70.0 } else { 34.0 }, @breadth * 0.15 + F64(water) + 5.0)
  for share in [0.2, 0.5] {
    (along, across) = (name + (hole - name) * share, from + (to - from) * share)
    around = List.filled_by(25, i => @pixel(along + F64(i % 5 - 2), across + F64(i / 5 - 2)))
    expect around.any(color => color.r > 120)
  }
}

fn lines_in(colors: [TestColor], color: TestColor) -> Int {
  List
    .filled_by(colors.size - 1, i => colors[i] != color and colors[i + 1] == color)
    .count(it => it)
}

fn expect_map(day: Day) {
  for is_tall in [false, true] {
    shown = show_map(day, is_tall)
    shown.expect_holes_and_crosses()
    names = shown.name_places()
    shown.expect_routes(names)
    shown.expect_names(names)
  }
}

test "the map of a windy crossing shows each hole on its own ice, and how far each beluga got" {
  set_time_limit(120s)
  var day = still_day(Moves {
    level: "Offshore Wind",
    holds: [4s, 10s, 16s, 24s, 32s, 35s, 40s, 46s, 53s, 61s],
  })

  end_day_at(edit day, 83s)
  crossing = day.crossing
  expect crossing.party.followers.map(follower => follower.place)
    == [:waiting(5), :waiting(5), :through, :waiting(4), :returned]
  expect crossing.party.holes[2..].count(hole => hole.is_open_at(crossing.now())) == 3
  expect crossing.strikes.count(strike => not strike.has_broken()) == 1
  expect_map(day)

  // Pip's way out is a solid line, and its way back is a dotted one beside it.
  shown = show_map(day, false)
  lines = List.filled_by(8, step => lines_in(shown.cut(100.0 + F64(step)), color_of(:pip)))
  expect lines.min() == 1 and lines.max() == 2
}

test "the map of the longest crossing names all six belugas at one hole" {
  set_time_limit(120s)
  var day = still_day(Moves { level: "The Deep Cold", holds: [4s] })
  end_day_at(edit day, 14s)
  expect day.crossing.party.followers.map(follower => follower.hole()) == [2, 2, 2, 2, 2, 2]
  expect_map(day)
}

fn ShownMap.look_of_hole(self, hole: Int) -> Text {
  colors = @cut(@place_of_hole(hole))
  if colors.count(color => color == open_water) >= 8 { return "open" }
  if colors.count(color => color == young_ice) >= 8 { "frozen" } else { "not made" }
}

test "the tracing shows a hole open, freeze over and open again" {
  set_time_limit(120s)

  // Nobody can reach this hole. It freezes at 48 seconds, and the whale is back at about 60.
  moves = Moves {
    level: "The Deep Cold",
    holds: [15s, 58s],
    lefts: [17s],
    rights: [0s, 15s, 38s, 58s],
  }

  var day = Day(moves, quick_window)
  end_day_at(edit day, 60s)
  expect day.crossing.strikes.size == 2 and day.crossing.party.holes.size == 3
  shown = show_map(day, false)
  var looks = List<Text>()
  for _ in 0..20 {
    look = shown.look_of_hole(2)
    if looks.last() != look { looks.push(look) }
    wait(200ms)
  }

  expect looks == ["not made", "open", "frozen", "open"]
}

test "the map shows Luma's turn as a dotted spur, 13 or 14 meters back from the third hole" {
  set_time_limit(120s)
  var day = still_day(recall, slim_window)
  day.play_until(54s)
  expect becomes_true(20s, () => day.tab.is_visible("Try again"))
  day.crossing = recall.crossing_at(65s)
  for is_tall in [false, true] {
    shown = show_map(day, is_tall)
    (hole, a_meter) = (shown.place_of_hole(4), (shown.length - 172.0) / 210.0)

    // Her way out is one solid line, so the spur is wherever there's a second.
    pixels = (20.0 * a_meter).to_int_clamped()
    lines = List.filled_by(pixels, back => lines_in(shown.cut(hole - F64(back)), color_of(:luma)))
    tip = lines.find_last_where(count => count == 2) else panic("there's no spur")
    expect 13.0 <= F64(tip) / a_meter <= 14.5
    expect lines[tip - 8..tip].has(1) and lines[tip - 12..tip - 4].has(2)
  }
}
