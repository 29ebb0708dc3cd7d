// The final map, which traces each follower's route over the ice as seen from above.
import browser
import ../rules/beluga { Beluga, Swim }
import ../rules/crossing { Crossing }
import ../rules/follower { Follower }
import ../rules/hole { bay, is_bay_or_sea, sea }
import ../rules/ice { light_through }
import ../rules/units { in_meters }
import ./color { ice_shade, rgb, tag_color }
import ./course
import ./pen { Pen, Point, draw_tag, fill_disc, fill_shape, fit, set_font, trace_lines }
import ./scene { scatter }
import ./sheet { Sheet }

const water = "#061c35"
const floe_size = 17.0

// Shows the crossing as it stood at `time`, with the other routes faded if one is `chosen`.
pub fn draw(pen: Pen, crossing: Crossing, time: Int, chosen: Beluga?) {
  (width, height) = fit(pen)
  sheet = Sheet { width, height, length: in_meters(crossing.party.holes[sea].origin) }
  pen.fill_style = water
  pen.fill_rect(0, 0, width, height)
  draw_floes(pen, sheet, crossing)
  draw_lettering(pen, sheet)

  for seat, follower in crossing.party.followers {
    pen.global_alpha = if chosen is none or chosen == follower.beluga { 1.0 } else { 0.15 }
    draw_route(pen, sheet, crossing, follower, seat, time)
  }

  pen.global_alpha = 1
  for seat, place in name_places(sheet, crossing) {
    if chosen is none or chosen == crossing.party.followers[seat].beluga {
      draw_name(pen, sheet, crossing, seat, place, time)
    }
  }

  draw_holes(pen, sheet, crossing, time)
}

// The ice is shaded by its true thickness, which the snow no longer hides.
fn draw_floes(pen: Pen, sheet: Sheet, crossing: Crossing) {
  slabs = crossing.ice.slabs
  columns = max((sheet.length * sheet.scale() / floe_size).to_int_clamped(), 1)
  rows = (sheet.breadth() / floe_size / 3.0).to_int_clamped() + 2
  pen.stroke_style = "rgb(6 28 53 / 0.35)"
  pen.line_width = 1
  for column in 0..columns {
    slab = slabs[(2 * column + 1) * slabs.size / (2 * columns)]
    for row in -rows..rows {
      light = light_through(slab.thickness) + 0.1 * (scatter(column, row) - 0.5)
      pen.fill_style = ice_shade(light).mix(rgb(0x14365a), 0.62).css()
      corners = [(column, row), (column + 1, row), (column + 1, row + 1), (column, row + 1)]
      fill_shape(pen, corners.map(((x, y)) => corner(sheet, columns, x, y)))
      pen.stroke()
    }
  }
}

fn corner(sheet: Sheet, columns: Int, column: Int, row: Int) -> Point {
  along = (F64(column) + 0.8 * (scatter(column, row + 90) - 0.5)) / F64(columns)
  across = (F64(row) + 0.9 * (scatter(column + 90, row) - 0.5)) * floe_size * 1.5
  sheet.point(along * sheet.length * sheet.scale(), across)
}

fn draw_lettering(pen: Pen, sheet: Sheet) {
  edge = sheet.breadth() / 2.0
  set_font(pen, 12.0)
  pen.fill_style = "#9cc3dc"
  (out, aside) = if sheet.is_tall() { (70.0, 0.0) } else { (46.0, 20.0 - edge) }
  for (name, along) in [("The bay", -out), ("Open sea", sheet.length * sheet.scale() + out)] {
    (x, y) = sheet.point(along, aside)
    pen.fill_text(name, x, y)
  }

  pen.stroke_style = "#e9f4fc"
  pen.line_width = 1.5
  (from, to) = (24.0, 24.0 + 50.0 * sheet.scale())
  bar = [(from, edge - 18.0), (from, edge - 12.0), (to, edge - 12.0), (to, edge - 18.0)]
  trace_lines(pen, bar.map(((along, across)) => sheet.point(along, across)))
  pen.stroke()
  (x, y) = sheet.point((from + to) / 2.0, edge - (if sheet.is_tall() { 34.0 } else { 23.0 }))
  pen.fill_style = "#e9f4fc"
  pen.fill_text("50 m", x, y)
}

fn draw_route(
  pen: Pen,
  sheet: Sheet,
  crossing: Crossing,
  follower: Follower,
  seat: Int,
  time: Int,
) {
  pen.stroke_style = tag_color(follower.beluga)
  pen.line_width = 2.5
  pen.line_cap = :round
  for swim in follower.route {
    if time <= swim.left_at { break }
    (planned, done) = (course.planned(swim), course.farthest(swim, F64(time)))
    if planned.to_x < planned.from_x { pen.set_line_dash([2.0, 6.0]) }
    var points =
      List.filled_by(21, step => sheet.on_swim(crossing, planned, seat, done * F64(step) / 20.0))

    // A spur is drawn from its tip, so that there's a dot just where the follower turned.
    if swim.turn is not none { points.reverse() }
    trace_lines(pen, points)
    pen.stroke()
    pen.set_line_dash(List<F64>())
  }
}

fn draw_holes(pen: Pen, sheet: Sheet, crossing: Crossing, time: Int) {
  pen.stroke_style = "#fff"
  pen.line_width = 2
  for index, hole in crossing.party.holes {
    if is_bay_or_sea(index) or hole.opened_at > time { continue }
    (x, y) = sheet.point_of(hole.origin)
    pen.fill_style = if crossing.party.was_open(index, time) { water } else { "#b4d3e6" }
    fill_disc(pen, x, y, 6.0)
    pen.stroke()
  }

  pen.stroke_style = "#ffd9a8"
  for strike in crossing.strikes {
    if strike.has_broken() or strike.time > time { continue }
    (x, y) = sheet.point_of(strike.origin)
    trace_lines(pen, [
      (x - 4.0, y - 4.0),
      (x + 4.0, y + 4.0),
      (x, y),
      (x + 4.0, y - 4.0),
      (x - 4.0, y + 4.0),
    ])
    pen.stroke()
  }
}

// A follower is a dot while it's on its way, and gets its name where it ends up.
fn draw_name(pen: Pen, sheet: Sheet, crossing: Crossing, seat: Int, place: Point, time: Int) {
  follower = crossing.party.followers[seat]
  color = tag_color(follower.beluga)
  if follower.route.first_where(swim => swim.arrives_at > time) is some(swim) {
    (x, y) = dot_place(sheet, crossing, swim, seat, time)
    pen.fill_style = color
    fill_disc(pen, x, y, 5.0)
    return
  }

  (x, y) = place
  if is_at_hole(follower) {
    // The line leaves the row squarely, so that it passes under no other name.
    elbow = if sheet.is_tall() { (x + 34.0, y) } else { (x, y + 14.0) }
    pen.stroke_style = "#e9f4fc"
    pen.line_width = 1
    trace_lines(pen, [place, elbow, sheet.point_of(crossing.party.holes[follower.hole()].origin)])
    pen.stroke()
  }

  draw_tag(pen, follower.beluga.title, x, y, color, water)
}

fn dot_place(sheet: Sheet, crossing: Crossing, swim: Swim, seat: Int, time: Int) -> Point {
  sheet.on_swim(crossing, course.planned(swim), seat, course.progress(swim, F64(time)))
}

fn is_at_hole(follower: Follower) -> Bool { not is_bay_or_sea(follower.hole()) }

// Where each follower's name goes. Those at holes stand in a row along one edge, where they hide
// nothing, each as near to its hole as the others allow.
fn name_places(sheet: Sheet, crossing: Crossing) -> List<Point> {
  (followers, holes) = (crossing.party.followers, crossing.party.holes)
  var places = List.filled_by(followers.size, seat => place_in_water(sheet, crossing, seat))
  row = List
    .filled_by(followers.size, seat => seat)
    .filter(seat => is_at_hole(followers[seat]))
    .sorted_by(seat => holes[followers[seat].hole()].origin)

  (spacing, inset) = if sheet.is_tall() { (21.0, 36.0) } else { (62.0, 20.0) }
  var earliest = spacing / 2.0
  for rank, seat in row {
    hole = followers[seat].hole()
    companions = followers.count(other => other.hole() == hole) - 1
    wanted = sheet.stop(crossing, hole, seat).0 - spacing * F64(companions) / 2.0
    latest = sheet.length * sheet.scale() - spacing * (F64(row.size - rank) - 0.5)
    along = min(max(wanted, earliest), latest)
    places[seat] = sheet.point(along, inset - sheet.breadth() / 2.0)
    earliest = along + spacing
  }

  places
}

// A name in the bay or the sea is just past its route's end. On a tall sheet they're staggered.
fn place_in_water(sheet: Sheet, crossing: Crossing, seat: Int) -> Point {
  hole = crossing.party.followers[seat].hole()
  (along, across) = sheet.stop(crossing, hole, seat)
  out = if sheet.is_tall() { 6.0 + 19.0 * F64(seat % 2) } else { 18.0 }
  sheet.point(if hole == bay { along - out } else { along + out }, across)
}
