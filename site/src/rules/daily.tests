fn day(after: Int) -> Date {
  Date.parse("2027-01-08")?.plus_days(after) else panic("not a date")
}

test "a date always has the same ice, and the next date has other ice" {
  expect level_for(day(0)) == level_for(day(0))
  expect level_for(day(0)).chart != level_for(day(1)).chart
}

test "each day's ice has a fair par, and no slab overtakes another" {
  set_time_limit(120s)
  level = level_for(day(each(0..30) * 97))
  expect 9 <= level.par <= 20
  slabs = Crossing(level).ice.slabs
  last_moment = level.daylight + 10 * second
  for i in 1..slabs.size {
    expect slabs[i - 1].x_at(last_moment) < slabs[i].x_at(last_moment)
  }
}
