import ./levels { levels }

test "the suggestion stays until everyone is through, and comes back for missing stars" {
  var record = Record {}
  record.note("First Light", 1)
  expect record.suggest(levels)?.title == "First Light"
  record.note("First Light", 2)
  expect record.suggest(levels)?.title == "Skylights"
  for level in levels {
    record.note(level.title, if level.title == "Snowfall" { 1 } else { 3 })
  }

  record.note("Snowfall", 2)
  expect record.suggest(levels)?.title == "Snowfall"
}
