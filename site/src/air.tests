expect temperature_at(0, 18) == 1800
expect temperature_at(2000, 18) == 500
expect temperature_at(2000, 30) == 1700
expect temperature_at(ceiling, 0) == -6500

test "air holds some vapor however cold it is, and never more than warmer air does" {
  expect capacity_at(-6500) == 10
  for colder in -6500..3000 { expect capacity_at(colder) <= capacity_at(colder + 1) }
}

test "air holds about what the published tables say" {
  for (degrees, milligrams) in [(-10, 2360), (0, 4850), (10, 9400), (18, 15_400)] {
    expect (capacity_at(degrees * 100) - milligrams).abs() < milligrams / 8
  }
}

test "damp air clouds over on the way up, and clears on the way down" {
  var cell = Cell(3000, 900, 18)
  before = cell
  _ = cell.step(3100, 0)
  expect cell.cloud == 0
  _ = cell.step(3600, 0)
  expect cell.cloud > 0 and cell.vapor + cell.cloud == before.vapor
  _ = cell.step(3000, 0)
  expect cell == before
}

test "thick cloud rains until it's thin, and so comes down drier than it went up" {
  var cell = Cell(500, 900, 18), fallen = 0
  before = cell
  for _ in 0..100 { fallen += cell.step(2500, 0) }
  expect cell.cloud == thick_cloud and cell.precipitation == 0

  _ = cell.step(500, 0)
  expect fallen > 0 and cell.vapor == before.vapor - fallen
}

test "dry air takes up a light shower, and saturated air takes none of it" {
  var dry = Cell(0, 100, 18), saturated = Cell(0, 1000, 18)
  expect dry.step(0, 30) == 0 and dry.precipitation == 0
  expect saturated.step(0, 30) == 30 and saturated.precipitation == 30
}
