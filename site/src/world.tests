import ./scenes { Scene }

test "the air and its puffs keep the wind's pace, at any frame rate" {
  var world = World(Scene.plain.landscape())
  (wind, columns) = each((50, 50), (120, 120))
  world.weather.wind = wind
  world.puffs.let_go(10, 70)
  steps_before = world.weather.steps

  frames_a_second = each(16, 64, 128)
  for _ in 0..2 * frames_a_second { world.advance(1.0 / F64(frames_a_second)) }
  expect world.weather.steps - steps_before == columns
  expect world.puffs.aloft.first_where(puff => puff.layer == 70)?.x == F64(10 + columns)
}
