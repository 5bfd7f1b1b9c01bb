import ./air { warmest }
import ./airflow { resting_height }
import ./column { Column, layer_count }
import ./sky { column_count }

expect after_step(500, 70, 0) == 570
expect after_step(500, 70, 1) == 499
expect after_step(0, 70, 1) == 0

fn steps_to_melt(snow: Water, air: Temperature) -> Int {
  var left = snow, steps = 0
  while left > 0 { (left, steps) = (after_step(left, 0, air), steps + 1) }
  steps
}

test "snow takes seconds to melt, and less time in warmer air" {
  times = [100, 500, 1000, 3000].map(air => steps_to_melt(1_000_000, air))
  expect times[0] > times[1] > times[2] > times[3] > 2 * 60
}

// The strongest wind makes 60 steps a second, and the lightest 25.
test "all that can blow in for ten minutes, lying on one place, is gone in a minute at 10 °C" {
  wettest =
    Column(List.filled_by(layer_count, resting_height), List.filled(layer_count, 1000), warmest)
  deepest = wettest.count_water() * (10 * 60 * 60 + column_count)
  expect steps_to_melt(deepest, 1000) <= 60 * 25
}
