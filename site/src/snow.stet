// The snow that lies on one place. What happens to it depends on the lowest air there.
import ./air { Temperature, Water, is_freezing }

// Each degree melts a thousandth of the snow in a step, so that even the deepest drift goes in
// time. It's reckoned as this much deeper than it is, so that the last of it doesn't linger.
const extra_depth = 10_000

// The snow that's left after a step in which `landed` came down. The rest of both is rain.
pub fn after_step(snow: Water, landed: Water, air: Temperature) -> Water {
  // Snow comes only from what lands in freezing air, and goes only by melting in warmer air.
  claim if air <= 0 { result == snow + landed } else { result < snow or result == snow == 0 }

  // It melts gradually, even in the warmest air.
  claim snow - result <= snow * 3 / 100 + 301

  if is_freezing(air) { return snow + landed }
  snow - min(snow, ((snow + extra_depth) * air).ceil_div(100_000))
}

pub proof fn warmer_air_never_leaves_more(snow: Water, cooler: Temperature, warmer: Temperature) {
  require cooler <= warmer
  claim after_step(snow, 0, warmer) <= after_step(snow, 0, cooler)
}

pub proof fn deeper_snow_never_leaves_less(thin: Water, deep: Water, air: Temperature) {
  require thin <= deep
  claim after_step(thin, 0, air) <= after_step(deep, 0, air)
}
