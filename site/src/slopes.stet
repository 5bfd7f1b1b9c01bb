// What grows on the ground. Each place slowly turns as green as its rain allows.
import ./air { Water }
import ./sky { Sky, column_count }

pub const lush = 1_000_000

// Bare brown earth is 0.
pub type Greenness = Int where 0 <= it <= lush

// Ground that gets this much rain in each step can't use more.
const ample_rain = 80

// In this many steps, the ground makes about two thirds of any change.
const growing_steps = 900

// `soaked_up` is how much of the sky's fallen rain each place has already had the good of.
pub type Slopes { pub readonly greenness: List<Greenness>, pub readonly soaked_up: List<Water> }
  where greenness.size == column_count and soaked_up.size == column_count

pub fn Slopes.new() -> Slopes {
  Slopes { greenness: List.filled(column_count, lush / 2), soaked_up: List.filled(column_count, 0) }
}

pub fn Slopes.step(edit self, sky: Sky) {
  claim has_grown(old self, self, old @soaked_up, sky)
  claim @soaked_up == sky.fallen

  for x in 0..column_count {
    rain = sky.fallen[x] - @soaked_up[x]

    // Meltwater counts as rain, so snow with no rain is snow that isn't melting.
    is_asleep = sky.lying[x] > 0 and rain == 0
    if not is_asleep { @greenness[x] = watered(@greenness[x], rain) }
    @soaked_up[x] = sky.fallen[x]
  }
}

// Whether each place grew by the rain that it has had since an earlier count, and by no other, or
// else slept under its snow.
pub spec fn has_grown(before: Slopes, after: Slopes, had_fallen: [Water], sky: Sky) -> Bool {
  every x in 0..column_count {
    if sky.lying[x] > 0 and sky.fallen[x] == had_fallen[x] {
      after.greenness[x] == before.greenness[x]
    } else {
      sky.fallen[x] >= had_fallen[x]
        and after.greenness[x] == watered(before.greenness[x], sky.fallen[x] - had_fallen[x])
    }
  }
}

fn watered(greenness: Greenness, rain: Water) -> Greenness {
  claim if rain == 0 { result < greenness or result == 0 }
  claim if rain >= ample_rain { result > greenness or result == lush }
  claim -lush / 500 < result - greenness < lush / 500

  // Lighter rain supports its share of the growth, and the ground heads for that from either side.
  spec supported = min(rain * lush / ample_rain, lush)
  claim greenness < result <= supported
    or supported <= result < greenness
    or result == greenness == supported

  goal = min(rain, ample_rain) * lush / ample_rain
  change = (goal - greenness).abs().ceil_div(growing_steps)
  if goal > greenness { greenness + change } else { greenness - change }
}

pub proof fn more_rain_is_never_browner(greenness: Greenness, less: Water, more: Water) {
  require less <= more
  claim watered(greenness, less) <= watered(greenness, more)
}
