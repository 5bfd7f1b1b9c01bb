// The path that the wind takes over the mountains. The ground lifts the air, and the air then bobs
// up and down as it travels on. Every column bobs in the same way at the same place, so the waves
// stand still, though nothing here tells them to.
import math { tau }
import ./air { ceiling }
import ./column { Heights, layer_count }
import ./sky { Streamlines, column_count, nearest_column }
import ./terrain { Terrain }

// In meters. Layers are squeezed as they cross a summit, but only so far.
pub const layer_depth = 100
const thinnest_layer = 25

// The share of its speed that a bobbing column loses in each radian of its cycle.
const damping = 0.05

// The highest that a wave can lift the air, in meters.
const tallest_wave = 900.0

// A column rides over the ground as a car's body does on its springs. `level` is the height of the
// ground that it has adjusted to, and `climb` is how much that changes in a step.
data Bob { level: F64, climb: F64 = 0.0 }

pub type Airflow { pub readonly streamlines: Streamlines, bobs: List<Bob> }

// The height of a layer where nothing disturbs it.
pub fn resting_height(layer: Int) -> Int { layer * layer_depth + layer_depth / 2 }

pub fn Airflow.new(terrain: Terrain) -> Airflow {
  Airflow {
    streamlines: List.filled(column_count, List.filled_by(layer_count, resting_height)),
    bobs: terrain.heights.map(ground => Bob { level: F64(ground) }),
  }
}

// The height of a streamline, which may lie between columns and between layers.
pub fn Airflow.height_at(self, x: F64, layer: F64) -> F64 {
  interpolate(x, column_count, column => {
    interpolate(layer, layer_count, whole_layer => F64(@streamlines[column][whole_layer]))
  })
}

// The layer that passes through a place, or the nearest one if it's underground or above the sky.
pub fn Airflow.layer_at(self, x: F64, meters: F64) -> F64 {
  heights = @streamlines[nearest_column(x)]
  above = heights.partition_point(height => F64(height) < meters).clamp(1, layer_count - 1)
  gap = max(heights[above] - heights[above - 1], 1)
  F64(above - 1) + ((meters - F64(heights[above - 1])) / F64(gap)).clamp(0, 1)
}

// Blends the two nearest of `count` values. Past either end, it's the value at that end.
fn interpolate(position: F64, count: Int, value: fn(Int) -> F64) -> F64 {
  first = position.to_int_clamped(0, count - 2)
  share = (position - F64(first)).clamp(0, 1)
  value(first) * (1 - share) + value(first + 1) * share
}

// Whether the lowest layer is above the ground everywhere, and each other one above the last.
pub spec fn Airflow.clears(self, terrain: Terrain) -> Bool {
  every x in 0..column_count { is_stacked(@streamlines[x], terrain.heights[x], layer_count) }
}

spec fn is_stacked(heights: Heights, ground: Int, count: Int) -> Bool {
  every layer in 0..count {
    heights[layer] > (if layer == 0 { ground } else { heights[layer - 1] })
  }
}

// Moves each column's bobbing one place downwind. A column goes `wavelength` places in one cycle.
pub fn Airflow.step(edit self, terrain: Terrain, wavelength: F64) {
  claim @clears(terrain)

  turn = tau / wavelength
  _ = @bobs.pop()
  @bobs.insert(0, Bob { level: F64(terrain.heights[0]) })
  for x, edit bob in @bobs {
    bob.climb += (F64(terrain.heights[x]) - bob.level) * turn * turn - bob.climb * damping * turn
    bob.level += bob.climb
  }

  @trace_streamlines(terrain)
}

// Each layer follows a smoother and lower copy of the one below. The waves are strongest halfway
// up the sky.
fn Airflow.trace_streamlines(edit self, terrain: Terrain) {
  claim @clears(terrain)

  var outline = terrain.heights.map(ground => F64(ground))
  waves = @wave_heights(terrain)
  for layer in 0..layer_count {
    invariant every x in 0..column_count { is_stacked(@streamlines[x], terrain.heights[x], layer) }

    rest = F64(resting_height(layer))
    (ground_share, wave_share) = (1.0 / (1.0 + (rest / 2900.0).powi(2)), (rest / 2700.0).sin())
    smooth(edit outline, min(0.25 + F64(layer) * 0.018, 0.72))
    for x in 0..column_count {
      wanted = rest + outline[x] * ground_share + waves[x] * wave_share
      below = if layer == 0 { terrain.heights[x] } else { @streamlines[x][layer - 1] }
      @streamlines[x][layer] = wanted.to_int_clamped(below + thinnest_layer, ceiling)
    }
  }
}

fn Airflow.wave_heights(self, terrain: Terrain) -> List<F64> {
  var stretch = List.filled_by(column_count, x => F64(terrain.heights[x]) - @bobs[x].level)
  for _ in 0..4 { smooth(edit stretch, 0.72) }

  // The air aloft is slow to respond, which brings the first crest over the summit.
  smear_downwind(edit stretch, 0.9)
  stretch.map(meters => (meters * 0.22 / tallest_wave).tanh() * tallest_wave)
}

// Blurs the values in both directions. `carry` is how much each one takes from its neighbor.
pub fn smooth(edit values: [F64], carry: F64) {
  smear_downwind(edit values, carry)
  for x in reverse 1..values.size { values[x - 1] += (values[x] - values[x - 1]) * carry }
}

fn smear_downwind(edit values: [F64], carry: F64) {
  for x in 1..values.size { values[x] += (values[x - 1] - values[x]) * carry }
}
