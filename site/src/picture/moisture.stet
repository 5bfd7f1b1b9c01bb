// A map of the water in the air, which the shaders of cloud, rain and snow read. The cells lie
// along curved layers, so each layer is drawn into the map as a ribbon.
import gpu
import graphics { Frame, Texture }
import shading { Rgba, Vec2, Vec4, rgba }
import ../air { capacity_at, temperature_at, warmest }
import ../airflow { layer_depth }
import ../column { layer_count }
import ../framing { Framing }
import ../sky { Sky, column_count }

// `excess` is how much more the air holds than would saturate it, as a share of that, so it's
// positive just where there's cloud. `dampness` is the humidity that it would have if it weren't
// lifted, from 0 to 1, and `precipitation` is the water that falls through it in a step.
pub data Moisture { layer: F32, excess: F32, dampness: F32, precipitation: F32 }

pub type MoistureMap { texture: Texture, framing: Framing }

// For each warmth, what each layer holds where nothing lifts it.
const resting_capacities: List<List<F32>> = List.filled_by(warmest + 1, warmth => {
  List.filled_by(
    layer_count,
    layer => F32(capacity_at(temperature_at(airflow.resting_height(layer), warmth))),
  )
})

pub fn MoistureMap.new(edit frame: Frame, sky: Sky, framing: Framing) -> MoistureMap {
  numbers = gpu.Buffer.of(pack(sky))
  texture = frame.render_to_texture(
    1024,
    768,
    rgba(0, -1, 0, 0),
    (edit pass) => pass.draw(
      :triangle_strip,
      2 * column_count,
      layer_count,
      :replace,
      (corner, ribbon) => vertex(numbers, corner / 2, ribbon + corner % 2 - 1, framing),
      (_, texel, _) => texel,
    ),
  )

  MoistureMap { texture, framing }
}

pub fn MoistureMap.at(self, place: Vec2) -> Moisture {
  texel = @texture.sample(@framing.to_uv(place))
  layer = @framing.meters(place) / layer_depth - texel.r
  Moisture { layer, excess: texel.g, dampness: texel.b, precipitation: texel.a }
}

// Four numbers for each cell. A browser sends those to the GPU much faster than it does records.
fn pack(sky: Sky) -> List<F32> {
  var numbers = List.filled(4 * column_count * layer_count, F32(0))
  for x, column in sky.columns {
    for layer, cell in column.cells {
      (first, held) = (4 * (x * layer_count + layer), F32(cell.vapor + cell.cloud))
      numbers[first] = F32(cell.height)
      numbers[first + 1] = held / F32(cell.capacity()) - 1
      numbers[first + 2] = held / resting_capacities[cell.warmth][layer]
      numbers[first + 3] = F32(cell.precipitation)
    }
  }

  numbers
}

// Layer -1 is a copy of the lowest, down at the lake, so that what falls shows against the slopes.
fn vertex(numbers: gpu.Buffer<F32>, x: Int, layer: Int, framing: Framing) -> (Vec4, Rgba) {
  first = 4 * (x * layer_count + max(layer, 0))
  all = numbers.items()
  meters = if layer < 0 { -framing.shore / framing.scale } else { all[first] }

  // The texture has only three digits, so it keeps how far a layer is lifted, and not its number.
  lift = meters / layer_depth - F32(layer)
  position = framing.camera.project(framing.place(F32(x), meters))
  (position, rgba(lift, all[first + 1], all[first + 2], all[first + 3]))
}
