// How damp each layer of the wind is as it arrives.
import shading { noise, random, vec2 }
import ./air { Warmth, temperature_at }
import ./airflow { resting_height }
import ./column { Humidities, layer_count }

// These are in thousandths of saturation. The wind always arrives clear, so it takes a mountain to
// make a cloud.
pub const driest = 140
pub const dampest = 960

// Air that's colder than this holds so few units of water that one more or less would make a cloud
// flicker, so it has no patches. At 18 °C, no layer is this cold.
const coldest_patch = -3400

pub type Moisture = Int where driest <= it <= dampest
pub type Layers = List<Moisture> where it.size == layer_count

// `layers` is what has been brushed. `eased` follows it a little behind, so that a new cloud
// arrives with a tapered nose.
pub type Dampness { pub readonly layers: Layers, eased: List<F32> }

// A band is dampest at `layer`, and fades over `reach` layers on either side.
pub data Band { layer: F64, reach: F64, humidity: F64 }

pub fn Dampness.new(bands: [Band]) -> Dampness {
  var dampness = Dampness.settled(List.filled(layer_count, driest))
  for band in bands { dampness.moisten(band) }
  Dampness.settled(dampness.layers)
}

// A wind that has had these layers all along.
pub fn Dampness.settled(layers: Layers) -> Dampness {
  Dampness { layers, eased: layers.map(humidity => F32(humidity)) }
}

fn Band.humidity_at(self, layer: Int) -> F64 {
  distance = (F64(layer) - @layer).abs() / @reach
  @humidity * (1.0 - distance * 0.33 - distance.powi(6) * 0.67)
}

pub fn Dampness.moisten(edit self, band: Band) {
  for layer, edit humidity in @layers {
    humidity = max(humidity, band.humidity_at(layer).to_int_clamped(driest, dampest))
  }
}

// The band's middle ends up as dry as can be, and its edges are left alone.
pub fn Dampness.dry(edit self, band: Band) {
  for layer, edit humidity in @layers {
    distance = (F64(layer) - band.layer).abs() / band.reach
    humidity = min(humidity, (distance * distance * F64(dampest)).to_int_clamped(driest, dampest))
  }
}

pub fn Dampness.put_back(edit self, take layers: Layers) { @layers = layers }

pub fn Dampness.step(edit self) {
  for layer, edit eased in @eased { eased += (F32(@layers[layer]) - eased) * 0.14 }
}

// The wind is never quite even. It comes in thin sheets, which give a lens its rims, and near the
// ground it comes in patches too, which make showers.
pub fn Dampness.arriving(self, step: Int, warmth: Warmth) -> Humidities {
  List.filled_by(layer_count, layer => {
    sheet = (random(layer + 7) - 0.5) * 0.02 + (F32(layer) * 2.1).cos() * 0.022
    patch = noise(vec2(F32(step % 1_000_000) * 0.035, F32(layer) * 0.3)) - 0.5
    is_even = temperature_at(resting_height(layer), warmth) < coldest_patch
    patchiness: F32 = if is_even { 0 } else { 0.01 + (F32(layer) / -9.0).exp() * 0.3 }
    (@eased[layer] * (1.0 + sheet + patch * patchiness)).to_int_clamped(0, dampest)
  })
}
