// A value for each column of the world, which a shader can read at any x.
import gpu
import shading { saturate }
import ../sky { column_count }

pub type Profile<T: Plain> { values: gpu.Buffer<T> } where values.size == column_count

pub fn Profile.new(values: [T]) -> Profile<T> { Profile { values: gpu.Buffer.of(values) } }

// The values on either side of x, and how far it is from the first to the second, from 0 to 1.
pub fn Profile.around(self, x: F32) -> (T, T, F32) {
  left = x.to_int_clamped(0, column_count - 2)
  (@values.items()[left], @values.items()[left + 1], saturate(x - F32(left)))
}
