// The mountain range, in profile.
import json { Json }
import shading { noise, vec2 }
import ./sky { column_count }

pub const highest_summit = 4200

// The height of the ground, in meters.
pub type Elevation = Int where 0 <= it <= highest_summit

pub data Terrain { heights: List<Elevation> } where heights.size == column_count
pub Terrain is Json

// `x` and `half_width` are measured in columns, and `height` in meters.
pub data Peak { x: F64, height: F64, half_width: F64 }

pub fn Terrain.new(peaks: [Peak]) -> Terrain {
  Terrain {
    heights: List.filled_by(column_count, x => weathered(x, peaks.sum(peak => peak.height_at(x)))),
  }
}

// Whether it's nowhere lower than the other.
pub spec fn Terrain.covers(self, other: Terrain) -> Bool {
  every x in 0..column_count { @heights[x] >= other.heights[x] }
}

// A peak is sharp at the top, and its sides flatten out toward the plain.
fn Peak.height_at(self, x: Int) -> F64 {
  distance = (F64(x) - @x).abs() / @half_width
  @height * (distance.pow(1.35) * -0.7).exp()
}

// Adds crags to a smooth outline. They're larger on high ground.
pub fn weathered(x: Int, height: F64) -> Elevation {
  crags = noise(vec2(F32(x) * 0.17, 3.5)) + noise(vec2(F32(x) * 0.47, 8.5)) * 0.5 - 0.75
  (height + F64(crags) * min(height * 0.09, 150.0)).to_int_clamped(0, highest_summit)
}
