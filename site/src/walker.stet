// A hill walker, who crosses whatever range has been drawn, and stops now and then to wonder.
import math { tau }
import ./sky { column_count, nearest_column }
import ./terrain { Terrain }

// In columns a second, on level ground.
const pace = 1.6

// The walker turns back this many columns from either edge.
const margin = 6.0

// `heading` is 1 with the wind and -1 against it, and `stride` is the angle that the legs have
// reached in their cycle. `wonder` goes from 0 to 1 as the walker stops and points at the sky.
pub data Walker { x: F64 = 190.5, heading: F64 = -1, stride: F64 = 0, wonder: F64 = 0 }

pub fn Walker.walk(edit self, terrain: Terrain, now: F64, seconds: F64) {
  is_wondering = now % 19 > 15
  @wonder = (@wonder + (if is_wondering { seconds } else { -seconds }) * 2).clamp(0, 1)

  steepness =
    (terrain.heights[nearest_column(@x + 1)] - terrain.heights[nearest_column(@x - 1)]).abs()
  walking = seconds * (1 - @wonder)
  @x += @heading * pace * walking / (1 + F64(steepness) / 200)
  @stride = (@stride + walking * 5) % tau
  if @x < margin { @heading = 1 }
  if @x > F64(column_count) - margin { @heading = -1 }
}
