// How the world fits in the window. A place in the picture is measured in columns both ways, with y
// running down from the level of the plain. The whole range always shows, so heights are stretched
// to suit the window's shape.
import shading { Camera2d, Vec2, vec2 }
import ./sky { column_count }

pub const width: F32 = F32(column_count - 1)

// This much of the sky shows, in meters, or more in a tall window.
const visible_height: F32 = 7400

// `scale` is the size of a meter of height, and `shore` is the y at which the lake begins.
pub data Framing { camera: Camera2d, scale: F32, shore: F32 }

// `aspect` is the window's width over its height.
pub fn Framing.new(aspect: F32) -> Framing {
  height = width / aspect
  headroom = min(height * 0.76, height * 0.5 + 70)
  scale = min(headroom / visible_height, 0.03)
  Framing {
    camera: Camera2d { top_left: vec2(0, -headroom), size: vec2(width, height) },
    scale,
    shore: 620 * scale,
  }
}

pub fn Framing.place(self, x: F32, meters: F32) -> Vec2 { vec2(x, -meters * @scale) }

pub fn Framing.meters(self, place: Vec2) -> F32 { -place.y / @scale }

// A `uv` runs from (0, 0) at the window's top left corner to (1, 1).
pub fn Framing.from_uv(self, uv: Vec2) -> Vec2 { @camera.top_left + uv * @camera.size }

pub fn Framing.to_uv(self, place: Vec2) -> Vec2 { (place - @camera.top_left) / @camera.size }
