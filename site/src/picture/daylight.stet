// The light. Everything is colored by it, which makes the parts look like one place.
import shading { Rgb, Vec2, rgb, vec2 }

// `beam` comes straight from the sun, and `shade` from the rest of the sky.
pub data Palette { zenith: Rgb, horizon: Rgb, beam: Rgb, shade: Rgb }

// `sun` is a column and a height in meters, and `toward` is the way from which the beam comes.
pub data Daylight { colors: Palette, sun: Vec2, toward: Vec2 }

pub fn Daylight.new() -> Daylight {
  colors = Palette {
    zenith: rgb(0.025, 0.11, 0.36),
    horizon: rgb(0.62, 0.62, 0.62),
    beam: rgb(1.15, 0.92, 0.62),
    shade: rgb(0.22, 0.29, 0.45),
  }

  Daylight { colors, sun: vec2(34, 5000), toward: vec2(-0.7, -0.7) }
}

// The color of a surface that gets this share of the beam.
pub fn Daylight.on(self, color: Rgb, exposure: F32) -> Rgb {
  color * (@colors.shade + @colors.beam * exposure)
}
