// The light, through a day of four minutes. Everything is colored by it, which makes the parts look
// like one place. It has no effect on the weather.
import shading { Rgb, Vec2, rgb, smoothstep, vec2 }

const day_seconds = 240.0

// `beam` comes straight from the sun or the moon, and `shade` from the rest of the sky.
pub data Palette { zenith: Rgb, horizon: Rgb, beam: Rgb, shade: Rgb }
pub Palette is vector

const day = Palette {
  zenith: rgb(0.022, 0.11, 0.38),
  horizon: rgb(0.6, 0.65, 0.7),
  beam: rgb(1.15, 0.96, 0.68),
  shade: rgb(0.22, 0.29, 0.45),
}

const gold = Palette {
  zenith: rgb(0.018, 0.07, 0.29),
  horizon: rgb(1.1, 0.55, 0.26),
  beam: rgb(1.35, 0.78, 0.3),
  shade: rgb(0.2, 0.22, 0.37),
}

const afterglow = Palette {
  zenith: rgb(0.02, 0.033, 0.14),
  horizon: rgb(1.05, 0.27, 0.1),
  beam: rgb(1.55, 0.42, 0.06),
  shade: rgb(0.13, 0.1, 0.23),
}

const twilight = Palette {
  zenith: rgb(0.007, 0.015, 0.07),
  horizon: rgb(0.24, 0.09, 0.16),
  beam: rgb(0.2, 0.09, 0.17),
  shade: rgb(0.08, 0.09, 0.21),
}

const moonlight = Palette {
  zenith: rgb(0.003, 0.008, 0.035),
  horizon: rgb(0.06, 0.11, 0.22),
  beam: rgb(0.2, 0.32, 0.56),
  shade: rgb(0.04, 0.07, 0.15),
}

// `sun` is a column and a height in meters, and `toward` is the way from which the beam comes.
// `night` runs from 0 to 1.
pub data Daylight { colors: Palette, sun: Vec2, toward: Vec2, night: F32 }

// The moon keeps to this column and height.
pub const moon = vec2(172, 6500)

// The light at one moment of the day. Between two of these, it's a blend.
data Hour { second: F32, colors: Palette, sun: Vec2, toward: Vec2 }

const hours: List<Hour> = [
  Hour { second: 0, colors: day, sun: vec2(40, 5600), toward: vec2(-0.7, -0.7) },
  Hour { second: 40, colors: day, sun: vec2(24, 3500), toward: vec2(-0.8, -0.6) },
  Hour { second: 66, colors: gold, sun: vec2(15, 1700), toward: vec2(-1, -0.25) },
  Hour { second: 86, colors: afterglow, sun: vec2(9, 500), toward: vec2(-1, 0.35) },
  Hour { second: 102, colors: twilight, sun: vec2(5, -900), toward: vec2(-1, 0.2) },
  Hour { second: 112, colors: moonlight, sun: vec2(5, -2500), toward: vec2(0.6, -0.8) },
  Hour { second: 130, colors: moonlight, sun: vec2(250, -2500), toward: vec2(0.6, -0.8) },
  Hour { second: 140, colors: twilight, sun: vec2(246, -900), toward: vec2(1, 0.2) },
  Hour { second: 154, colors: afterglow, sun: vec2(240, 500), toward: vec2(1, 0.35) },
  Hour { second: 170, colors: gold, sun: vec2(232, 2200), toward: vec2(1, -0.25) },
  Hour { second: 192, colors: day, sun: vec2(205, 6200), toward: vec2(0.7, -0.7) },
  Hour { second: 214, colors: day, sun: vec2(110, 9500), toward: vec2(0, -1) },
  Hour { second: 240, colors: day, sun: vec2(40, 5600), toward: vec2(-0.7, -0.7) },
]

pub fn Daylight.after(seconds: F64) -> Daylight {
  second = F32(seconds % day_seconds)
  next = hours.find_where(hour => hour.second > second) else hours.size - 1
  (from, to) = (hours[next - 1], hours[next])
  share = (second - from.second) / (to.second - from.second)
  sun = from.sun.mix(to.sun, share)
  Daylight {
    colors: from.colors + (to.colors - from.colors) * smoothstep(0, 1, share),
    sun,
    toward: from.toward.mix(to.toward, share).normalize_or_zero(),
    night: smoothstep(200, -1500, sun.y),
  }
}

// The color of a surface that gets this share of the beam.
pub fn Daylight.on(self, color: Rgb, exposure: F32) -> Rgb {
  color * (@colors.shade + @colors.beam * exposure)
}
