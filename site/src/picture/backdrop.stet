// The sky, and the far ranges that stand behind the one in the weather.
import shading { Rgb, Vec2, exp, floor, noise, rgb, sin, smoothstep, vec2 }
import ./daylight
import ./stage { Stage, billows, ridges }

pub fn color_at(at: Vec2, stage: Stage) -> Rgb {
  var color = clear_sky(at, stage) + sun(at, stage)
  if stage.light.night > 0 {
    color += (stars(at, stage) + moon(at, stage)) * stage.light.night
  }

  meters = stage.framing.meters(at)
  if meters > 1500 { return color }
  for range in 0..3 {
    nearness = F32(range)
    skyline = ridges(vec2(at.x * (0.034 - nearness * 0.005), nearness * 7.3 + 2.5))
        * (1150 - nearness * 220)
      + 150
      - nearness * 170
    below = skyline - meters

    // Haze lies in the valleys, and the farthest range has the most.
    clarity = (0.62 + nearness * 0.17) * (0.78 + 0.22 * exp(-max(below, 0) / 330))
    rock = stage.light.colors.horizon.mix(stage.light.colors.shade * rgb(0.24, 0.4, 0.5), clarity)
    color = color.mix(rock, stage.coverage(below * stage.framing.scale))
  }

  color
}

// The horizon's red fades first with height, and its blue last, so the sky between isn't gray.
fn clear_sky(at: Vec2, stage: Stage) -> Rgb {
  colors = stage.light.colors
  sunward = exp(-((at.x - stage.light.sun.x) / 150).powi(2))
  height = max(stage.framing.meters(at) - 400, 0) / (1300 + sunward * 600)
  colors.zenith + (colors.horizon - colors.zenith) * (rgb(1, 0.72, 0.8) * -height).map(exp)
}

fn sun(at: Vec2, stage: Stage) -> Rgb {
  distance = (at - stage.framing.place(stage.light.sun.x, stage.light.sun.y)).length()
  glow = smoothstep(2.7, 2.3, distance) * 3 + exp(-distance / 4) * 0.9 + exp(-distance / 30) * 0.16
  stage.light.colors.beam * (glow * (1 - stage.light.night))
}

fn moon(at: Vec2, stage: Stage) -> Rgb {
  distance = (at - stage.framing.place(daylight.moon.x, daylight.moon.y)).length()
  face = stage.coverage(2.8 - distance) * (0.35 + smoothstep(0.3, 0.6, billows(at * 0.6)) * 0.45)
  rgb(1, 0.96, 0.85) * face + rgb(0.07, 0.11, 0.2) * exp(-distance / 8)
}

// Each square of a grid has one star somewhere in it, and most are too faint to see.
fn stars(at: Vec2, stage: Stage) -> Rgb {
  square = (at / 3).map(floor)
  star = (square + vec2(noise(square + 40), noise(square + 170)) * 0.7 + 0.15) * 3
  brightness = noise(square).powi(9) * (0.8 + sin(stage.time * 2 + star.x * 9) * 0.2)
  dot = smoothstep(0.14 + stage.pixel * 0.7, 0, (at - star).length())
    * min(0.2 / stage.pixel, 1).powi(2)
  rgb(0.85, 0.9, 1) * (brightness * dot * smoothstep(800, 3500, stage.framing.meters(at)))
}
