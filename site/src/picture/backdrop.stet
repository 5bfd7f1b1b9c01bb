// The sky, and the far ranges that stand behind the one in the weather.
import shading { Rgb, Vec2, exp, rgb, smoothstep, vec2 }
import ./stage { Stage, ridges }

pub fn color_at(at: Vec2, stage: Stage) -> Rgb {
  var color = clear_sky(at, stage) + sun(at, stage)
  meters = stage.framing.meters(at)
  if meters > 1500 { return color }
  for range in 0..3 {
    nearness = F32(range)
    skyline = ridges(vec2(at.x * (0.034 - nearness * 0.005), nearness * 7.3 + 2.5))
        * (1150 - nearness * 220)
      + 150
      - nearness * 170
    below = skyline - meters

    // Haze lies in the valleys, and the farthest range has the most.
    clarity = (0.62 + nearness * 0.17) * (0.78 + 0.22 * exp(-max(below, 0) / 330))
    rock = stage.light.colors.horizon.mix(stage.light.colors.shade * rgb(0.24, 0.4, 0.5), clarity)
    color = color.mix(rock, stage.coverage(below * stage.framing.scale))
  }

  color
}

// The horizon's red fades first with height, and its blue last, so the sky between isn't gray.
fn clear_sky(at: Vec2, stage: Stage) -> Rgb {
  colors = stage.light.colors
  sunward = exp(-((at.x - stage.light.sun.x) / 150).powi(2))
  height = max(stage.framing.meters(at) - 400, 0) / (1300 + sunward * 600)
  colors.zenith + (colors.horizon - colors.zenith) * (rgb(1, 0.72, 0.8) * -height).map(exp)
}

fn sun(at: Vec2, stage: Stage) -> Rgb {
  distance = (at - stage.framing.place(stage.light.sun.x, stage.light.sun.y)).length()
  glow = smoothstep(2.7, 2.3, distance) * 3 + exp(-distance / 4) * 0.9 + exp(-distance / 30) * 0.16
  stage.light.colors.beam * glow
}
