// A lake in the foreground, which mirrors the scene. It's only scenery, and has no part in the
// weather.
import graphics { Texture }
import shading { Rgb, Vec2, noise, rgb, saturate, smoothstep, vec2 }
import ../framing { Framing }
import ./stage { Stage, billows }

pub fn over(scene: Texture, at: Vec2, stage: Stage) -> Rgb {
  land = scene.sample(stage.framing.to_uv(at)).rgb()
  shore = stage.framing.shore + (billows(vec2(at.x * 0.05, 1.5)) - 0.5) * 2.4
  out = at.y - shore
  if out < -stage.pixel { return land }

  // Ripples look smaller toward the far shore, and gusts run over them with the wind.
  distance = 40 / (max(out, 0) + 9)
  on_water = vec2((at.x - 128) * (0.5 + distance * 0.25), distance * 14)
  gust =
    smoothstep(0.45, 0.8, billows(vec2(on_water.x * 0.014 - stage.drift * 0.005, on_water.y * 0.2)))
  ripple =
    noise(vec2(on_water.x * 0.3 - stage.drift * 0.05, on_water.y * 2.2 + stage.time * 0.6)) - 0.5

  mirrored = vec2(
    at.x + ripple * 1.6,
    shore - out * squeeze(stage.framing) + ripple * saturate(out / 4) * (3 + gust * 9) - 0.4,
  )
  reflection = scene.sample(stage.framing.to_uv(mirrored)).rgb() * rgb(0.46, 0.56, 0.62)
  water = reflection.mix(
    stage.light.colors.shade * rgb(0.3, 0.5, 0.6),
    0.16 + gust * (0.3 + ripple * 0.4),
  )
  surf = stage.light.colors.horizon * (smoothstep(0.5, 0, out) * (0.3 + ripple * 0.4))
  land.mix(water + surf, stage.coverage(out))
}

// The reflection is squeezed, so that there's room in it for the clouds. It stops short of the top
// of the scene, above which there's nothing to mirror.
fn squeeze(framing: Framing) -> F32 {
  above_shore = framing.to_uv(vec2(0, framing.shore)).y
  0.8 * above_shore / (1 - above_shore)
}
