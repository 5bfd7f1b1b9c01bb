// Snow as it falls.
import shading { Rgba, Vec2, cos, floor, noise, smoothstep, vec2, white }
import ../airflow { layer_depth }
import ./land { Land }
import ./snowfield { snow_reach }
import ./stage { Stage }

// Whether what falls past a place is snow. In front of the slopes, it's whatever the lowest air
// brought down.
pub fn falls_as_snow(at: Vec2, land: Land, stage: Stage) -> Bool {
  plot = land.at(at.x)
  max(stage.framing.meters(at), plot.air_floor + layer_depth) >= plot.freezing_level
}

// From 0 to 1. Flakes in front of the slopes fade out by the height at which the white has to end.
pub fn share_at(at: Vec2, land: Land, stage: Stage) -> F32 {
  smoothstep(-snow_reach, 0, stage.framing.meters(at) - land.at(at.x).freezing_level)
}

// Each square of a sinking grid has a flake that sways in it, and heavier snow shows more of them.
pub fn color_at(at: Vec2, depth: F32, heaviness: F32, stage: Stage) -> Rgba {
  // A column is tiny on a phone, and a flake has to be more than a pixel.
  side = max(2, stage.pixel * 5)
  place = vec2(at.x - at.y * 0.5, at.y - stage.time * 4) / side
  square = place.map(floor)
  sway = cos(stage.time * 2 + noise(square) * 20) * 0.1
  center = square + vec2(noise(square + 40) + sway, noise(square + 170)) * 0.5 + 0.25
  off_center = place - center
  distance = vec2(off_center.x + off_center.y * 0.5, off_center.y).length()
  share = heaviness * smoothstep(14, 6, depth)
  flake = smoothstep(0.22, 0.1, distance) * smoothstep(0, 0.15, share - noise(square + 90) * 0.9)
  veil = stage.light.colors.shade * 1.2
  veil.mix(stage.light.on(white, 0.9), flake)
    .with_alpha(max(heaviness * 0.2 * smoothstep(8, -2, depth), flake * 0.95))
}
