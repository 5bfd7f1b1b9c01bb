// The water in the air: damp layers, cloud, rain and snow. Their grain travels with the wind, while
// their outlines are wherever the weather has them.
import shading {
  Rgb, Rgba, Vec2, abs, cos, exp, floor, fract, mix, noise, rgb, saturate, smoothstep, transparent,
  vec2, white,
}
import ./flakes
import ./land { Land }
import ./moisture { Moisture, MoistureMap }
import ./stage { Stage, billows, ridges }

// Real vapor can't be seen, but a person has to see what they've brushed, so it's a faint veil.
pub fn vapor_at(at: Vec2, map: MoistureMap, stage: Stage) -> Rgba {
  air = map.at(at)
  threads = noise(vec2((at.x - stage.drift) * 0.022, air.layer * 1.7))
  dampness = smoothstep(0.2, 1, air.dampness)
  color = stage.light.colors.shade * rgb(1.75, 2.4, 2)
  color.with_alpha(dampness * (0.1 + threads * 0.16) + smoothstep(0.72, 1, threads) * 0.035)
}

// `depth` is how far the place is below the air. Mist spills a little way past that.
pub fn cloud_at(at: Vec2, depth: F32, map: MoistureMap, stage: Stage) -> Rgba {
  air = map.at(at)
  if air.excess <= 0 or depth > 6 { return transparent }

  // Cloud is ragged near the ground, and combed smooth higher up.
  combed = combed_grain(at, air, stage)
  grain = combed + (ragged_grain(at, air, map, stage) - combed) * smoothstep(26, 15, air.layer)
  exposure = saturate(
    (sunlight_through(at - vec2(0, grain.dent), map, stage) + 0.12) * (1 + grain.relief) - 0.08
  )
  gloom = 1 - exp(air.precipitation / -180)
  lit = stage.light.on(white, 0.03 + exposure * 0.9) * (1 - gloom * 0.6 * (1 - exposure))
  opacity = 1 - exp(max(air.excess - grain.wear, 0) * -grain.crispness)
  lit.with_alpha(opacity * smoothstep(6, -1, depth))
}

// `wear` eats into a cloud's edge, `dent` is how far that lowers its top, and `relief` brightens or
// darkens it.
data Grain { wear: F32, dent: F32 = 0, relief: F32, crispness: F32 }
Grain is vector

// A lens looks like a pile of plates, since each sheet of air shades the one below.
fn combed_grain(at: Vec2, air: Moisture, stage: Stage) -> Grain {
  fibers = billows(vec2((at.x - stage.drift) * 0.03, air.layer * 0.9))
  plates = cos(air.layer * 2.1 - 1.3)
  Grain {
    wear: fibers.powi(2) * 0.025,
    relief: (fibers - 0.5) * 0.3 + plates * 0.16,
    crispness: 38,
  }
}

// Between lumps, the cloud is only as thick as it is a little higher up, which scallops its top.
fn ragged_grain(at: Vec2, air: Moisture, map: MoistureMap, stage: Stage) -> Grain {
  place = vec2((at.x - stage.drift) * 0.14, air.layer * 0.04 + at.y * -0.16)
  crease = ridges(place)
  relief = ridges(place + stage.light.toward * vec2(0.16, -0.16)) - crease
  hollow = smoothstep(0.3, 1, crease)
  dent = hollow * 3.2
  scallop = max(air.excess - map.at(at - vec2(0, dent)).excess, 0)
  Grain { wear: hollow * 0.1 + scallop, dent, relief: relief * 1.5 - 0.1, crispness: 18 }
}

// The share of the beam that gets through the cloud between here and the sun.
fn sunlight_through(at: Vec2, map: MoistureMap, stage: Stage) -> F32 {
  var cloud: F32 = 0, reach: F32 = 0.35
  for _ in 0..7 {
    cloud += smoothstep(-0.03, 0.2, map.at(at + stage.light.toward * reach).excess)
      * (0.2 + reach * 0.05)
    reach *= 1.8
  }

  exp(-cloud)
}

pub fn precipitation_at(at: Vec2, land: Land, map: MoistureMap, stage: Stage) -> Rgba {
  depth = land.depth(at, stage)

  // Looking a little higher too keeps drops from showing above a cloud's scalloped top.
  falling = min(map.at(at).precipitation, map.at(at - vec2(0, 3)).precipitation)
  heaviness = (1 - exp(falling / -90)) * smoothstep(24, 0, depth)
  if heaviness <= 0 { return transparent }
  if flakes.falls_as_snow(at, land, stage) {
    return flakes.color_at(at, depth, heaviness * flakes.share_at(at, land, stage), stage)
  }

  // Drops fall in slanting lanes, and heavier rain fills more of each lane.
  across = (at.x - at.y * 0.4) * 1.9
  along = noise(vec2(floor(across) * 7, at.y * 0.5 - stage.time * 17))
  drop = smoothstep(0, 0.3, along - 0.95 + heaviness * 0.45)
    * smoothstep(0.3, 0.05, abs(fract(across) - 0.5))
  curtain = stage.light.colors.shade * 0.55
  curtain.mix(stage.light.on(rgb(0.8, 0.95, 1.1), 0.45), drop)
    .with_alpha(heaviness * 0.4 * smoothstep(8, -2, depth) + drop * 0.4)
}
