// The mountains. The weather knows only their skyline, so the spurs and gullies below it are made
// up here.
import shading {
  Rgb, Rgba, Vec2, Vec3, clamp, mix, noise, rgb, sign, smoothstep, transparent, vec2,
}
import ../air { freezing_level }
import ../airflow { layer_depth, smooth }
import ../sky { column_count }
import ../slopes { lush }
import ../world { World }
import ./moisture { MoistureMap }
import ./profile { Profile }
import ./snowfield { Snowfield }
import ./stage { Stage, billows, ridges }

// One column's ground. `height` and `bulk` are in meters, and `slope` is how much `bulk`, which is
// a smoother height, rises toward the next column. `greenness` runs from 0 to 1.
// `air_floor` is the height at which the air begins, give or take a layer.
pub data Plot {
  height: F32,
  bulk: F32,
  slope: F32,
  greenness: F32,
  air_floor: F32,
  freezing_level: F32,
}

pub Plot is vector

pub type Land { plots: Profile<Plot> }

pub fn Land.new(world: World) -> Land {
  heights = world.weather.terrain.heights
  var bulk = heights.map(height => F64(height))
  smooth(edit bulk, 0.55)
  var greenness = world.weather.slopes.greenness.map(green => F64(green) / F64(lush))
  smooth(edit greenness, 0.7)
  lowest_air = world.weather.sky.columns.map(column => column.cells[0])
  plots = List.filled_by(column_count, x => Plot {
    height: F32(heights[x]),
    bulk: F32(bulk[x]),
    slope: F32(bulk[min(x + 1, column_count - 1)] - bulk[max(x - 1, 0)]) / 2,
    greenness: F32(greenness[x]),
    air_floor: F32(lowest_air[x].height - layer_depth),
    freezing_level: F32(freezing_level(lowest_air[x].warmth)),
  })

  Land { plots: Profile(plots) }
}

pub fn Land.at(self, x: F32) -> Plot {
  (here, next, share) = @plots.around(x)
  here + (next - here) * share
}

pub fn Land.skyline(self, x: F32, stage: Stage) -> Vec2 {
  height = @at(x).height
  stage.framing.place(x, height + (noise(vec2(x * 1.3, 0.5)) - 0.5) * min(height * 0.02, 36))
}

// How far a place is below the skyline.
pub fn Land.depth(self, at: Vec2, stage: Stage) -> F32 { at.y - @skyline(at.x, stage).y }

// How far a place is below the air. That ends at the skyline, unless the ground has been lowered
// during a pause.
pub fn Land.depth_below_air(self, at: Vec2, stage: Stage) -> F32 {
  max(@depth(at, stage), at.y - stage.framing.place(at.x, @at(at.x).air_floor).y)
}

pub fn Land.color_at(self, at: Vec2, snowfield: Snowfield, map: MoistureMap, stage: Stage) -> Rgba {
  depth = @depth(at, stage)
  if depth < -stage.pixel or at.y > stage.framing.shore + 3 { return transparent }

  tilt = tilt_at(at, @plot_under(at, depth), stage)
  facing = Vec3.of(tilt, 1).normalize_or_zero().dot(Vec3.of(stage.light.toward, 0.22))
  overhead = @skyline(at.x + (stage.light.toward.x * 0.5 + tilt.x * 0.1) * depth, stage)
  exposure = smoothstep(-0.1, 1.1, facing)
    * (1 - cloud_cover(overhead, map) * smoothstep(30, 0, depth) * 0.7)
  ground = surface(at, tilt, @greenness_at(at, depth), stage)
  snow = snowfield.whiteness_at(at, depth, tilt, stage)

  // Snow scatters light into its own shadows.
  lit = stage.light.on(
    ground.mix(rgb(0.95, 0.97, 1), snow),
    mix(exposure, 0.45 + exposure * 0.55, snow),
  )

  // Even in the shade, a ledge that faces the sky is lighter than a wall.
  (lit * clamp(0.86 - tilt.y * 0.45, 0.65, 1.2)).with_alpha(stage.coverage(depth))
}

// How much cloud there is just above a place, from 0 to 1.
fn cloud_cover(at: Vec2, map: MoistureMap) -> F32 {
  (low, high) = (map.at(at - vec2(0, 6)), map.at(at - vec2(0, 13)))
  smoothstep(-0.1, 0.2, max(low.excess, high.excess))
}

// Growth spreads downhill from where the rain lands on the skyline, as the water would.
pub fn Land.greenness_at(self, at: Vec2, depth: F32) -> F32 {
  spread = min(depth * 0.5, 11)
  uphill = clamp(@at(at.x).slope / 20, -0.3, 1) * min(depth * 0.25, 4)
  x = at.x + uphill + (billows(at * vec2(0.035, 0.2)) - 0.36) * spread * 4
  (@at(x - spread).greenness + @at(x).greenness + @at(x + spread).greenness) / 3
}

// A ridge wanders from side to side as it runs down toward the viewer.
fn Land.plot_under(self, at: Vec2, depth: F32) -> Plot {
  @at(at.x + (ridges(at * vec2(0.03, 0.075)) - 0.62) * min(depth * 1.3, 30))
}

// The way that the ground leans: left or right with the range, and in and out of its gullies.
fn tilt_at(at: Vec2, plot: Plot, stage: Stage) -> Vec2 {
  lean = -plot.slope * stage.framing.scale
  ruggedness = smoothstep(-500, 1100, stage.framing.meters(at)) * smoothstep(100, 900, plot.bulk)

  // Gullies slant downhill, away from each ridge.
  slant = sign(lean) * 0.55
  jag = noise(at * 0.33) * 0.22 + noise(at * 1.1) * 0.06
  gullies = downhill(vec2((at.x - at.y * slant) * 0.09 + jag, at.y * 0.028))
  swells = downhill(at * vec2(0.018, 0.11))
  (swells * 0.2).mix(vec2(lean / (0.7 + lean.abs()), 0) + gullies * vec2(0.62, 0.25), ruggedness)
    - vec2(0, 0.35)
}

fn downhill(at: Vec2) -> Vec2 {
  here = ridges(at)
  vec2(here - ridges(at + vec2(0.02, 0)), here - ridges(at + vec2(0, 0.02))) / 0.02
}

// Nothing grows high up.
fn surface(at: Vec2, tilt: Vec2, greenness: F32, stage: Stage) -> Rgb {
  grain = billows(at * vec2(0.5, 0.9))
  meters =
    stage.framing.meters(at) + tilt.y * 420 + grain * 300 + noise(at * vec2(0.3, 0.07)) * 500 - 130
  rock = rgb(0.2, 0.17, 0.16).mix(rgb(0.36, 0.31, 0.28), grain)
  patchiness = (billows(at * vec2(0.11, 0.3)) - 0.5) * 0.4
  ground_cover(greenness + patchiness, grain).mix(rock, smoothstep(1650, 2000, meters))
}

fn ground_cover(greenness: F32, grain: F32) -> Rgb {
  (earth, straw) = (rgb(0.33, 0.18, 0.095), rgb(0.41, 0.3, 0.12))
  (grass, moss) = (rgb(0.2, 0.29, 0.07), rgb(0.085, 0.23, 0.075))
  color = earth
    .mix(straw, smoothstep(-0.05, 0.3, greenness))
    .mix(grass, smoothstep(0.25, 0.6, greenness))
    .mix(moss, smoothstep(0.6, 1.05, greenness))
  color * (0.8 + grain * 0.4)
}
