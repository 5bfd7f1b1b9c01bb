// The mountains. The weather knows only their skyline, so the spurs and gullies below it are made
// up here.
import gpu
import shading {
  Rgb, Rgba, Vec2, Vec3, clamp, mix, noise, rgb, saturate, sign, smoothstep, transparent, vec2,
}
import ../air { Cell, Water, freezing_level, is_freezing }
import ../airflow { layer_depth, smooth }
import ../sky { column_count }
import ../slopes { lush }
import ../terrain { Elevation, highest_summit }
import ../world { World }
import ./moisture { MoistureMap }
import ./stage { Stage, billows, ridges }

// Snow is painted this many meters past its line, since mist often hides the skyline itself.
const snow_reach = 300

// One column's ground. `height` and `bulk` are in meters, and `slope` is how much `bulk`, which is
// a smoother height, rises toward the next column. `greenness` runs from 0 to 1.
// `air_floor` is the height at which the air begins, give or take a layer. `snow` runs from 0 to 1,
// and `snow_floor` is the height below which none of it is painted.
pub data Plot {
  height: F32,
  bulk: F32,
  slope: F32,
  greenness: F32,
  air_floor: F32,
  snow: F32,
  snow_floor: F32,
  freezing_level: F32,
}

pub Plot is vector

pub type Land { plots: gpu.Buffer<Plot> } where plots.size == column_count

pub fn Land.new(world: World) -> Land {
  heights = world.weather.terrain.heights
  var bulk = heights.map(height => F64(height))
  smooth(edit bulk, 0.55)
  var greenness = world.weather.slopes.greenness.map(green => F64(green) / F64(lush))
  smooth(edit greenness, 0.7)
  snow = world.weather.sky.lying.map(whiteness)
  lines = snow_lines(heights, snow)
  lowest_air = world.weather.sky.columns.map(column => column.cells[0])
  plots = List.filled_by(column_count, x => Plot {
    height: F32(heights[x]),
    bulk: F32(bulk[x]),
    slope: F32(bulk[min(x + 1, column_count - 1)] - bulk[max(x - 1, 0)]) / 2,
    greenness: F32(greenness[x]),
    air_floor: F32(lowest_air[x].height - layer_depth),
    snow: snow[x],
    snow_floor: F32(snow_floor(lines[x], heights[x], lowest_air[x])),
    freezing_level: F32(freezing_level(lowest_air[x].warmth)),
  })

  Land { plots: gpu.Buffer.of(plots) }
}

// A few seconds' snow shows, and an hour's is still a little whiter than a minute's.
fn whiteness(snow: Water) -> F32 { F32(snow).sqrt() / (F32(snow).sqrt() + 200) }

// A patch of snow reaches down to the lowest ground in it. Thin snow counts for less, so that the
// line doesn't jump as a patch grows or melts.
fn snow_lines(heights: [Elevation], snow: [F32]) -> List<Elevation> {
  var lines = heights.map(height => F32(height))
  for x in 1..column_count {
    lines[x] -= max(lines[x] - lines[x - 1], 0) * saturate(snow[x - 1] * 2)
  }

  for x in reverse 1..column_count {
    lines[x - 1] -= max(lines[x - 1] - lines[x], 0) * saturate(snow[x] * 2)
  }

  lines.map(line => line.to_int_clamped(0, highest_summit))
}

// The lowest height at which a column's snow is painted. `line` is that of its patch, and `air` is
// its lowest. Ground that's dug far out from under that air during a pause still shows its snow.
fn snow_floor(line: Elevation, ground: Elevation, air: Cell) -> Int {
  // A walker reads the white as the snow line.
  claim if air.temperature() <= 0 and ground >= freezing_level(air.warmth) - 300 {
    result >= freezing_level(air.warmth) - 300
  }

  // No snow is hidden, and melting snow has its whole reach wherever it lies.
  claim if line <= ground { result <= ground }
  claim if air.temperature() > 0 { result == line - 300 }

  level = freezing_level(air.warmth)
  is_frozen = is_freezing(air.temperature()) and ground >= level - snow_reach
  (if is_frozen { max(line, level) } else { line }) - snow_reach
}

pub fn Land.at(self, x: F32) -> Plot {
  left = x.to_int_clamped(0, column_count - 2)
  (here, next) = (@plots.items()[left], @plots.items()[left + 1])
  here + (next - here) * saturate(x - F32(left))
}

pub fn Land.skyline(self, x: F32, stage: Stage) -> Vec2 {
  height = @at(x).height
  stage.framing.place(x, height + (noise(vec2(x * 1.3, 0.5)) - 0.5) * min(height * 0.02, 36))
}

// How far a place is below the skyline.
pub fn Land.depth(self, at: Vec2, stage: Stage) -> F32 { at.y - @skyline(at.x, stage).y }

// How far a place is below the air. That ends at the skyline, unless the ground has been lowered
// during a pause.
pub fn Land.depth_below_air(self, at: Vec2, stage: Stage) -> F32 {
  max(@depth(at, stage), at.y - stage.framing.place(at.x, @at(at.x).air_floor).y)
}

// Whether what falls past a place is snow. In front of the slopes, it's whatever the lowest air
// brought down.
pub fn Land.is_freezing(self, at: Vec2, stage: Stage) -> Bool {
  plot = @at(at.x)
  max(stage.framing.meters(at), plot.air_floor + layer_depth) >= plot.freezing_level
}

// From 0 to 1. Flakes in front of the slopes fade out by the height at which the white has to end.
pub fn Land.flake_share(self, at: Vec2, stage: Stage) -> F32 {
  smoothstep(-snow_reach, 0, stage.framing.meters(at) - @at(at.x).freezing_level)
}

pub fn Land.color_at(self, at: Vec2, map: MoistureMap, stage: Stage) -> Rgba {
  depth = @depth(at, stage)
  if depth < -stage.pixel or at.y > stage.framing.shore + 3 { return transparent }

  tilt = tilt_at(at, @plot_under(at, depth), stage)
  facing = Vec3.of(tilt, 1).normalize_or_zero().dot(Vec3.of(stage.light.toward, 0.22))
  overhead = @skyline(at.x + (stage.light.toward.x * 0.5 + tilt.x * 0.1) * depth, stage)
  exposure = smoothstep(-0.1, 1.1, facing)
    * (1 - cloud_cover(overhead, map) * smoothstep(30, 0, depth) * 0.7)
  ground = surface(at, tilt, @greenness_at(at, depth), stage)
  snow = @snow_at(at, depth, tilt, stage)

  // Snow scatters light into its own shadows.
  lit = stage.light.on(
    ground.mix(rgb(0.95, 0.97, 1), snow),
    mix(exposure, 0.45 + exposure * 0.55, snow),
  )

  // Even in the shade, a ledge that faces the sky is lighter than a wall.
  (lit * clamp(0.86 - tilt.y * 0.45, 0.65, 1.2)).with_alpha(stage.coverage(depth))
}

// How much cloud there is just above a place, from 0 to 1.
fn cloud_cover(at: Vec2, map: MoistureMap) -> F32 {
  (low, high) = (map.at(at - vec2(0, 6)), map.at(at - vec2(0, 13)))
  smoothstep(-0.1, 0.2, max(low.excess, high.excess))
}

// Growth spreads downhill from where the rain lands on the skyline, as the water would.
pub fn Land.greenness_at(self, at: Vec2, depth: F32) -> F32 {
  spread = min(depth * 0.5, 11)
  uphill = clamp(@at(at.x).slope / 20, -0.3, 1) * min(depth * 0.25, 4)
  x = at.x + uphill + (billows(at * vec2(0.035, 0.2)) - 0.36) * spread * 4
  (@at(x - spread).greenness + @at(x).greenness + @at(x + spread).greenness) / 3
}

// How white a place is, from 0 to 1. Snow shows on the face below the columns that it lies on.
fn Land.snow_at(self, at: Vec2, depth: F32, tilt: Vec2, stage: Stage) -> F32 {
  grain = billows(at * vec2(0.5, 0.9))
  x = at.x + (ridges(at * vec2(0.12, 0.16)) - 0.62) * min(depth * 1.2, 9)
  spread = min(depth * 0.25, 1.8)

  // Its lower edge frays upward only, so that it never passes the floor.
  fray = smoothstep(0.9, 2, grain + noise(at * vec2(0.3, 0.07)) - tilt.y) * 150
  meters = stage.framing.meters(at) - fray
  cover = max(@snow_cover(x - spread, meters), @snow_cover(x + spread, meters))
  smoothstep(0, 0.45, cover - grain * 0.4) * (0.6 + cover * 0.4)
}

// Each column's snow is cut off before it's blended, or it would borrow a bare neighbor's floor.
fn Land.snow_cover(self, x: F32, meters: F32) -> F32 {
  left = x.to_int_clamped(0, column_count - 2)
  (here, next) = (@plots.items()[left], @plots.items()[left + 1])
  mix(here.snow_cover(meters), next.snow_cover(meters), saturate(x - F32(left)))
}

fn Plot.snow_cover(self, meters: F32) -> F32 { @snow * smoothstep(0, 80, meters - @snow_floor) }

// A ridge wanders from side to side as it runs down toward the viewer.
fn Land.plot_under(self, at: Vec2, depth: F32) -> Plot {
  @at(at.x + (ridges(at * vec2(0.03, 0.075)) - 0.62) * min(depth * 1.3, 30))
}

// The way that the ground leans: left or right with the range, and in and out of its gullies.
fn tilt_at(at: Vec2, plot: Plot, stage: Stage) -> Vec2 {
  lean = -plot.slope * stage.framing.scale
  ruggedness = smoothstep(-500, 1100, stage.framing.meters(at)) * smoothstep(100, 900, plot.bulk)

  // Gullies slant downhill, away from each ridge.
  slant = sign(lean) * 0.55
  jag = noise(at * 0.33) * 0.22 + noise(at * 1.1) * 0.06
  gullies = downhill(vec2((at.x - at.y * slant) * 0.09 + jag, at.y * 0.028))
  swells = downhill(at * vec2(0.018, 0.11))
  (swells * 0.2).mix(vec2(lean / (0.7 + lean.abs()), 0) + gullies * vec2(0.62, 0.25), ruggedness)
    - vec2(0, 0.35)
}

fn downhill(at: Vec2) -> Vec2 {
  here = ridges(at)
  vec2(here - ridges(at + vec2(0.02, 0)), here - ridges(at + vec2(0, 0.02))) / 0.02
}

// Nothing grows high up.
fn surface(at: Vec2, tilt: Vec2, greenness: F32, stage: Stage) -> Rgb {
  grain = billows(at * vec2(0.5, 0.9))
  meters =
    stage.framing.meters(at) + tilt.y * 420 + grain * 300 + noise(at * vec2(0.3, 0.07)) * 500 - 130
  rock = rgb(0.2, 0.17, 0.16).mix(rgb(0.36, 0.31, 0.28), grain)
  patchiness = (billows(at * vec2(0.11, 0.3)) - 0.5) * 0.4
  ground_cover(greenness + patchiness, grain).mix(rock, smoothstep(1650, 2000, meters))
}

fn ground_cover(greenness: F32, grain: F32) -> Rgb {
  (earth, straw) = (rgb(0.33, 0.18, 0.095), rgb(0.41, 0.3, 0.12))
  (grass, moss) = (rgb(0.2, 0.29, 0.07), rgb(0.085, 0.23, 0.075))
  color = earth
    .mix(straw, smoothstep(-0.05, 0.3, greenness))
    .mix(grass, smoothstep(0.25, 0.6, greenness))
    .mix(moss, smoothstep(0.6, 1.05, greenness))
  color * (0.8 + grain * 0.4)
}
