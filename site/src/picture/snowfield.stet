// The white on the mountains. Snow lies only on the skyline, and is painted down the face below.
import shading { Vec2, mix, noise, saturate, smoothstep, vec2 }
import ../air { Cell, Water, freezing_level, is_freezing }
import ../sky { column_count }
import ../terrain { Elevation, highest_summit }
import ../weather { Weather }
import ./profile { Profile }
import ./stage { Stage, billows, ridges }

// Snow is painted this many meters past its line, since mist often hides the skyline itself.
pub const snow_reach = 300

// One column's snow. `whiteness` runs from 0 to 1, and none is painted below `floor`, in meters.
data Drift { whiteness: F32, floor: F32 }

pub type Snowfield { drifts: Profile<Drift> }

pub fn Snowfield.new(weather: Weather) -> Snowfield {
  heights = weather.terrain.heights
  snow = weather.sky.lying.map(whiteness)
  lines = snow_lines(heights, snow)
  drifts = List.filled_by(column_count, x => Drift {
    whiteness: snow[x],
    floor: F32(snow_floor(lines[x], heights[x], weather.sky.columns[x].cells[0])),
  })

  Snowfield { drifts: Profile(drifts) }
}

// A few seconds' snow shows, and an hour's is still a little whiter than a minute's.
fn whiteness(snow: Water) -> F32 { F32(snow).sqrt() / (F32(snow).sqrt() + 200) }

// A patch of snow reaches down to the lowest ground in it. Thin snow counts for less, so that the
// line doesn't jump as a patch grows or melts.
fn snow_lines(heights: [Elevation], snow: [F32]) -> List<Elevation> {
  var lines = heights.map(height => F32(height))
  for x in 1..column_count {
    lines[x] -= max(lines[x] - lines[x - 1], 0) * saturate(snow[x - 1] * 2)
  }

  for x in reverse 1..column_count {
    lines[x - 1] -= max(lines[x - 1] - lines[x], 0) * saturate(snow[x] * 2)
  }

  lines.map(line => line.to_int_clamped(0, highest_summit))
}

// The lowest height at which a column's snow is painted. `line` is that of its patch, and `air` is
// its lowest. Ground that's dug far out from under that air during a pause still shows its snow.
fn snow_floor(line: Elevation, ground: Elevation, air: Cell) -> Int {
  // A walker reads the white as the snow line.
  claim if air.temperature() <= 0 and ground >= freezing_level(air.warmth) - 300 {
    result >= freezing_level(air.warmth) - 300
  }

  // No snow is hidden, and melting snow has its whole reach wherever it lies.
  claim if line <= ground { result <= ground }
  claim if air.temperature() > 0 { result == line - 300 }

  level = freezing_level(air.warmth)
  is_frozen = is_freezing(air.temperature()) and ground >= level - snow_reach
  (if is_frozen { max(line, level) } else { line }) - snow_reach
}

// How white a place is, from 0 to 1. Snow shows on the face below the columns that it lies on.
pub fn Snowfield.whiteness_at(self, at: Vec2, depth: F32, tilt: Vec2, stage: Stage) -> F32 {
  grain = billows(at * vec2(0.5, 0.9))
  x = at.x + (ridges(at * vec2(0.12, 0.16)) - 0.62) * min(depth * 1.2, 9)
  spread = min(depth * 0.25, 1.8)

  // Its lower edge frays upward only, so that it never passes the floor.
  fray = smoothstep(0.9, 2, grain + noise(at * vec2(0.3, 0.07)) - tilt.y) * 150
  meters = stage.framing.meters(at) - fray
  cover = max(@cover(x - spread, meters), @cover(x + spread, meters))
  smoothstep(0, 0.45, cover - grain * 0.4) * (0.6 + cover * 0.4)
}

// Each column's snow is cut off before it's blended, or it would borrow a bare neighbor's floor.
fn Snowfield.cover(self, x: F32, meters: F32) -> F32 {
  (here, next, share) = @drifts.around(x)
  mix(here.cover(meters), next.cover(meters), share)
}

fn Drift.cover(self, meters: F32) -> F32 { @whiteness * smoothstep(0, 80, meters - @floor) }
