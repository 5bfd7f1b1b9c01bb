// A skyline that a person is drawing. The ground follows the line wherever it has been drawn, and
// slopes away from its two ends to meet what was there before. So a single tap makes a whole peak.
// Only a drag lowers the ground.
import shading { noise, vec2 }
import ./sky { column_count, nearest_column }
import ./terrain { Elevation, Terrain, highest_summit, weathered }

// No face is steeper than this many meters in a column.
const steepest = 170

// However large the window, it takes more columns or meters than these to make a drag.
const slip_across = 5
const slip_up_or_down = 200.0

// `line` has a height for each column from `first` to `last`, and `pen` is the latest of them.
// `tap` is the column and the height at which the pen came down, until it's dragged away.
pub type Sketch {
  pub readonly before: Terrain,
  line: List<F64>,
  first: Int,
  last: Int,
  pen: Int,
  tap: (Int, F64)?,
}

pub fn Sketch.new(before: Terrain, x: F64, meters: F64) -> Sketch {
  pen = nearest_column(x)
  Sketch {
    before,
    line: List.filled(column_count, within_reach(meters)),
    first: pen,
    last: pen,
    pen,
    tap: (pen, within_reach(meters)),
  }
}

pub fn Sketch.draw_to(edit self, x: F64, meters: F64) {
  (from, to) = (@pen, nearest_column(x))
  (start, end) = (@line[from], within_reach(meters))
  for column in min(from, to) + 1..max(from, to) {
    @line[column] = start + (end - start) * F64(column - from) / F64(to - from)
  }

  @line[to] = end
  (@first, @last, @pen) = (min(@first, to), max(@last, to), to)
  if @tap is some((column, height)) {
    if (to - column).abs() > slip_across or (end - height).abs() > slip_up_or_down { @tap = none }
  }
}

// `is_tap` says that the pen has only slipped on the screen, however far that is in the world.
pub fn Sketch.terrain(self, is_tap: Bool = false) -> Terrain {
  claim if is_tap or @tap is not none { result.covers(@before) }

  is_drag = not is_tap and @tap is none
  var heights = List.filled_by(column_count, x => @height_at(x, is_drag))

  // A scene can have a cliff of its own, which a tap that raises nothing has to leave alone.
  if heights != @before.heights { prop_up_cliffs(edit heights) }
  Terrain { heights }
}

fn Sketch.height_at(self, x: Int, is_drag: Bool) -> Elevation {
  end = x.clamp(@first, @last)
  distance = F64((x - end).abs())
  foot_of_peak = @line[end] * ((distance / 26).pow(1.25) * -1).exp()
  side_of_valley = @line[end] + distance * 30 + distance * distance * 4
  var ground = @before.heights[x]
  if is_drag { ground = min(ground, weathered(x, side_of_valley)) }
  max(ground, weathered(x, foot_of_peak))
}

fn prop_up_cliffs(edit heights: [Elevation]) {
  for x in 1..heights.size {
    heights[x] = max(heights[x], heights[x - 1] - greatest_drop(x))
  }

  for x in reverse 1..heights.size {
    heights[x - 1] = max(heights[x - 1], heights[x] - greatest_drop(x))
  }
}

// This varies from place to place, which puts ledges in a steep face.
fn greatest_drop(x: Int) -> Int {
  (F32(steepest) * (0.45 + noise(vec2(F32(x) * 0.6, 1.5)) * 0.7)).to_int_clamped(0, steepest)
}

fn within_reach(meters: F64) -> F64 { meters.clamp(0, F64(highest_summit)) }
