// A skyline that a person is drawing. The ground follows the line wherever it has been drawn, and
// slopes away from its two ends to meet what was there before. So a single tap makes a whole peak.
// Only a drag lowers the ground.
import shading { noise, vec2 }
import ./sky { column_count, nearest_column }
import ./terrain { Elevation, Terrain, highest_summit, weathered }

// No face is steeper than this many meters in a column.
const steepest = 170

pub type Gesture = tap | drag

// `line` has a height for each column from `first` to `last`, and `pen` is the latest of them.
pub type Sketch { line: List<F64>, first: Int, last: Int, pen: Int }

pub fn Sketch.new(x: F64, meters: F64) -> Sketch {
  pen = nearest_column(x)
  Sketch { line: List.filled(column_count, within_reach(meters)), first: pen, last: pen, pen }
}

// The pen's column and height.
pub fn Sketch.pen_place(self) -> (Int, F64) { (@pen, @line[@pen]) }

pub fn Sketch.draw_to(edit self, x: F64, meters: F64) {
  (from, to) = (@pen, nearest_column(x))
  (start, end) = (@line[from], within_reach(meters))
  for column in min(from, to) + 1..max(from, to) {
    @line[column] = start + (end - start) * F64(column - from) / F64(to - from)
  }

  @line[to] = end
  (@first, @last, @pen) = (min(@first, to), max(@last, to), to)
}

pub fn Sketch.drawn_on(self, before: Terrain, gesture: Gesture) -> Terrain {
  claim if gesture == :tap { result.covers(before) }

  var heights = List.filled_by(column_count, x => @height_at(x, before.heights[x], gesture))

  // A scene can have a cliff of its own, which a tap that raises nothing has to leave alone.
  if heights != before.heights { prop_up_cliffs(edit heights) }
  Terrain { heights }
}

fn Sketch.height_at(self, x: Int, before: Elevation, gesture: Gesture) -> Elevation {
  end = x.clamp(@first, @last)
  distance = F64((x - end).abs())
  foot_of_peak = @line[end] * ((distance / 26).pow(1.25) * -1).exp()
  side_of_valley = @line[end] + distance * 30 + distance * distance * 4
  ground = if gesture == :drag { min(before, weathered(x, side_of_valley)) } else { before }
  max(ground, weathered(x, foot_of_peak))
}

fn prop_up_cliffs(edit heights: [Elevation]) {
  for x in 1..heights.size {
    heights[x] = max(heights[x], heights[x - 1] - greatest_drop(x))
  }

  for x in reverse 1..heights.size {
    heights[x - 1] = max(heights[x - 1], heights[x] - greatest_drop(x))
  }
}

// This varies from place to place, which puts ledges in a steep face.
fn greatest_drop(x: Int) -> Int {
  (F32(steepest) * (0.45 + noise(vec2(F32(x) * 0.6, 1.5)) * 0.7)).to_int_clamped(0, steepest)
}

fn within_reach(meters: F64) -> F64 { meters.clamp(0, F64(highest_summit)) }
