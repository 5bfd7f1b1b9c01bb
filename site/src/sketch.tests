import ./scenes { Scene }
import ./terrain { Peak }

fn is_near(height: Int, drawn: Int) -> Bool { (height - drawn).abs() <= 115 }

test "a tap raises a peak, and leaves far ground alone" {
  before = Terrain([Peak { x: 220, height: 1000, half_width: 10 }])
  heights = Sketch(before, 80, 3000).terrain().heights
  expect is_near(heights[80], 3000)
  expect 1000 < heights[60] < 2000 and 1000 < heights[100] < 2000
  expect heights[200..] == before.heights[200..]
}

// From the near edge of the lake to the top of a phone's sky.
type Height = Int where -6000 <= it <= 11_000

// How far a finger slips as it taps, in a phone's pixels.
type Slip = Int where -6 <= it <= 6

test "any tap raises the ground to it, and lowers none, even if the finger slips" (
  scene: Scene,
  x: u8,
  meters: Height,
  slips: List<(Slip, Slip)>,
) {
  before = Terrain(scene.peaks())
  var sketch = Sketch(before, F64(x), F64(meters)), end = (F64(x), F64(meters))
  for (across, up) in slips {
    end = (F64(x) + F64(across) * 0.65, F64(meters + up * 22))
    sketch.draw_to(end.0, end.1)
  }

  heights = sketch.terrain().heights
  for column, height in heights { expect height >= before.heights[column] }
  (peak, wanted) = (heights[nearest_column(end.0)], end.1.to_int_clamped(0, 4200))
  expect peak >= wanted or is_near(peak, wanted)
}

test "a short drag lowers a summit, whether it goes across or down" {
  var sketch = Sketch(Terrain(Scene.summit.peaks()), 124, 2000)
  (x, meters) = each((132, 2000), (116, 2000), (124, 1700))
  sketch.draw_to(F64(x), F64(meters))
  expect is_near(sketch.terrain().heights[124], meters)
}

test "the ground follows a line that's drawn in either direction, even down through a mountain" {
  var sketch = Sketch(Terrain([Peak { x: 100, height: 4000, half_width: 30 }]), 140, 2000)
  sketch.draw_to(100, 0)
  sketch.draw_to(60, 1000)
  expect is_near(sketch.terrain().heights[120], 1000) and sketch.terrain().heights[100] == 0
  sketch.draw_to(120, 1000)
  expect is_near(sketch.terrain().heights[100], 1000)
}

test "no scribble makes a cliff, even one that leaves the window" (points: List<(i16, i16)>) {
  var sketch = Sketch(Terrain([]), 128, 9000)
  for (x, meters) in points { sketch.draw_to(F64(x % 400), F64(meters)) }
  heights = sketch.terrain().heights
  for x in 1..column_count { expect (heights[x] - heights[x - 1]).abs() <= steepest }
}
