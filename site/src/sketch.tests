import ./terrain { Peak }

fn is_near(height: Int, drawn: Int) -> Bool { (height - drawn).abs() <= 115 }

test "a tap raises a peak, and leaves far ground alone" {
  before = Terrain([Peak { x: 220, height: 1000, half_width: 10 }])
  heights = Sketch(80, 3000).drawn_on(before, :tap).heights
  expect is_near(heights[80], 3000)
  expect 1000 < heights[60] < 2000 and 1000 < heights[100] < 2000
  expect heights[200..] == before.heights[200..]
}

test "the ground follows a line that's drawn in either direction, even down through a mountain" {
  before = Terrain([Peak { x: 100, height: 4000, half_width: 30 }])
  var sketch = Sketch(140, 2000)
  sketch.draw_to(100, 0)
  sketch.draw_to(60, 1000)
  heights = sketch.drawn_on(before, :drag).heights
  expect is_near(heights[120], 1000) and heights[100] == 0
  sketch.draw_to(120, 1000)
  expect is_near(sketch.drawn_on(before, :drag).heights[100], 1000)
}

test "no scribble makes a cliff, even one that leaves the window" (points: List<(i16, i16)>) {
  var sketch = Sketch(128, 9000)
  for (x, meters) in points { sketch.draw_to(F64(x % 400), F64(meters)) }
  heights = sketch.drawn_on(Terrain([]), :drag).heights
  for x in 1..column_count { expect (heights[x] - heights[x - 1]).abs() <= steepest }
}
