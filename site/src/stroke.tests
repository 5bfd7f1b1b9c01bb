import ./scenes { Scene }
import ./sky { nearest_column }

fn is_near(height: Int, drawn: Int) -> Bool { (height - drawn).abs() <= 115 }

// From the near edge of the lake to the top of a phone's sky.
type Height = Int where -6000 <= it <= 11_000

// How far a tap strays from its press, in hundredths of the furthest that it may go.
type Stray = Int where -100 <= it <= 100

// On a phone, a slip of 16 pixels is about 10 columns or 350 m. In a large window, a move can be
// too long for a slip and still be within 5 columns and 200 m.
test "any tap raises the ground to it, and lowers none, even if it strays" (
  scene: Scene,
  x: u8,
  meters: Height,
  strays: List<(Stray, Stray)>,
  is_slip: Bool,
) {
  before = scene.landscape()
  (most_across, most_up) = if is_slip { (10.5, 350) } else { (5.0, 200) }
  var stroke = Stroke(before, F64(x), F64(meters)), end = (F64(x), F64(meters))
  for (across, up) in strays {
    end = (F64(x) + F64(across) * most_across / 100, F64(meters + up * most_up / 100))
    stroke.move_to(end.0, end.1, is_slip)
  }

  heights = stroke.skyline().heights
  for column, height in heights { expect height >= before.terrain.heights[column] }
  (peak, wanted) = (heights[nearest_column(end.0)], end.1.to_int_clamped(0, 4200))
  expect peak >= wanted or is_near(peak, wanted)
}

test "a short drag lowers a summit, whether it goes across or down" {
  var stroke = Stroke(Scene.summit.landscape(), 124, 2000)
  (x, meters) = each((132, 2000), (116, 2000), (124, 1700))
  stroke.move_to(F64(x), F64(meters), false)
  expect is_near(stroke.skyline().heights[124], meters)
}

// All of the lake is level with the plain, so a long move down it goes nowhere in the world.
test "a drag has to go far on the screen and far in the world, but not both at once" {
  moves = [(124.0, -1500.0, false), (131.0, -500.0, true)]
  var stroke = Stroke(Scene.summit.landscape(), 124, -500)
  for (x, meters, is_slip) in each(moves, [moves[1], moves[0]]) {
    expect stroke.is_tap()
    stroke.move_to(x, meters, is_slip)
  }

  expect not stroke.is_tap() and stroke.skyline().heights[124] == 0
}
