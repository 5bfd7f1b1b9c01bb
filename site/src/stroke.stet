// One use of a tool, from its press until it ends.
import ./landscape { Landscape }
import ./sketch { Sketch }
import ./terrain { Terrain }

// However large the window, it takes more columns or meters than these to make a drag.
const near_columns = 5
const near_meters = 200.0

// `before` is what was showing at the press, and `start` is where the sketch's pen came down.
// Every move so far may have been a slip on the screen, which gate.stet measures in pixels, or near
// the start in the world. It's a tap for as long as either is so.
pub type Stroke {
  pub readonly before: Landscape,
  pub seconds_held: F64 = 0,
  pub readonly has_only_slipped: Bool = true,
  has_stayed_near: Bool = true,
  start: (Int, F64),
  sketch: Sketch,
}

pub fn Stroke.new(take before: Landscape, x: F64, meters: F64) -> Stroke {
  sketch = Sketch(x, meters)
  Stroke { before, start: sketch.pen_place(), sketch }
}

pub fn Stroke.is_tap(self) -> Bool { @has_only_slipped or @has_stayed_near }

pub fn Stroke.move_to(edit self, x: F64, meters: F64, is_slip: Bool) {
  @sketch.draw_to(x, meters)
  (column, height) = @sketch.pen_place()
  if not is_slip { @has_only_slipped = false }
  if (column - @start.0).abs() > near_columns or (height - @start.1).abs() > near_meters {
    @has_stayed_near = false
  }
}

// The ground that Mountain makes of it.
pub fn Stroke.skyline(self) -> Terrain {
  claim if @is_tap() { result.covers(@before.terrain) }

  @sketch.drawn_on(@before.terrain, if @is_tap() { :tap } else { :drag })
}
