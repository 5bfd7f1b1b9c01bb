// What a person does to the world with a mouse or a finger.
import ./sketch { Sketch }
import ./world { World }

// A place in the world. `x` is in columns.
pub data Spot { x: F64, meters: F64 }

pub type Touch = press(Spot) | move(Spot) | lift

pub type Hand { sketch: Sketch? = none }

pub fn Hand.new() -> Hand { Hand {} }

pub fn Hand.follow(edit self, touch: Touch, edit world: World) {
  match touch {
    :press(spot) => @sketch = Sketch(world.weather.terrain, spot.x, spot.meters)
    :move(spot) => if edit @sketch is some(sketch) { sketch.draw_to(spot.x, spot.meters) }
    :lift => @sketch = none
  }

  if @sketch is some(sketch) { world.weather.terrain = sketch.terrain() }
}
