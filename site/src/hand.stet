// What a person does to the world with a mouse or a finger.
import ./dampness { Band }
import ./sketch { Sketch }
import ./world { World }

pub table Tool | label: Str | hint: Str {
  mountain     | "Mountain" | "Drag to draw a skyline, or tap to raise a peak."
  damp         | "Damp"     | "Brush a layer, and watch it blow in. High ones make lenses, and low ones rain."
  dry          | "Dry"      | "Brush a layer to dry it. Its cloud lasts until the dry air arrives."
  smoke        | "Puffs"    | "Let puffs go upwind of a cloud, and follow them through it."
}

// A place in the world. `x` is in columns.
pub data Spot { x: F64, meters: F64 }

pub type Touch = press(Spot) | move(Spot) | lift | leave

const seconds_between_puffs = 0.14
const meters_between_dabs = 25.0

// `held` is how many seconds the hand has been pressed for, if it is.
pub type Hand {
  pub readonly tool: Tool = :mountain,
  pub readonly spot: Spot? = none,
  pub readonly held: F64? = none,
  sketch: Sketch? = none,
}

pub fn Hand.new() -> Hand { Hand {} }

// A stroke ends with its tool, or a brush that's held in the sky would turn into a mountain.
pub fn Hand.pick(edit self, tool: Tool) {
  if tool != @tool { (@tool, @held) = (tool, none) }
}

// A tool shapes the mountains and the wind to come. It never touches the water or what grows.
spec fn leaves_water_alone(before: World, after: World) -> Bool {
  identical(after.weather.sky, before.weather.sky)
    and identical(after.weather.slopes, before.weather.slopes)
}

pub fn Hand.follow(edit self, touch: Touch, edit world: World) {
  claim leaves_water_alone(old world, world)

  match touch {
    :press(spot) => {
      (@spot, @held, @sketch) = (spot, 0.0, none)
      if @tool == :smoke { let_puff_go(spot, edit world) }
    }
    :move(spot) => {
      @brush_toward(spot, edit world)
      @spot = spot
    }
    :lift => @held = none
    :leave => (@spot, @held) = (none, none)
  }

  @hold(0, edit world)
}

// Goes on using the tool for this long, if the hand is pressed.
pub fn Hand.hold(edit self, seconds: F64, edit world: World) {
  claim leaves_water_alone(old world, world)

  (some(spot), some(before)) = (@spot, @held) else return
  held = before + seconds
  @held = held
  match @tool {
    :mountain => @draw_skyline(spot, edit world)
    :damp | :dry => dab(@tool, spot, held, edit world)
    :smoke => if held % seconds_between_puffs < seconds { let_puff_go(spot, edit world) }
  }
}

fn Hand.draw_skyline(edit self, spot: Spot, edit world: World) {
  var sketch = @sketch.take() else Sketch(world.weather.terrain, spot.x, spot.meters)
  sketch.draw_to(spot.x, spot.meters)
  world.weather.terrain = sketch.terrain()
  @sketch = sketch
}

// A quick stroke can cross many layers in one move.
fn Hand.brush_toward(self, to: Spot, edit world: World) {
  (some(from), some(held)) = (@spot, @held) else return
  (across, up) = (to.x - from.x, to.meters - from.meters)
  dabs = max(across.abs(), up.abs() / meters_between_dabs).ceil().to_int_clamped()
  for done in 1..dabs {
    share = F64(done) / F64(dabs)
    spot = Spot { x: from.x + across * share, meters: from.meters + up * share }
    dab(@tool, spot, held, edit world)
  }
}

fn dab(tool: Tool, spot: Spot, held: F64, edit world: World) {
  match tool {
    :damp => world.weather.dampness.moisten(brush(layer_under(spot, world), held))
    :dry => world.weather.dampness.dry(brush(layer_under(spot, world), held))
    :mountain | :smoke => {}
  }
}

// A brush gets wider and stronger for the first two seconds that it's held.
fn brush(layer: F64, held: F64) -> Band {
  pressure = min(held / 2, 1)
  Band { layer, reach: 8 + pressure * 4, humidity: 900 + pressure * 80 }
}

fn let_puff_go(spot: Spot, edit world: World) {
  world.puffs.let_go(spot.x, layer_under(spot, world))
}

pub fn layer_under(spot: Spot, world: World) -> F64 {
  world.weather.airflow.layer_at(spot.x, spot.meters)
}
