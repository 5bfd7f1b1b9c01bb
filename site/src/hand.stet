// What a person does to the world with a mouse or a finger.
import ./dampness { Band }
import ./sky { column_count }
import ./stroke { Stroke }
import ./world { World }

pub table Tool | label: Str | hint: Str {
  mountain     | "Mountain" | "Drag to draw a skyline, or tap to raise a peak."
  damp         | "Damp"     | "Brush a layer, and watch it blow in. High ones make lenses, and low ones rain."
  dry          | "Dry"      | "Brush a layer to dry it. Its cloud lasts until the dry air arrives."
  puffs        | "Puffs"    | "Let puffs go upwind of a cloud, and follow them through it."
  look         | "Look"     | "Click, tap or press Space to pin a place and read its air. Drag to move the pin."
}

pub fn Tool.draws(self) -> Bool { self is :mountain | :damp | :dry }

// A place in the world. `x` is in columns.
pub data Spot { x: F64, meters: F64 }

// A slip is a move that stays so near its press on the screen that it may still be a tap.
// `take_back` lets go as `leave` does, but the stroke isn't wanted.
pub type Touch = press(Spot) | slip(Spot) | move(Spot) | lift | leave | take_back

const seconds_between_puffs = 0.14
const meters_between_dabs = 25.0

// There's a stroke for as long as the hand is pressed. `pin` is where Look left it.
pub type Hand {
  pub readonly tool: Tool = :mountain,
  pub readonly spot: Spot? = none,
  pub readonly stroke: Stroke? = none,
  pub readonly pin: Spot? = none,
}
  claim @pin is none or @tool == :look

pub fn Hand.new() -> Hand { Hand {} }

// A stroke ends with its tool, or a brush that's held in the sky would turn into a mountain.
pub fn Hand.choose_tool(edit self, tool: Tool) {
  claim @tool == tool and identical(@pin, if tool == old @tool { old @pin } else { none })

  if tool != @tool { (@tool, @stroke, @pin) = (tool, none, none) }
}

// Whether a stroke that changes the ground or the layers is under way.
pub fn Hand.is_drawing(self) -> Bool { @stroke is not none and @tool.draws() }

// The place whose air the page reads.
pub fn Hand.watched(self) -> Spot? {
  if @pin is some(pin) { pin } else { @spot }
}

// A tool shapes the mountains and the wind to come. It never touches the water or what grows.
spec fn leaves_water_alone(before: World, after: World) -> Bool {
  identical(after.weather.sky, before.weather.sky)
    and identical(after.weather.slopes, before.weather.slopes)
}

pub fn Hand.follow(edit self, touch: Touch, edit world: World) {
  claim leaves_water_alone(old world, world)
  claim if @tool == :look { identical(world, old world) }
  claim @tool == old @tool

  // With Look, a press or a drag puts the pin there, and nothing else moves it.
  claim match touch {
    :press(spot) if @tool == :look => identical(@pin, some(within_sky(spot)))
    :slip(spot) | :move(spot) if @tool == :look and old @stroke is not none =>
      identical(@pin, some(within_sky(spot)))
    else => identical(@pin, old @pin)
  }

  match touch {
    :press(spot) => {
      (@spot, @stroke) = (spot, Stroke(world.weather.landscape(), spot.x, spot.meters))
      if @tool == :puffs { let_puff_go(spot, edit world) }
    }
    :slip(spot) | :move(spot) => {
      @brush_toward(spot, edit world)
      @spot = spot
      if edit @stroke is some(stroke) { stroke.move_to(spot.x, spot.meters, touch is :slip(_)) }
    }
    :lift => @stroke = none
    :leave => (@spot, @stroke) = (none, none)
    :take_back => {
      if @tool.draws() and @stroke is some(stroke) { undo(stroke, edit world) }
      (@spot, @stroke) = (none, none)
    }
  }

  @hold(0, edit world)
}

// The air that has met the stroke stays as it is, and so does a change of wind or temperature.
fn undo(stroke: Stroke, edit world: World) {
  world.weather.terrain = stroke.before.terrain
  world.weather.dampness.put_back(stroke.before.layers)
}

// Goes on using the tool for this long, if the hand is pressed.
pub fn Hand.hold(edit self, seconds: F64, edit world: World) {
  claim leaves_water_alone(old world, world)
  claim if @tool == :look { identical(world, old world) }

  spot = @spot else return
  edit stroke = @stroke else return
  stroke.seconds_held += seconds
  held = stroke.seconds_held
  match @tool {
    :mountain => world.weather.terrain = stroke.skyline()
    :damp | :dry => dab(@tool, spot, held, edit world)
    :puffs => if held % seconds_between_puffs < seconds { let_puff_go(spot, edit world) }
    :look => @pin = within_sky(spot)
  }
}

// A drag can go past the sides of the window, and there's no air out there to read.
fn within_sky(spot: Spot) -> Spot { Spot { ..spot, x: spot.x.clamp(0, F64(column_count - 1)) } }

// A quick stroke can cross many layers in one move.
fn Hand.brush_toward(self, to: Spot, edit world: World) {
  from = @spot else return
  held = @stroke?.seconds_held else return
  (across, up) = (to.x - from.x, to.meters - from.meters)
  dabs = max(across.abs(), up.abs() / meters_between_dabs).ceil().to_int_clamped()
  for done in 1..dabs {
    share = F64(done) / F64(dabs)
    spot = Spot { x: from.x + across * share, meters: from.meters + up * share }
    dab(@tool, spot, held, edit world)
  }
}

fn dab(tool: Tool, spot: Spot, held: F64, edit world: World) {
  match tool {
    :damp => world.weather.dampness.moisten(brush(layer_under(spot, world), held))
    :dry => world.weather.dampness.dry(brush(layer_under(spot, world), held))
    :mountain | :puffs | :look => {}
  }
}

// A brush gets wider and stronger for the first two seconds that it's held.
fn brush(layer: F64, held: F64) -> Band {
  pressure = min(held / 2, 1)
  Band { layer, reach: 8 + pressure * 4, humidity: 900 + pressure * 80 }
}

fn let_puff_go(spot: Spot, edit world: World) {
  world.puffs.let_go(spot.x, layer_under(spot, world))
}

pub fn layer_under(spot: Spot, world: World) -> F64 {
  world.weather.airflow.layer_at(spot.x, spot.meters)
}
