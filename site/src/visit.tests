import random
import ./hand { Spot }
import ./terrain { Terrain }

fn tap(x: F64, meters: F64) -> List<Input> { [:touch(:press(Spot { x, meters })), :touch(:lift)] }

test "a tap with Damp dampens a layer, however soon Mountain is chosen" {
  var visit = Visit(none)
  visit.obey_all([:choose_tool(:damp)])
  before = copy visit.world.weather

  visit.obey_all(tap(20, 7000) + [:choose_tool(:mountain)])
  expect visit.world.weather.terrain.heights[20] == before.terrain.heights[20]
  expect visit.world.weather.dampness.layers[69] > before.dampness.layers[69] + 500
}

// Some of these places are outside the window, where a drag can go.
fn any_input(edit rng: random.Rng) -> Input {
  spot = Spot { x: rng.float() * 400 - 70, meters: rng.float() * 14_000 - 3000 }
  match rng.below(14) {
    0..=2 => :touch(:press(spot))
    3 => :touch(:slip(spot))
    4 => :touch(:move(spot))
    5 => :touch(:lift)
    6 => :touch(:leave)
    7 | 8 => :choose_tool(Tool.all[rng.below(Tool.all.size)])
    9 => :set_wind(50 + rng.below(71))
    10 => :set_warmth(rng.below(31))
    11 => :pick_my_range
    12 => :touch(:take_back)
    else => :pick_scene(Scene.all[rng.below(Scene.all.size)])
  }
}

test "touches and choices before one picture do what they would with a picture after each" {
  set_time_limit(8m)
  var hurried = Visit(none), rng = random.new(3)
  for _ in 0..200 {
    var patient = copy hurried
    inputs = List.filled_by(2 + rng.below(5), _ => any_input(edit rng))
    hurried.obey_all(inputs)
    for input in inputs { patient.obey_all([input]) }
    is_same = hurried == patient
    expect is_same
  }
}

test "a stroke is kept when it ends, however it ends, and only if its tool draws" {
  set_time_limit(2m)
  var visit = Visit(none)
  tool = each(Tool.all)
  visit.obey_all([
    :pick_scene(:cap),
    :choose_tool(tool),
    :touch(:press(Spot { x: 30, meters: 6000 })),
  ])
  visit.obey_all([:touch(:move(Spot { x: 60, meters: 4000 })), :set_wind(65), :choose_tool(tool)])
  visit.advance(0.5)
  expect visit.kept.range is none

  drawn = visit.showing()
  endings: List<Input> = [
    :touch(:lift),
    :touch(:leave),
    :touch(:press(Spot { x: 200, meters: 2000 })),
    :choose_tool(if tool == :look { :damp } else { :look }),
    :pick_scene(:plain),
    :pick_my_range,
  ]

  for ending in endings {
    var ended = copy visit
    ended.obey_all([ending])
    expect ended.kept.range == (if tool is :puffs | :look { none } else { drawn })
  }
}

test "a stroke that's taken back leaves the air that met it, and a change of wind on the way" {
  mine = Scene.cap.landscape()
  var visit = Visit(mine)
  tool = each(Tool.mountain, Tool.damp, Tool.dry)
  visit.obey_all([:choose_tool(tool), :touch(:press(Spot { x: 30, meters: 3000 })), :set_wind(65)])
  visit.advance(0.5)
  expect not visit.showing().is_drawn_like(mine)
  sky = copy visit.world.weather.sky

  visit.obey_all([:touch(:take_back)])
  has_same_air = visit.world.weather.sky == sky
  visit.advance(0.5)
  visit.obey_all([:touch(:lift)])
  expect has_same_air and visit.showing() == Landscape { ..mine, wind: 65 }
  expect visit.kept.range == visit.showing()
}

test "My range follows the wind only while it's showing, even beside a scene that looks the same" {
  var visit = Visit(Scene.summit.landscape())
  visit.obey_all([:set_wind(100)])
  mine = Landscape { ..Scene.summit.landscape(), wind: 100 }
  expect visit.kept.range == mine

  visit.obey_all([:pick_scene(:summit), :set_wind(50), :pick_my_range])
  expect visit.showing() == mine
  visit.obey_all([:set_wind(120)])
  expect visit.kept.range?.wind == 120
}

test "My range keeps the temperature that it was drawn in, and follows it only while it's showing" {
  var visit = Visit(none)
  visit.obey_all([:set_warmth(25)])
  expect visit.take_unsaved() is none
  visit.obey_all(tap(200, 3000))
  expect visit.take_unsaved()?.warmth == 25
  visit.obey_all([:set_warmth(5)])
  expect visit.take_unsaved()?.warmth == 5

  visit.obey_all([:pick_scene(:cap)])
  expect visit.showing().warmth == 18
  visit.obey_all([:set_warmth(30), :pick_my_range])
  expect visit.showing().warmth == 5 and visit.take_unsaved() is none
}

test "a tap on the lake costs no drawing, on any scene" {
  var visit = Visit(none)
  visit.obey_all(tap(200, 3000))
  mine = visit.take_unsaved() else panic("nothing was kept")

  scene = each(Scene.all)
  visit.obey_all([:pick_scene(scene)] + tap(100, -1500))
  expect visit.showing() == scene.landscape()
  visit.obey_all([:set_wind(120), :set_warmth(3)])
  expect visit.kept.range == mine and visit.take_unsaved() is none
}

test "a stroke that ends as it began keeps nothing, even if the day changed on the way" {
  var visit = Visit(none)
  (tool, start) = each((Tool.mountain, 1000.0), (Tool.dry, 7500.0))
  visit.obey_all([
    :pick_scene(:plain),
    :choose_tool(tool),
    :touch(:press(Spot { x: 30, meters: start })),
  ])
  visit.advance(0.5)
  expect visit.showing().is_drawn_like(Scene.plain.landscape()) == (tool == :dry)

  // The peak is dragged back down to the plain, and the top of the sky was dry already.
  visit.obey_all([:set_wind(65), :set_warmth(3)])
  if tool == :mountain { visit.obey_all([:touch(:move(Spot { x: 30, meters: 0 }))]) }
  visit.obey_all([:touch(:lift)])
  expect visit.kept.range is none and visit.take_unsaved() is none
}

test "drawing on another scene replaces My range" {
  var visit = Visit(none)
  visit.obey_all(tap(200, 3000) + [:pick_scene(:plain), :choose_tool(:dry)] + tap(20, 3900))
  mine = visit.kept.range else panic("nothing was kept")
  expect mine.terrain.heights.all(height => height == 0) and mine.layers[38] == 140
}

test "a pick leaves no air or puff from before, and moves neither the day nor the walker" {
  mine = Landscape { ..Scene.cap.landscape(), wind: 55, warmth: 25 }
  var visit = Visit(mine)
  visit.obey_all([:pick_scene(:winter), :set_warmth(0), :choose_tool(:puffs)])
  visit.obey_all([:touch(:press(Spot { x: 20, meters: 7000 }))])
  visit.advance(1.01)
  before = copy visit.world

  (input, landscape) =
    each((Input.pick_scene(:winter), Scene.winter.landscape()), (Input.pick_my_range, mine))
  visit.obey_all([input])
  (world, opened) = (visit.world, World(landscape))
  has_same_air = world.weather.sky.columns == opened.weather.sky.columns
  expect has_same_air and world.puffs == opened.puffs and world.drift() == opened.drift()
  expect world.seconds == before.seconds and world.walker == before.walker
}

test "flipping through the scenes costs no snow and no forest" {
  var visit = Visit(none)
  visit.advance(10)
  before = copy visit.world.weather
  visit.obey_all(Scene.all.map(scene => Input.pick_scene(scene)) + [:pick_scene(:summit)])
  after = visit.world.weather
  expect before.sky.lying.sum() > 0 and after.sky.lying == before.sky.lying
  expect after.sky.fallen == before.sky.fallen and after.slopes == before.slopes
}

// No tool can draw these cliffs, but they're within the limits of what's read back.
test "a visit opens and goes on, over the harshest ranges that could have been kept" {
  set_time_limit(2m)
  width = each(1, 30, 72, 256)
  kept = Landscape {
    terrain: Terrain {
      heights: List.filled_by(256, x => if x / width % 2 == 0 { 4200 } else { 0 }),
    },
    layers: List.filled(80, 960),
    wind: each(50, 120),
    warmth: each(0, 18, 30),
  }

  var visit = Visit(kept)
  expect visit.world.weather.sky.ledger().cloud > 0 or width == 256
  for _ in 0..40 { visit.advance(0.1) }
  visit.obey_all([:pick_scene(:plain), :pick_my_range])
  expect visit.showing() == kept and visit.take_unsaved() is none
}
