import random
import ./dampness { Dampness, driest }
import ./scenes { Scene }
import ./slopes { lush }

fn tap(edit world: World, tool: Tool, spot: Spot) {
  var hand = Hand { tool }
  hand.follow(:press(spot), edit world)
  hand.follow(:lift, edit world)
}

// The browser reports a quick stroke as a single move.
fn flick(edit world: World, tool: Tool, from: Spot, to: Spot) {
  var hand = Hand { tool }
  hand.follow(:press(from), edit world)
  hand.follow(:move(to), edit world)
}

fn is_cloudy(world: World, spot: Spot) -> Bool {
  column = world.weather.sky.columns[spot.x.to_int_clamped()]
  column.cells[layer_under(spot, world).round().to_int_clamped()].cloud > 0
}

test "a tap on the lake leaves the summit standing" {
  var world = World(Scene.summit.landscape())
  summit = world.weather.terrain.heights[124]
  tap(edit world, :mountain, Spot { x: 124, meters: -1500 })
  expect world.weather.terrain.heights[124] == summit
}

test "a brushed layer makes no cloud until its water has blown in" {
  var world = World(Scene.summit.landscape())
  spot = Spot { x: 120, meters: 7100 }
  tap(edit world, :damp, spot)
  world.advance(2.9)
  expect not is_cloudy(world, spot)
  world.advance(1)
  expect is_cloudy(world, spot)
}

test "drying a layer clears its lens, and leaves the one above" {
  var world = World(Scene.summit.landscape())
  (lens, above) = (Spot { x: 120, meters: 4900 }, Spot { x: 120, meters: 6150 })
  expect is_cloudy(world, lens)
  tap(edit world, :dry, lens)
  world.advance(3.5)
  expect not is_cloudy(world, lens) and is_cloudy(world, above)
}

test "a quick stroke down the sky dries the lenses on its way" {
  var world = World(Scene.summit.landscape())
  flick(edit world, :dry, Spot { x: 120, meters: 7000 }, Spot { x: 120, meters: 3500 })
  world.advance(3.5)
  expect not is_cloudy(world, Spot { x: 120, meters: 4900 })
}

// How green each place in Lone summit's forest is. Snow lies on the four that are left out.
fn forest(world: World) -> List<Int> {
  world.weather.slopes.greenness[77..122] + world.weather.slopes.greenness[126..127]
}

test "a high ridge upwind takes the forest's rain, and the forest slowly browns" {
  set_time_limit(2m)
  var world = World(Scene.summit.landscape())
  world.advance(40)
  summit = copy world.weather.slopes.greenness[122..126]
  expect forest(world).all(green => green > lush * 9 / 10)
  expect world.weather.slopes.greenness[7..22].all(green => green < lush / 10)

  tap(edit world, :mountain, Spot { x: 45, meters: 3500 })
  world.advance(5)
  expect forest(world).all(green => green > lush * 7 / 10)

  rain_on_forest = world.weather.sky.fallen[77..127].sum()
  world.advance(55)
  expect world.weather.sky.fallen[77..127].sum() == rain_on_forest
  expect forest(world).all(green => green < lush / 10)
  expect world.weather.slopes.greenness[7..22].all(green => green > lush * 9 / 10)
  expect world.weather.slopes.greenness[122..126] == summit
}

test "a puff starts where it's let go, and more follow while the hand is held" {
  var world = World(Scene.summit.landscape()), hand = Hand { tool: :puffs }
  before = world.puffs.aloft.size
  hand.follow(:press(Spot { x: 110, meters: 4000 }), edit world)
  puff = world.puffs.aloft[before]
  expect puff.x == 110 and (world.weather.airflow.height_at(puff.x, puff.layer) - 4000).abs() < 1

  for _ in 0..60 { hand.hold(1.0 / 60.0, edit world) }
  hand.follow(:lift, edit world)
  hand.hold(1, edit world)
  expect world.puffs.aloft.size == before + 8
}

test "a stroke goes on only as long as the tool that began it is in hand" {
  (first, next) = (each(Tool.all), each(Tool.all))
  var world = World(Scene.summit.landscape()), hand = Hand { tool: first }
  hand.follow(:press(Spot { x: 30, meters: 1000 }), edit world)
  before = copy world

  hand.choose_tool(next)
  end = Spot { x: 200, meters: 7000 }
  hand.follow(:move(end), edit world)
  hand.hold(1, edit world)
  expect (world == before) == (next != first or next == :look)
  expect hand.pin == (if next == first and next == :look { end } else { none })
}

test "Look watches the pointer until there's a pin, and then the pin until another tool is chosen" {
  var world = World(Scene.summit.landscape()), hand = Hand { tool: :look }
  (lens, lee) = (Spot { x: 100, meters: 4650 }, Spot { x: 210, meters: 4000 })
  hand.follow(:move(lens), edit world)
  expect hand.pin is none and hand.watched() == lens

  hand.follow(:press(lee), edit world)
  hand.follow(:move(Spot { x: 300, meters: 3000 }), edit world)
  expect hand.watched() == Spot { x: 255, meters: 3000 }
  hand.follow(:move(lee), edit world)
  hand.follow(each(Touch.lift, Touch.leave), edit world)
  hand.follow(:move(lens), edit world)
  hand.hold(1, edit world)
  hand.choose_tool(:look)
  expect hand.watched() == lee

  hand.choose_tool(:puffs)
  hand.choose_tool(:look)
  expect hand.watched() == lens
}

// Some of these are outside the window, where a drag can go.
fn any_spot(edit rng: random.Rng) -> Spot {
  Spot { x: rng.float() * 400 - 70, meters: rng.float() * 14_000 - 3000 }
}

test "a brush reaches all the air along any stroke, and none that's far above or below it" {
  set_time_limit(2m)
  var world = World(each(Scene.all).landscape()), rng = random.new(2)
  tool = each(Tool.damp, Tool.dry)
  before =
    Dampness(if tool == :damp { [] } else { [Band { layer: 40, reach: 900, humidity: 900 }] })
  for _ in 0..100 {
    world.weather.dampness = before
    (from, to) = (any_spot(edit rng), any_spot(edit rng))
    flick(edit world, tool, from, to)

    crossed = List.filled_by(101, percent => {
      x = from.x + (to.x - from.x) * F64(percent) / 100
      meters = from.meters + (to.meters - from.meters) * F64(percent) / 100
      layer_under(Spot { x, meters }, world).round().to_int_clamped()
    })

    for layer, humidity in world.weather.dampness.layers {
      if crossed.has(layer) {
        expect if tool == :damp { humidity >= 850 } else { humidity == driest }
      }

      if crossed.all(other => (other - layer).abs() > 14) {
        expect humidity == before.layers[layer]
      }
    }
  }
}

test "the water adds up through a long session of scribbling" {
  set_time_limit(2m)
  var world = World(Scene.summit.landscape()), rng = random.new(1)
  for _ in 0..150 {
    var hand = Hand { tool: Tool.all[rng.below(Tool.all.size)] }
    hand.follow(:press(any_spot(edit rng)), edit world)
    hand.follow(:move(any_spot(edit rng)), edit world)
    hand.hold(rng.float() * 3, edit world)
    world.weather.wind = 50 + rng.below(71)
    world.weather.warmth = rng.below(31)
    world.advance(0.3)

    ledger = world.weather.sky.ledger()
    expect ledger.vapor + ledger.cloud + ledger.lying + ledger.fallen
      == ledger.blown_in - ledger.blown_out
  }
}
