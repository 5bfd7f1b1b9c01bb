import ./hand { Spot }

fn tap(x: F64, meters: F64) -> List<Input> { [:touch(:press(Spot { x, meters })), :touch(:lift)] }

test "a tap with Damp dampens a layer, however soon Mountain is picked" {
  var visit = Visit()
  visit.obey_all([:pick(:damp)])
  before = copy visit.world.weather

  visit.obey_all(tap(20, 7000) + [:pick(:mountain)])
  expect visit.world.weather.terrain.heights[20] == before.terrain.heights[20]
  expect visit.world.weather.dampness.layers[69] > before.dampness.layers[69] + 500
}
