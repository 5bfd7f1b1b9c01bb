import ./scenes { Scene }

// Where the first cloud in a layer begins and ends.
fn Weather.first_cloud(self, layer: Int) -> (Int, Int) {
  is_cloudy = @sky.columns.map(column => column.cells[layer].cloud > 0)
  start = is_cloudy.find(true) else panic("the layer has no cloud")
  (start, start + (is_cloudy[start..].find(false) else panic("the cloud has no end")))
}

test "the lens holds still over the summit while all the air in the sky is replaced" {
  var weather = Weather(Scene.summit.landscape())
  (start, end) = weather.first_cloud(42)
  expect 80 < start < 110 and 134 < end < 160
  for _ in 0..column_count {
    weather.step()
    (start_now, end_now) = weather.first_cloud(42)
    expect (start_now - start).abs() <= 2 and (end_now - end).abs() <= 2
  }
}

test "the windward side gets most of the rain, and the rest blows just over the crest" {
  fallen = Weather(Scene.summit.landscape()).sky.fallen
  expect fallen[..124].sum() > 3 * fallen[124..].sum()
  expect fallen[140..].sum() == 0
}

test "over a plain, even the dampest wind makes no cloud" {
  var weather = Weather(Scene.summit.landscape())
  weather.terrain = Terrain([])
  weather.dampness = Dampness([dampness.Band { layer: 40.0, reach: 900.0, humidity: 1000.0 }])
  for _ in 0..column_count { weather.step() }
  expect weather.sky.ledger().cloud == 0
}

test "the windward slope slowly turns green, and the lee brown" {
  var weather = Weather(Scene.summit.landscape())
  expect weather.slopes.greenness.all(green => slopes.lush / 3 < green < slopes.lush * 2 / 3)
  for _ in 0..1600 { weather.step() }
  expect weather.slopes.greenness[100] > slopes.lush * 9 / 10
  expect weather.slopes.greenness[150] < slopes.lush / 10
}

fn Weather.cloud_count(self, layer: Int) -> Int {
  var count = 0, was_cloudy = false
  for column in @sky.columns {
    is_cloudy = column.cells[layer].cloud > 0
    if is_cloudy and not was_cloudy { count += 1 }
    was_cloudy = is_cloudy
  }

  count
}

test "a stronger wind draws a train of lenses apart" {
  var weather = Weather(Scene.waves.landscape())
  expect weather.cloud_count(35) == 4
  weather.wind = 120
  for _ in 0..column_count { weather.step() }
  expect weather.cloud_count(35) == 2
}

test "a new scene brings its own range, wind and air to the snow and the slopes that were there" {
  var weather = Weather(Scene.shadow.landscape())
  (scene, before) = (each(Scene.all), copy weather)
  weather.change_to(scene.landscape())
  expect weather.terrain == Terrain(scene.peaks()) and weather.wind == scene.wind
  expect weather.warmth == scene.warmth
  expect weather.dampness.layers == Dampness(scene.bands()).layers

  (was, now) = (before.sky.ledger(), weather.sky.ledger())
  expect now.blown_in == was.blown_in + now.vapor + now.cloud
  expect now.blown_out == was.blown_out + was.vapor + was.cloud
  expect was.lying > 0 and weather.sky.lying == before.sky.lying
  expect was.fallen > 0 and weather.sky.fallen == before.sky.fallen
  expect weather.slopes == before.slopes
}

test "a new scene's air is that of a page that opened on it, and goes on in the same way" {
  var weather = Weather(Scene.winter.landscape())
  (weather.wind, weather.warmth) = (120, 30)
  weather.dampness.moisten(dampness.Band { layer: 60, reach: 20, humidity: 1000 })
  for _ in 0..100 { weather.step() }

  landscape = each(Scene.all).landscape()
  weather.change_to(landscape)
  var opened = Weather(landscape)
  for _ in 0..50 {
    is_same = weather.sky.columns == opened.sky.columns and weather.airflow == opened.airflow
    expect is_same
    weather.step()
    opened.step()
  }
}

test "the cap cloud stays on its summit, and off the mountain's feet" {
  var weather = Weather(Scene.cap.landscape())
  for _ in 0..column_count {
    weather.step()
    base = weather.sky.columns[128].cells.first_where(cell => cell.cloud > 0) else panic("no cap")
    expect 0 < base.height - weather.terrain.heights[128] < 400
    for x, column in weather.sky.columns {
      is_capped = column.cells[..30].any(cell => cell.cloud > 0)
      if 100 <= x <= 140 { expect is_capped }
      if x < 85 or x > 150 { expect not is_capped }
    }
  }
}

test "the last hill of the rain shadow is dry and browns, though by itself it would be rained on" {
  var shadowed = Weather(Scene.shadow.landscape())
  for _ in 0..1600 { shadowed.step() }
  expect shadowed.sky.fallen[160..].sum() == 0
  expect shadowed.slopes.greenness[160..].all(green => green < slopes.lush / 10)
  expect [45, 90, 130].all(x => shadowed.slopes.greenness[x] > slopes.lush * 9 / 10)
  expect shadowed.sky.lying[135] > 0

  var alone = shadowed
  alone.terrain = Terrain(Scene.shadow.peaks()[3..])
  for _ in 0..1600 { alone.step() }
  expect alone.slopes.greenness[190..200].all(green => green > slopes.lush * 3 / 4)
}

test "vapor, cloud, snow and rain are all of the water, even while it's raining" {
  ledger = Weather(Scene.summit.landscape()).sky.ledger()
  expect ledger.fallen > 0 and ledger.lying > 0
  expect ledger.vapor + ledger.cloud + ledger.lying + ledger.fallen
    == ledger.blown_in - ledger.blown_out
}

// These figures are from before the temperature could be chosen.
test "at a steady 18 °C, the water is what it always was" {
  ledger = Weather(Scene.summit.landscape()).sky.ledger()
  expect (ledger.vapor, ledger.cloud, ledger.lying + ledger.fallen)
    == (40_768_027, 1_468_777, 8_700_770)
}

test "a new temperature blows in from the left, and air keeps the warmth that it came with" {
  var weather = Weather(Scene.summit.landscape())
  weather.warmth = each(0, 8, 30)
  for _ in 0..100 { weather.step() }
  for x, column in weather.sky.columns {
    on_plain = if x < 100 { F64(weather.warmth) } else { 18.0 }
    for cell in column.cells {
      expect (F64(cell.temperature()) / 100 - (on_plain - F64(cell.height) * 0.0065)).abs() < 0.01
    }
  }
}

test "on any day, each layer arrives clear, and as near to saturation as it was brushed" {
  var weather = Weather(Scene.plain.landscape())
  for warmth in 0..=30 {
    weather.warmth = warmth
    weather.step()

    // The wind's sheets are within 4% of what was brushed, and only the low layers have patches.
    for layer in 25..layer_count {
      cell = weather.sky.columns[0].cells[layer]
      brushed = cell.capacity() * weather.dampness.layers[layer] / 1000
      expect (cell.vapor - brushed).abs() <= brushed / 20 + 1
    }

    expect weather.sky.ledger().cloud == 0
  }
}

fn Weather.snowy_columns(self) -> List<Int> {
  List.filled_by(column_count, x => x).filter(x => @sky.lying[x] > 0)
}

expect Weather(Scene.summit.landscape()).snowy_columns() == [122, 123, 124, 125]

test "ten seconds after 8 °C is set, snow lies high on the windward side, and not low or in the lee" {
  var weather = Weather(Scene.summit.landscape())
  weather.warmth = 8
  for _ in 0..400 { weather.step() }
  expect weather.sky.lying[110] > 0 and weather.sky.lying[60] == 0 and weather.sky.lying[160] == 0
}

test "only snow lands on Cap cloud's summit, and only rain below the freezing level" {
  sky = Weather(Scene.cap.landscape()).sky
  expect sky.lying[128] > 0 and sky.fallen[128] == 0
  for x, column in sky.columns {
    if column.cells[0].height < 2770 { expect sky.lying[x] == 0 }
  }
}

fn snowed_under() -> Weather { Weather(Landscape { ..Scene.summit.landscape(), warmth: 0 }) }

test "ground that's under snow neither greens nor browns, but bare frozen ground browns" {
  var weather = snowed_under()
  before = copy weather
  for _ in 0..100 { weather.step() }
  expect weather.sky.lying[110] > before.sky.lying[110] and weather.sky.fallen.sum() == 0
  expect weather.slopes.greenness[110] == before.slopes.greenness[110]
  expect weather.sky.lying[160] == 0
  expect weather.slopes.greenness[160] < before.slopes.greenness[160]
}

test "snow stays in its column as the ground goes, and then melts there and waters it" {
  var weather = snowed_under()
  before = copy weather
  weather.change_to(Scene.plain.landscape())
  expect weather.sky.lying == before.sky.lying

  for _ in 0..40 { weather.step() }
  expect 0 < weather.sky.lying[110] < before.sky.lying[110]
  expect weather.slopes.greenness[110] > before.slopes.greenness[110]

  for _ in 0..column_count { weather.step() }
  expect weather.snowy_columns().is_empty() and weather.sky.fallen == before.sky.lying
}

test "Winter hill has snow falling on its top, and a lens above with clear air between" {
  weather = Weather(Scene.winter.landscape())
  expect ((weather.terrain.heights.max() else 0) - 1350).abs() < 50
  snowy = weather.snowy_columns()
  expect [115, 120, 125].all(
    x => snowy.has(x) and weather.sky.columns[x].cells[0].precipitation > 0
  )
  expect snowy.all(x => 100 < x < 140)

  over_summit = weather.sky.columns[128].cells
  expect over_summit[20].cloud == 0 and over_summit[33].cloud > 0
  (start, end) = weather.first_cloud(33)
  expect 80 < start < 120 and 136 < end < 176
}
