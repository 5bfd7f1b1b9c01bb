// These watch every cell of the sky while all of its air is replaced, to see that the clouds stay.
import ./air { Warmth }
import ./column { layer_count }
import ./dampness { Dampness }
import ./hand { Hand, Spot }
import ./landscape { Landscape }
import ./scenes { Scene }
import ./sky { column_count }
import ./weather { Weather, WindSpeed }
import ./world { World }

// Below this layer the wind comes in patches, so the edges of its rain clouds are meant to wander.
const lowest_lens = 25

// A brushed layer takes this long to become fully damp, which tapers its first cloud.
const easing_steps = 40

// What one cell of the sky did. `thickest` is its most cloud, in hundredths of what its air holds.
data Sighting { x: Int, layer: Int, cloudy_steps: Int = 0, thickest: Int = 0 }

fn Sighting.has_stayed(self) -> Bool { @cloudy_steps == column_count }

fn Sighting.is_wisp(self) -> Bool {
  @thickest < (if @layer >= lowest_lens { 3 } else { 33 })
}

// Lets the last change blow through, and then watches.
fn watch(edit weather: Weather) -> List<Sighting> {
  for _ in 0..easing_steps + column_count { weather.step() }
  watch_from_now(edit weather)
}

// Watches the wind cross the sky once. Returns the cells that ever had cloud.
fn watch_from_now(edit weather: Weather) -> List<Sighting> {
  var cells = List.filled_by(column_count * layer_count, index => Sighting {
    x: index / layer_count,
    layer: index % layer_count,
  })

  for _ in 0..column_count {
    for edit seen in cells {
      cell = weather.sky.columns[seen.x].cells[seen.layer]
      if cell.cloud == 0 { continue }
      seen.cloudy_steps += 1
      seen.thickest = max(seen.thickest, cell.cloud * 100 / cell.capacity())
    }

    weather.step()
  }

  cells.filter(seen => seen.cloudy_steps > 0)
}

// A cell where more than a wisp of cloud came or went.
fn first_moved(clouds: [Sighting]) -> Sighting? {
  clouds.first_where(seen => not seen.has_stayed() and not seen.is_wisp())
}

// An empty sky holds still too, and so does an overcast one. So this also looks for a real lens.
fn expect_still_lens(clouds: [Sighting], summit: Int, layers_deep: Int = 5) {
  expect first_moved(clouds) == none

  lenses = clouds.filter(seen => seen.layer >= lowest_lens)
  expect lenses.count(seen => seen.x == summit and seen.has_stayed()) >= layers_deep
  expect lenses.all(seen => seen.x > 0)
  expect lenses.count(seen => seen.has_stayed()) > lenses.size * 4 / 5
}

fn Weather.highest_column(self) -> Int {
  heights = @terrain.heights
  heights.find_where(height => height == heights.max()) else panic("there's no ground")
}

fn draw(edit world: World, line: [Spot]) {
  var hand = Hand()
  for index, spot in line {
    hand.follow(if index == 0 { :press(spot) } else { :move(spot) }, edit world)
  }
}

test "the lenses hold still in every scene, in a light wind, a middling one and a gale" {
  set_time_limit(3m)
  var weather = Weather(each(Scene.all.filter(scene => scene != :plain)).landscape())
  weather.wind = each(50, 85, 120)
  expect_still_lens(watch(edit weather), weather.highest_column())
}

test "the lenses hold still in every scene, on the coldest day, a cool one and the warmest" {
  set_time_limit(3m)
  var weather = Weather(each(Scene.all.filter(scene => scene != :plain)).landscape())

  // Warm air has to rise further to be saturated, so its lenses are thinner.
  (warmth, layers_deep) = each((0, 5), (10, 5), (30, 2))
  weather.warmth = warmth
  expect_still_lens(watch(edit weather), weather.highest_column(), layers_deep: layers_deep)
}

test "a scene's lenses hold still from its first picture" {
  set_time_limit(3m)
  var weather = Weather(Scene.winter.landscape())
  weather.change_to(each(Scene.all.filter(scene => scene != :plain)).landscape())
  expect_still_lens(watch_from_now(edit weather), weather.highest_column())
}

test "no cloud flickers in the coldest air, which holds only a few units of water" {
  set_time_limit(3m)
  var weather = Weather(Landscape {
    ..Scene.cap.landscape(),
    layers: List.filled(layer_count, each(700, 900)),
    warmth: each(0, 3, 8),
  })

  clouds = watch(edit weather)
  expect first_moved(clouds) == none
  expect clouds.any(seen => seen.layer > 60 and seen.has_stayed())
}

const tapped_peak: List<Spot> = [Spot { x: 120, meters: 2500 }]
const mesa: List<Spot> = [Spot { x: 150, meters: 4200 }, Spot { x: 100, meters: 4200 }]

const saw: List<Spot> =
  List.filled_by(9, k => Spot { x: F64(75 + k * 15), meters: F64(k % 2 * 3000) })

test "a brushed layer's lens holds still over a drawn peak, mesa or saw" {
  set_time_limit(3m)
  var world = World(Scene.plain.landscape()), hand = Hand()
  world.weather.dampness = Dampness([])
  world.weather.wind = each(50, 120)
  draw(edit world, each(tapped_peak, mesa, saw))

  hand.choose_tool(:damp)
  hand.follow(:press(Spot { x: 0, meters: 4500 }), edit world)
  expect_still_lens(watch(edit world.weather), 120)
}

type Scribble = List<(u8, u8)> where 1 <= it.size <= 8

test "no cloud moves over any scribble, on any day" (
  scene: Scene,
  scribble: Scribble,
  wind: WindSpeed,
  warmth: Warmth,
) {
  set_time_limit(5m)
  var world = World(scene.landscape())
  (world.weather.wind, world.weather.warmth) = (wind, warmth)
  draw(edit world, scribble.map(((x, height)) => Spot { x: F64(x), meters: F64(height) * 18 }))
  expect first_moved(watch(edit world.weather)) == none
}

test "no cloud moves from the first picture of any scribble that's picked as My range" (
  scene: Scene,
  scribble: Scribble,
  wind: WindSpeed,
  warmth: Warmth,
) {
  set_time_limit(5m)
  var world = World(scene.landscape())
  draw(edit world, scribble.map(((x, height)) => Spot { x: F64(x), meters: F64(height) * 18 }))
  world.weather.change_to(Landscape { ..world.weather.landscape(), wind, warmth })
  expect first_moved(watch_from_now(edit world.weather)) == none
}
