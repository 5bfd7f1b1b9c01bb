import ./scenes { Scene }
import ./sketch { Sketch }
import ./terrain { Terrain }

fn story_at(weather: Weather, x: F64, meters: F64) -> Text? {
  reading_at(Spot { x, meters }, weather).map(reading => Text(reading.story()))
}

test "the probe tells the story of the lens from one side to the other" {
  weather = Weather(Scene.summit.landscape())
  expect story_at(weather, 78, 4400) == story_of(:rising, :clear)
  expect story_at(weather, 100, 4650) == story_of(:rising, :cloudy)
  expect story_at(weather, 134, 4700) == story_of(:sinking, :cloudy)
  expect story_at(weather, 150, 4400) == story_of(:sinking, :clear)
  expect story_at(weather, 110, 2400) == story_of(:rising, :raining)
  expect story_at(weather, 118, 2900) == "The cloud here is thick enough to snow."
  expect story_at(weather, 124, 1000) is none
}

test "the probe reads no air where there's none: above the sky, or where ground was just dug out" {
  var weather = Weather(Scene.summit.landscape())
  weather.terrain = Terrain([])
  expect story_at(weather, 120, 300) == none
  expect story_at(weather, 20, 10_500) == none
}

test "there's a reading all the way from the ground to the top of the sky, over the roughest range" {
  var weather = Weather(Scene.plain.landscape()), saw = Sketch(0, 0)
  tooth = each(1, 15, 30, 72)
  for k in 1..=column_count / tooth { saw.draw_to(F64(k * tooth), F64(k % 2 * 4200)) }
  (weather.terrain, weather.wind) = (saw.drawn_on(Terrain([]), :drag), each(50, 120))
  for _ in 0..column_count { weather.step() }

  for x, ground in weather.terrain.heights {
    for meters in ground..7800 by 20 {
      expect reading_at(Spot { x: F64(x), meters: F64(meters) }, weather) is not none
    }
  }
}
