// The mountains, the wind and the water, which move on together in steps. In each step, the air
// travels one column.
import ./air { Warmth }
import ./airflow { Airflow, resting_height }
import ./column { Column, layer_count }
import ./dampness { Dampness }
import ./landscape { Landscape }
import ./sky { Sky, column_count, has_blown }
import ./slopes { Slopes, has_grown }
import ./terrain { Terrain }

// In kilometers an hour.
pub type WindSpeed = Int where 50 <= it <= 120

// Lifted air bobs at the same pace in any wind, so a stronger one draws the waves out.
const bob_seconds = 2.4

// `temperature` is that of the wind to come. The air that's already here has its own.
pub type Weather {
  pub terrain: Terrain,
  pub dampness: Dampness,
  pub wind: WindSpeed,
  pub temperature: Warmth,
  pub readonly airflow: Airflow,
  pub readonly sky: Sky,
  pub readonly slopes: Slopes,
  pub readonly steps: Int = 0,
}
  // The ground has had the good of all the rain so far, so a step waters it with only its own.
  claim @slopes.soaked_up == @sky.fallen
  // Whatever changes the weather, such as a new scene, goes on from the same air and ground. Clear
  // air blows in, the sky moves one place, and the ground grows by the rain that this brings.
  claim every method {
    any arriving: Column {
      arriving.is_clear() and has_blown(old @sky, @sky, arriving, @airflow.streamlines)
    }
  }
  claim every method { has_grown(old @slopes, @slopes, old @sky.fallen, @sky) }

// The wind has already crossed the sky once, so the clouds are there from the first picture.
pub fn Weather.new(landscape: Landscape) -> Weather {
  claim result.landscape() == landscape

  var weather = Weather {
    terrain: landscape.terrain,
    dampness: Dampness.settled(landscape.layers),
    wind: landscape.wind,
    temperature: landscape.temperature,
    airflow: Airflow(landscape.terrain),
    sky: Sky(),
    slopes: Slopes(),
  }

  for _ in 0..column_count { weather.step() }
  weather
}

pub fn Weather.landscape(self) -> Landscape {
  Landscape { terrain: @terrain, layers: @dampness.layers, wind: @wind, temperature: @temperature }
}

// The air that's already here stays, and so does the account of its water.
pub fn Weather.change_to(edit self, landscape: Landscape) {
  claim @airflow.clears(@terrain)
  claim @landscape() == landscape
  claim @sky.columns[0].has_warmth(landscape.temperature)

  (@terrain, @wind, @temperature) = (landscape.terrain, landscape.wind, landscape.temperature)
  @dampness = Dampness.settled(landscape.layers)
  @airflow = Airflow(@terrain)
  @step()
}

pub fn Weather.steps_per_second(self) -> F64 { F64(@wind) / 2.0 }

pub fn Weather.step(edit self) {
  claim @airflow.clears(@terrain)
  claim @landscape() == old @landscape()
  claim @sky.columns[0].has_warmth(@temperature)

  // However much rain a place once had, it browns as soon as that stops, unless it's under snow.
  claim every x in 0..column_count {
    if @sky.fallen[x] == (old @sky).fallen[x] and @sky.lying[x] == 0 {
      @slopes.greenness[x] < (old @slopes).greenness[x] or @slopes.greenness[x] == 0
    }
  }

  // While snow lies on a place and none melts, it neither greens nor browns.
  claim every x in 0..column_count {
    if @sky.lying[x] > 0 and @sky.lying[x] >= (old @sky).lying[x] {
      @slopes.greenness[x] == (old @slopes).greenness[x]
    }
  }

  @airflow.step(@terrain, @steps_per_second() * bob_seconds)
  @dampness.step()
  arriving = Column(
    List.filled_by(layer_count, resting_height),
    @dampness.arriving(@steps, @temperature),
    @temperature,
  )
  @sky.blow(arriving, @airflow.streamlines)
  @slopes.step(@sky)
  @steps += 1
}
