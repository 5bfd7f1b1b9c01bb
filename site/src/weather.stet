// The mountains, the wind and the water, which move on together in steps. In each step, the air
// travels one column.
import ./air { Warmth }
import ./airflow { Airflow, resting_height }
import ./column { Column, layer_count }
import ./dampness { Dampness }
import ./landscape { Landscape }
import ./sky { Sky, column_count, has_blown, has_swapped_air }
import ./slopes { Slopes, has_grown }
import ./terrain { Terrain }

// In kilometers an hour.
pub type WindSpeed = Int where 50 <= it <= 120

// Lifted air bobs at the same pace in any wind, so a stronger one draws the waves out.
const bob_seconds = 2.4

// `warmth` is that of the wind to come. The air that's already here has its own.
pub type Weather {
  pub terrain: Terrain,
  pub dampness: Dampness,
  pub wind: WindSpeed,
  pub warmth: Warmth,
  pub readonly airflow: Airflow,
  pub readonly sky: Sky,
  pub readonly slopes: Slopes,
  pub readonly steps: Int = 0,
}
  // The ground has had the good of all the rain so far, so a step waters it with only its own.
  claim @slopes.soaked_up == @sky.fallen
  // Apart from a new scene, whatever changes the weather goes on from the same air and ground.
  // Clear air blows in, the sky moves one place, and the ground grows by the rain that this brings.
  claim every method except [change_to] {
    any arriving: Column {
      arriving.is_clear() and has_blown(old @sky, @sky, arriving, @airflow.streamlines)
    }
  }
  claim every method except [change_to] { has_grown(old @slopes, @slopes, old @sky.fallen, @sky) }

// The wind has already crossed the sky once, so the clouds are there from the first picture.
pub fn Weather.new(landscape: Landscape) -> Weather {
  claim result.landscape() == landscape
  claim result.airflow.clears(result.terrain)
  claim every column in result.sky.columns { column.has_warmth(landscape.warmth) }

  var weather = Weather {
    terrain: landscape.terrain,
    dampness: Dampness.settled(landscape.layers),
    wind: landscape.wind,
    warmth: landscape.warmth,
    airflow: Airflow(landscape.terrain),
    sky: Sky(),
    slopes: Slopes(),
  }

  for _ in 0..column_count { weather.step() }
  weather
}

pub fn Weather.landscape(self) -> Landscape {
  Landscape { terrain: @terrain, layers: @dampness.layers, wind: @wind, warmth: @warmth }
}

// The sky becomes the one that a page would open on. The snow, the slopes and the account stay, so
// that sky is made apart from them, and nothing that it shed on the way lands here.
pub fn Weather.change_to(edit self, landscape: Landscape) {
  claim @airflow.clears(@terrain)
  claim @landscape() == landscape
  claim identical(@sky.columns, Weather(landscape).sky.columns)
  claim has_swapped_air(old @sky, @sky) and identical(@slopes, old @slopes)

  // The freezing line is level from edge to edge.
  claim every column in @sky.columns { column.has_warmth(landscape.warmth) }

  opened = Weather(landscape)
  @sky.replace_air(opened.sky)
  self = Weather { ..opened, sky: @sky, slopes: @slopes }
}

pub fn Weather.steps_per_second(self) -> F64 { F64(@wind) / 2.0 }

pub fn Weather.step(edit self) {
  claim @airflow.clears(@terrain)
  claim @landscape() == old @landscape()
  claim @sky.columns[0].has_warmth(@warmth)

  // However much rain a place once had, it browns as soon as that stops, unless it's under snow.
  claim every x in 0..column_count {
    if @sky.fallen[x] == (old @sky).fallen[x] and @sky.lying[x] == 0 {
      @slopes.greenness[x] < (old @slopes).greenness[x] or @slopes.greenness[x] == 0
    }
  }

  // While snow lies on a place and none melts, it neither greens nor browns.
  claim every x in 0..column_count {
    if @sky.lying[x] > 0 and @sky.lying[x] >= (old @sky).lying[x] {
      @slopes.greenness[x] == (old @slopes).greenness[x]
    }
  }

  @airflow.step(@terrain, @steps_per_second() * bob_seconds)
  @dampness.step()
  arriving = Column(
    List.filled_by(layer_count, resting_height),
    @dampness.arriving(@steps, @warmth),
    @warmth,
  )
  @sky.blow(arriving, @airflow.streamlines)
  @slopes.step(@sky)
  @steps += 1
}
