// Everything that changes as time passes. None of it is kept on the GPU, so it outlasts a lost one.
import ./landscape { Landscape }
import ./puffs { Puffs }
import ./sky { keeps_account }
import ./walker { Walker }
import ./weather { Weather }

// `part_step` is how far the wind has gone toward the weather's next step, from 0 to 1.
pub type World {
  pub weather: Weather,
  pub puffs: Puffs,
  pub readonly walker: Walker = Walker {},
  pub readonly seconds: F64 = 0.0,
  part_step: F64 = 0.0,
}

pub fn World.new(landscape: Landscape) -> World {
  World { weather: Weather(landscape), puffs: Puffs() }
}

// How many columns the air has traveled.
pub fn World.drift(self) -> F64 { F64(@weather.steps) + @part_step }

pub fn World.advance(edit self, seconds: F64) {
  claim keeps_account(old @weather.sky, @weather.sky)
  claim @weather.landscape() == old @weather.landscape()

  @seconds += seconds
  @walker.walk(@weather.terrain, @seconds, seconds)
  columns = seconds * @weather.steps_per_second()
  @puffs.carry(columns)
  @part_step += columns
  while @part_step >= 1.0 {
    @weather.step()
    @part_step -= 1.0
  }
}
