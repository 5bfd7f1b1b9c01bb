// Everything that changes as time passes. None of it is kept on the GPU, so it outlasts a lost one.
import ./landscape { Landscape }
import ./puffs { Puffs }
import ./sky { has_swapped_air, keeps_account }
import ./walker { Walker }
import ./weather { Weather }

// `part_step` is how far the wind has gone toward the weather's next step, from 0 to 1.
pub type World {
  pub weather: Weather,
  pub puffs: Puffs,
  pub readonly walker: Walker = Walker {},
  pub readonly seconds: F64 = 0.0,
  part_step: F64 = 0.0,
}

pub fn World.new(landscape: Landscape) -> World {
  World { weather: Weather(landscape), puffs: Puffs() }
}

// The puffs go with the air that they marked.
pub fn World.change_to(edit self, landscape: Landscape) {
  claim @weather.landscape() == landscape and has_new_air(old self, self, landscape)

  @weather.change_to(landscape)
  (@puffs, @part_step) = (Puffs(), 0.0)
}

// Whether the air and its puffs are those of a page that has just opened on this landscape, while
// the account carries on, and the ground, the time of day and the walker are as they were.
pub spec fn has_new_air(before: World, after: World, landscape: Landscape) -> Bool {
  identical(after.weather.sky.columns, Weather(landscape).sky.columns)
    and identical(after.puffs, Puffs())
    and has_swapped_air(before.weather.sky, after.weather.sky)
    and identical(after.weather.slopes, before.weather.slopes)
    and identical(after.seconds, before.seconds)
    and identical(after.walker, before.walker)
}

// How many columns the air has traveled.
pub fn World.drift(self) -> F64 { F64(@weather.steps) + @part_step }

pub fn World.advance(edit self, seconds: F64) {
  claim keeps_account(old @weather.sky, @weather.sky)
  claim @weather.landscape() == old @weather.landscape()

  @seconds += seconds
  @walker.walk(@weather.terrain, @seconds, seconds)
  columns = seconds * @weather.steps_per_second()
  @puffs.carry(columns)
  @part_step += columns
  while @part_step >= 1.0 {
    @weather.step()
    @part_step -= 1.0
  }
}
