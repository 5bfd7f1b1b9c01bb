// One cell of air, and the water in it. Everything here is a whole number, so nothing is lost to
// rounding.

pub const ceiling = 10_000

// A height above the plain.
pub type Meters = Int where 0 <= it <= ceiling

// Hundredths of a degree Celsius.
pub type Temperature = Int where -5000 <= it <= 2000

// How near air is to being saturated, in thousandths.
pub type Humidity = Int where 0 <= it <= 1000

// One unit of water gives a cell a milligram in each cubic meter.
pub type Water = Int where it >= 0

// Cloud has to be thicker than this before its droplets merge into rain.
pub const thick_cloud = 900

// Air is 18 °C on the plain, and cools by 6.5 degrees for each kilometer that it rises.
pub fn temperature_at(height: Meters) -> Temperature { 1800 - height * 65 / 100 }

// The most vapor that air can hold. This fourth power is close to the real curve, which gives
// 4.85 grams in a cubic meter at freezing, and about twice that at 10 °C.
pub fn capacity_at(temperature: Temperature) -> Water {
  claim result > 0

  warmth = temperature + 6000
  square = warmth * warmth / 10_000
  square * square / 2672
}

pub proof fn higher_air_is_colder_and_holds_less(low: Meters, high: Meters) {
  require low <= high
  claim temperature_at(high) <= temperature_at(low)
  claim if high >= low + 2 { temperature_at(high) < temperature_at(low) }
  claim capacity_at(temperature_at(high)) <= capacity_at(temperature_at(low))
}

// `rain` is what fell through the cell's floor in its last step. The cell doesn't hold that water.
pub type Cell {
  pub readonly height: Meters,
  pub readonly vapor: Water,
  pub readonly cloud: Water = 0,
  pub readonly rain: Water = 0,
}
  // No cell keeps more vapor than its temperature allows, and cloud lasts only in saturated air.
  claim @vapor <= capacity_at(temperature_at(@height))
  claim @cloud == 0 or @vapor == capacity_at(temperature_at(@height))

// Clear air, as it is before it reaches the mountains.
pub fn Cell.new(height: Meters, humidity: Humidity) -> Cell {
  claim result.height == height and result.cloud == 0 and result.rain == 0

  Cell { height, vapor: capacity_at(temperature_at(height)) * humidity / 1000 }
}

pub fn Cell.temperature(self) -> Temperature { temperature_at(@height) }

pub fn Cell.capacity(self) -> Water { capacity_at(@temperature()) }

pub spec fn Cell.water(self) -> Int { @vapor + @cloud }

// Whether a cell kept the rule of clouds as it changed: it gained cloud only if it had held more
// vapor than its new temperature allows, and it gained no more than that excess.
pub spec fn clouds_lawfully(before: Cell, after: Cell) -> Bool {
  after.cloud - before.cloud <= max(before.vapor - after.capacity(), 0)
}

// Whether a cell kept the rule of rain as it changed. If its new height gave it thick cloud, it
// lost some of what made that thick, and no more. Otherwise it lost no vapor or cloud at all.
pub spec fn sheds_lawfully(before: Cell, after: Cell) -> Bool {
  excess = before.vapor + before.cloud - after.capacity() - thick_cloud
  shed = before.vapor + before.cloud - after.vapor - after.cloud
  if excess > 0 { 0 < shed <= excess } else { shed <= 0 }
}

// Carries the cell to a new height, while `from_above` rains into it. Returns the rain that falls
// out of it.
pub fn Cell.step(edit self, height: Meters, from_above: Water) -> Water {
  claim @height == height and @rain == result
  claim @water() + result == old @water() + from_above
  claim clouds_lawfully(old self, self)
  claim sheds_lawfully(old self, self)

  // Thick cloud always rains, and thin cloud never does.
  claim if @cloud > thick_cloud { result > from_above }
  claim if @cloud < thick_cloud { result <= from_above }

  @move_to(height)
  drops = @shed_rain()
  @rain = @let_rain_through(from_above + drops)
  @rain
}

// Vapor that no longer fits condenses, and droplets evaporate if there's room for them again.
fn Cell.move_to(edit self, height: Meters) {
  claim @vapor + @cloud == old (@vapor + @cloud)

  held = @vapor + @cloud
  @height = height
  @vapor = min(held, capacity_at(temperature_at(height)))
  @cloud = held - @vapor
}

fn Cell.shed_rain(edit self) -> Water {
  if @cloud <= thick_cloud { return 0 }
  drops = (@cloud - thick_cloud).ceil_div(6)
  @cloud -= drops
  drops
}

// A little of the rain evaporates in dry air, so a light shower may never reach the ground.
fn Cell.let_rain_through(edit self, falling: Water) -> Water {
  if falling == 0 { return 0 }
  evaporated = min(falling, (@capacity() - @vapor) / 400)
  @vapor += evaporated
  falling - evaporated
}
