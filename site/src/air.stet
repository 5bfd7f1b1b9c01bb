// One cell of air, and the water in it. Everything here is a whole number, so nothing is lost to
// rounding.

pub const ceiling = 10_000
pub const warmest = 30

// A height above the plain.
pub type Meters = Int where 0 <= it <= ceiling

// Hundredths of a degree Celsius.
pub type Temperature = Int where -6500 <= it <= 3000

// The temperature that air would have on the plain, in whole degrees Celsius. It's what the
// Temperature slider sets.
pub type Warmth = Int where 0 <= it <= warmest

// How near air is to being saturated, in thousandths.
pub type Humidity = Int where 0 <= it <= 1000

// One unit of water gives a cell a milligram in each cubic meter.
pub type Water = Int where it >= 0

// Cloud has to be thicker than this before its droplets merge and fall.
pub const thick_cloud = 900

// Air cools by 6.5 degrees for each kilometer that it rises.
pub fn temperature_at(height: Meters, warmth: Warmth) -> Temperature {
  warmth * 100 - height * 65 / 100
}

pub fn is_freezing(temperature: Temperature) -> Bool { temperature <= 0 }

// The lowest height at which air of this warmth is freezing.
pub fn freezing_level(warmth: Warmth) -> Meters {
  claim every height: Meters { (temperature_at(height, warmth) <= 0) == (height >= result) }

  (warmth * 10_000).ceil_div(65)
}

// Air this cold holds only ten units, and colder air holds the same. The curve below would come to
// nothing at -60 °C, and then rise again.
const end_of_curve = -4700

// The most vapor that air can hold. This fourth power is close to the real curve, which gives
// 4.85 grams in a cubic meter at freezing, and about twice that at 10 °C.
pub fn capacity_at(temperature: Temperature) -> Water {
  claim result > 0

  base = max(temperature, end_of_curve) + 6000
  square = base * base / 10_000
  square * square / 2672
}

pub proof fn colder_air_never_holds_more(colder: Temperature, warmer: Temperature) {
  require colder <= warmer
  claim capacity_at(colder) <= capacity_at(warmer)
}

pub proof fn higher_air_is_colder_and_holds_less(low: Meters, high: Meters, warmth: Warmth) {
  require low <= high
  claim temperature_at(high, warmth) <= temperature_at(low, warmth)
  claim if high >= low + 2 { temperature_at(high, warmth) < temperature_at(low, warmth) }
  claim capacity_at(temperature_at(high, warmth)) <= capacity_at(temperature_at(low, warmth))

  colder_air_never_holds_more(temperature_at(high, warmth), temperature_at(low, warmth))
}

// `precipitation` is what fell through the cell's floor in its last step, and the cell doesn't hold
// that water. Whether it's rain or snow is only decided where it lands.
pub type Cell {
  pub readonly height: Meters,
  pub readonly warmth: Warmth,
  pub readonly vapor: Water,
  pub readonly cloud: Water = 0,
  pub readonly precipitation: Water = 0,
}
  // No cell keeps more vapor than its temperature allows, and cloud lasts only in saturated air.
  claim @vapor <= capacity_at(temperature_at(@height, @warmth))
  claim @cloud == 0 or @vapor == capacity_at(temperature_at(@height, @warmth))

// Clear air, as it is before it reaches the mountains.
pub fn Cell.new(height: Meters, humidity: Humidity, warmth: Warmth) -> Cell {
  claim result.height == height and result.warmth == warmth
  claim result.cloud == 0 and result.precipitation == 0

  // On any day it's as near to saturation as was asked, to within one unit.
  claim result.vapor * 1000 <= result.capacity() * humidity < (result.vapor + 1) * 1000

  Cell { height, warmth, vapor: capacity_at(temperature_at(height, warmth)) * humidity / 1000 }
}

pub fn Cell.temperature(self) -> Temperature { temperature_at(@height, @warmth) }

pub fn Cell.capacity(self) -> Water { capacity_at(@temperature()) }

pub spec fn Cell.water(self) -> Int { @vapor + @cloud }

// Whether a cell kept the rule of clouds as it changed: it gained cloud only if it had held more
// vapor than its new temperature allows, and it gained no more than that excess.
pub spec fn clouds_lawfully(before: Cell, after: Cell) -> Bool {
  after.cloud - before.cloud <= max(before.vapor - after.capacity(), 0)
}

// Whether a cell kept the rule of shedding as it changed. If its new height gave it thick cloud, it
// lost some of what made that thick, and no more. Otherwise it lost no vapor or cloud at all.
pub spec fn sheds_lawfully(before: Cell, after: Cell) -> Bool {
  excess = before.vapor + before.cloud - after.capacity() - thick_cloud
  shed = before.vapor + before.cloud - after.vapor - after.cloud
  if excess > 0 { 0 < shed <= excess } else { shed <= 0 }
}

// Carries the cell to a new height, while `from_above` falls into it. Returns what falls out of it.
pub fn Cell.step(edit self, height: Meters, from_above: Water) -> Water {
  claim @height == height and @warmth == old @warmth and @precipitation == result
  claim @water() + result == old @water() + from_above
  claim clouds_lawfully(old self, self)
  claim sheds_lawfully(old self, self)

  // Thick cloud always sheds, and thin cloud never does.
  claim if @cloud > thick_cloud { result > from_above }
  claim if @cloud < thick_cloud { result <= from_above }

  @move_to(height)
  drops = @shed()
  @precipitation = @let_through(from_above + drops)
  @precipitation
}

// Vapor that no longer fits condenses, and droplets evaporate if there's room for them again.
fn Cell.move_to(edit self, height: Meters) {
  claim @vapor + @cloud == old (@vapor + @cloud)

  held = @vapor + @cloud
  @height = height
  @vapor = min(held, capacity_at(temperature_at(height, @warmth)))
  @cloud = held - @vapor
}

fn Cell.shed(edit self) -> Water {
  if @cloud <= thick_cloud { return 0 }
  drops = (@cloud - thick_cloud).ceil_div(6)
  @cloud -= drops
  drops
}

// A little of what falls evaporates in dry air, so a light shower may never reach the ground.
fn Cell.let_through(edit self, falling: Water) -> Water {
  if falling == 0 { return 0 }
  evaporated = min(falling, (@capacity() - @vapor) / 400)
  @vapor += evaporated
  falling - evaporated
}
