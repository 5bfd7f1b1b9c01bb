// A stack of cells, from the ground to the top of the sky. The wind carries it along in one piece,
// so only precipitation passes from one of its cells to another.
import ./air { Cell, Humidity, Meters, Warmth, Water, thick_cloud }

pub const layer_count = 80

// These have a number for each layer, from the ground up.
pub type Heights = List<Meters> where it.size == layer_count
pub type Humidities = List<Humidity> where it.size == layer_count

pub type Column { pub readonly cells: List<Cell> } where cells.size == layer_count

pub fn Column.new(heights: Heights, humidities: Humidities, warmth: Warmth) -> Column {
  claim result.is_clear() and result.has_warmth(warmth)

  Column {
    cells: List.filled_by(layer_count, layer => Cell(heights[layer], humidities[layer], warmth)),
  }
}

pub spec fn Column.has_warmth(self, warmth: Warmth) -> Bool {
  every cell in @cells { cell.warmth == warmth }
}

pub spec fn Column.is_clear(self) -> Bool {
  every cell in @cells { cell.cloud == 0 and cell.precipitation == 0 }
}

pub spec fn Column.water(self) -> Int { @cells.sum(cell => cell.water()) }

// The water in this layer and all those above it.
pub spec fn Column.water_from(self, layer: Int) -> Int { @cells[layer..].sum(cell => cell.water()) }

pub spec fn Column.vapor(self) -> Int { @cells.sum(cell => cell.vapor) }

pub spec fn Column.cloud(self) -> Int { @cells.sum(cell => cell.cloud) }

pub fn Column.count_water(self) -> Int {
  claim result == @water()

  @cells.sum(cell => cell.vapor + cell.cloud)
}

pub spec fn keeps_warmth(before: Column, after: Column) -> Bool {
  every layer in 0..layer_count { after.cells[layer].warmth == before.cells[layer].warmth }
}

pub spec fn clouds_lawfully(before: Column, after: Column) -> Bool {
  every layer in 0..layer_count { air.clouds_lawfully(before.cells[layer], after.cells[layer]) }
}

pub spec fn sheds_lawfully(before: Column, after: Column) -> Bool {
  every layer in 0..layer_count { air.sheds_lawfully(before.cells[layer], after.cells[layer]) }
}

// Whether the ground stayed dry, if there's no thick cloud over it.
pub spec fn lands_only_from_cloud(after: Column, landed: Int) -> Bool {
  if every cell in after.cells { cell.cloud < thick_cloud } { landed == 0 }
}

// Whether what fell through each cell's floor is just what the cells above that floor have lost.
// That's never negative, so this also says that no water climbed.
pub spec fn precipitation_has_fallen(before: Column, after: Column) -> Bool {
  every layer in 0..layer_count {
    after.cells[layer].precipitation == before.water_from(layer) - after.water_from(layer)
  }
}

// Carries each cell to its new height, and returns what lands, as rain or as snow.
pub fn Column.step(edit self, heights: Heights) -> Water {
  claim @water() + result == old @water()
  claim every layer in 0..layer_count { @cells[layer].height == heights[layer] }
  claim keeps_warmth(old self, self)
  claim clouds_lawfully(old self, self)
  claim sheds_lawfully(old self, self)
  claim lands_only_from_cloud(self, result)
  claim precipitation_has_fallen(old self, self)

  var falling: Water = 0
  for layer in reverse 0..layer_count {
    invariant @cells.sum(cell => cell.water()) + falling == old @water()

    // What's falling is what the cells above have lost, since those below haven't been touched.
    invariant @cells[..layer] == (old @cells)[..layer]
    invariant falling == (old self).water_from(layer) - @water_from(layer)

    // Each of those above has let its precipitation fall.
    invariant every above in layer..layer_count {
      @cells[above].precipitation == (old self).water_from(above) - @water_from(above)
    }

    falling = @cells[layer].step(heights[layer], falling)
  }

  falling
}

// What a step makes of a column, for claims to name.
pub fn Column.carried_to(self, heights: Heights) -> Column {
  var carried = self
  _ = carried.step(heights)
  carried
}
