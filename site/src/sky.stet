// All the air in the world, and the account of its water. Other modules choose how damp the wind is
// and how high it's lifted, but only `blow` moves water, so the rules here hold whatever they do.
import ./air { Water }
import ./column { Column, Heights, Humidities, layer_count }

pub const column_count = 256

pub fn nearest_column(x: F64) -> Int { x.round().to_int_clamped(0, column_count - 1) }

// The height of each layer at each place, from upwind to downwind.
pub type Streamlines = List<Heights> where it.size == column_count

// `fallen` is all the rain that has ever reached the ground at each place.
pub type Sky {
  pub readonly columns: List<Column>,
  pub readonly fallen: List<Water>,
  pub readonly blown_in: Int = 0,
  pub readonly blown_out: Int = 0,
} where columns.size == column_count and fallen.size == column_count
  // No water is ever made or lost.
  claim @columns.sum(column => column.water()) + @fallen.sum() == @blown_in - @blown_out

// A sky with no water in it at all, so that every drop has to blow in.
pub fn Sky.new() -> Sky {
  claim result.blown_in == 0 and result.blown_out == 0

  dry = Column(List.filled(layer_count, 0), List.filled(layer_count, 0))
  Sky { columns: List.filled(column_count, dry), fallen: List.filled(column_count, 0) }
}

// Moves all the air one place downwind, along the streamlines. `arriving` comes in at one edge, and
// the last column leaves by the other.
pub fn Sky.blow(edit self, take arriving: Column, streamlines: Streamlines) {
  claim @blown_in == old @blown_in + arriving.water()
  claim @blown_out == old @blown_out + old @columns[column_count - 1].water()
  claim has_moved(arriving, @columns[0], streamlines[0], @fallen[0] - old @fallen[0])
  claim every x in 1..column_count {
    has_moved((old @columns)[x - 1], @columns[x], streamlines[x], @fallen[x] - (old @fallen)[x])
  }

  @blown_out += @columns.remove(column_count - 1).count_water()
  @blown_in += arriving.count_water()
  @columns.insert(0, arriving)
  for x in 0..column_count { @fallen[x] += @columns[x].step(streamlines[x]) }
}

// Whether a column has moved to these heights, made cloud and rain just where it had to, let its
// rain fall, and kept all of its water but what it rained.
spec fn has_moved(before: Column, after: Column, heights: Heights, rained: Int) -> Bool {
  (every layer in 0..layer_count { after.cells[layer].height == heights[layer] })
    and column.clouds_lawfully(before, after)
    and column.sheds_lawfully(before, after)
    and column.rains_only_from_cloud(before, after, rained)
    and column.rain_has_fallen(before, after)
    and rained >= 0
    and after.water() + rained == before.water()
}

// Where the water is. `falling` is rain that hasn't landed yet.
pub data Ledger { vapor: Int, cloud: Int, falling: Int, fallen: Int, blown_in: Int, blown_out: Int }

// Counts the water afresh, cell by cell.
pub fn Sky.ledger(self) -> Ledger {
  claim result.vapor + result.cloud + result.falling + result.fallen
    == result.blown_in - result.blown_out
  claim result.vapor == @columns.sum(column => column.vapor())
  claim result.cloud == @columns.sum(column => column.cloud())
  claim result.falling == @columns.sum(column => column.rain())
  claim result.fallen == @fallen.sum()
  claim result.blown_in == @blown_in and result.blown_out == @blown_out

  var vapor = 0, cloud = 0, falling = 0
  for x, column in @columns {
    invariant vapor + cloud + falling == @columns[..x].sum(counted => counted.water())

    spec upwind = vapor + cloud + falling
    for layer, cell in column.cells {
      invariant vapor + cloud + falling
        == upwind + column.cells[..layer].sum(below => below.water())

      vapor += cell.vapor
      cloud += cell.cloud
      falling += cell.rain
    }
  }

  Ledger {
    vapor,
    cloud,
    falling,
    fallen: @fallen.sum(),
    blown_in: @blown_in,
    blown_out: @blown_out,
  }
}
