// All the air in the world, and the account of its water. Other modules choose how damp the wind is
// and how high it's lifted, but only this one moves water, so the rules here hold whatever they do.
import ./air { Water }
import ./column { Column, Heights, Humidities, layer_count }
import ./snow

pub const column_count = 256

pub fn nearest_column(x: F64) -> Int { x.round().to_int_clamped(0, column_count - 1) }

// The height of each layer at each place, from upwind to downwind.
pub type Streamlines = List<Heights> where it.size == column_count

// `fallen` is all the rain that each place has ever had, meltwater included. `lying` is the snow
// that's on it now.
pub type Sky {
  pub readonly columns: List<Column>,
  pub readonly fallen: List<Water>,
  pub readonly lying: List<Water>,
  pub readonly blown_in: Int = 0,
  pub readonly blown_out: Int = 0,
} where columns.size == column_count and fallen.size == column_count and lying.size == column_count
  // No water is ever made or lost.
  claim @columns.sum(column => column.water()) + @lying.sum() + @fallen.sum()
    == @blown_in - @blown_out

// A sky with no water in it at all, so that every drop has to blow in.
pub fn Sky.new() -> Sky {
  claim result.blown_in == 0 and result.blown_out == 0

  dry = Column(List.filled(layer_count, 0), List.filled(layer_count, 0), 0)
  Sky {
    columns: List.filled(column_count, dry),
    fallen: List.filled(column_count, 0),
    lying: List.filled(column_count, 0),
  }
}

// Moves all the air one place downwind, along the streamlines. `arriving` comes in at one edge, and
// the last column leaves by the other.
pub fn Sky.blow(edit self, take arriving: Column, streamlines: Streamlines) {
  claim has_blown(old self, self, arriving, streamlines)
  claim every x in 0..column_count { @columns[x] == (old self).next_at(x, arriving, streamlines) }

  @blown_out += @columns.remove(column_count - 1).count_water()
  @blown_in += arriving.count_water()
  @columns.insert(0, arriving)
  for x in 0..column_count {
    landed = @columns[x].step(streamlines[x])
    left = snow.after_step(@lying[x], landed, @columns[x].cells[0].temperature())
    @fallen[x] += @lying[x] + landed - left
    @lying[x] = left
  }
}

// All the air blows out at once, and another sky's blows in. Nothing on the ground changes.
pub fn Sky.replace_air(edit self, take other: Sky) {
  claim identical(@columns, other.columns) and has_swapped_air(old self, self)

  @blown_out += @columns.sum(column => column.count_water())
  @columns = take other.columns
  @blown_in += @columns.sum(column => column.count_water())
}

// Whether all the water of the old air is counted as blown out, and all that of the new air as
// blown in, while each place keeps the snow and the rain that it had.
pub spec fn has_swapped_air(before: Sky, after: Sky) -> Bool {
  after.blown_out == before.blown_out + before.columns.sum(column => column.water())
    and after.blown_in == before.blown_in + after.columns.sum(column => column.water())
    and identical(after.lying, before.lying)
    and identical(after.fallen, before.fallen)
}

// Whether every column has moved one place, and the water that crossed each edge has been counted.
pub spec fn has_blown(before: Sky, after: Sky, arriving: Column, streamlines: Streamlines) -> Bool {
  after.blown_in == before.blown_in + arriving.water()
    and after.blown_out == before.blown_out + before.columns[column_count - 1].water()
    and has_moved(arriving, after.columns[0], streamlines[0], landed_at(0, before, after))
    and every x in 1..column_count {
      has_moved(
        before.columns[x - 1],
        after.columns[x],
        streamlines[x],
        landed_at(x, before, after),
      )
    }
    and every x in 0..column_count { snows_lawfully(x, before, after) }
}

// What came down on a place, as rain or as snow. Melting only turns one into the other.
spec fn landed_at(x: Int, before: Sky, after: Sky) -> Int {
  after.fallen[x] + after.lying[x] - before.fallen[x] - before.lying[x]
}

// Whether a place kept the rule of snow. If its lowest air is freezing, all that landed is snow,
// and none melted. Otherwise it's all rain, and some of any snow that lay there melted.
spec fn snows_lawfully(x: Int, before: Sky, after: Sky) -> Bool {
  air = after.columns[x].cells[0].temperature()
  if air <= 0 {
    after.fallen[x] == before.fallen[x]
  } else {
    (after.lying[x] < before.lying[x] or after.lying[x] == before.lying[x] == 0)
      and after.lying[x] == snow.after_step(before.lying[x], 0, air)
  }
}

// Whether nothing has been struck from the account. Both skies add up, so all the water that was in
// the first is still in the air, has landed or has blown out.
pub spec fn keeps_account(before: Sky, after: Sky) -> Bool {
  after.blown_in >= before.blown_in
    and after.blown_out >= before.blown_out
    and every x in 0..column_count {
      after.fallen[x] >= before.fallen[x] and landed_at(x, before, after) >= 0
    }
}

// Whether a column has moved to these heights with the warmth that it had, made and shed cloud just
// where it had to, let what it shed fall, and kept all of its water but what landed.
spec fn has_moved(before: Column, after: Column, heights: Heights, landed: Int) -> Bool {
  (every layer in 0..layer_count { after.cells[layer].height == heights[layer] })
    and column.keeps_warmth(before, after)
    and column.clouds_lawfully(before, after)
    and column.sheds_lawfully(before, after)
    and column.lands_only_from_cloud(after, landed)
    and column.precipitation_has_fallen(before, after)
    and landed >= 0
    and after.water() + landed == before.water()
}

// The air that comes to a place next depends only on the air just upwind, and on how it's lifted.
spec fn Sky.next_at(self, x: Int, arriving: Column, streamlines: Streamlines) -> Column {
  (if x == 0 { arriving } else { @columns[x - 1] }).carried_to(streamlines[x])
}

// Why the cloud stays. Once an even wind has crossed any sky along fixed streamlines, another step
// moves all of the air, and yet leaves every place exactly as it was. This is proved, and never
// run.
pub fn an_even_wind_holds_clouds_still(
  take sky: Sky,
  arriving: Column,
  streamlines: Streamlines,
) -> Bool {
  claim result

  for crossed in 0..column_count {
    invariant every x in 0..crossed { sky.columns[x] == sky.next_at(x, arriving, streamlines) }

    sky.blow(arriving, streamlines)
  }

  settled = sky.columns
  sky.blow(arriving, streamlines)
  sky.columns == settled
}

// Where the water is. `lying` is the snow, and `fallen` is the rain that has landed or melted.
pub data Ledger { vapor: Int, cloud: Int, lying: Int, fallen: Int, blown_in: Int, blown_out: Int }

// Counts the water afresh, cell by cell.
pub fn Sky.ledger(self) -> Ledger {
  claim result.vapor + result.cloud + result.lying + result.fallen
    == result.blown_in - result.blown_out
  claim result.vapor == @columns.sum(column => column.vapor())
  claim result.cloud == @columns.sum(column => column.cloud())
  claim result.lying == @lying.sum() and result.fallen == @fallen.sum()
  claim result.blown_in == @blown_in and result.blown_out == @blown_out

  var vapor = 0, cloud = 0
  for x, column in @columns {
    invariant vapor + cloud == @columns[..x].sum(counted => counted.water())

    spec upwind = vapor + cloud
    for layer, cell in column.cells {
      invariant vapor + cloud == upwind + column.cells[..layer].sum(below => below.water())

      vapor += cell.vapor
      cloud += cell.cloud
    }
  }

  Ledger {
    vapor,
    cloud,
    lying: @lying.sum(),
    fallen: @fallen.sum(),
    blown_in: @blown_in,
    blown_out: @blown_out,
  }
}
