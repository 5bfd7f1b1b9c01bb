// Puffs of colored smoke, which mark the air so that it can be seen to move. Each stays in its
// layer and keeps pace with the wind.
import ./sky { column_count }

pub type Dye = coral | teal | amber | rose | violet

// `x` is in columns. `start` is the x at which the puff was let go, where its trail has to end.
pub data Puff { x: F64, start: F64, layer: F64, dye: Dye }

// In columns.
pub const trail_length = 20.0

// The wind brings a puff of its own each time that it has gone this far.
const spacing = 23.0

// They take turns in these layers, most of which pass through the first scene's lenses.
const lanes: [F64; _] = [45, 36, 55, 12, 38, 41, 56, 24]

pub type Puffs { pub readonly aloft: List<Puff> = [], since_last: F64 = 0, count: Size = 0 }

pub fn Puffs.new() -> Puffs {
  var puffs = Puffs {}
  puffs.carry(F64(column_count))
  puffs
}

pub fn Puffs.carry(edit self, columns: F64) {
  for edit puff in @aloft { puff.x += columns }
  @aloft.retain(puff => puff.x < F64(column_count) + trail_length)

  @since_last += columns
  while @since_last >= spacing {
    @since_last -= spacing
    @add(@since_last - 4, -trail_length, lanes[@count % lanes.size])
  }
}

pub fn Puffs.let_go(edit self, x: F64, layer: F64) { @add(x, x, layer) }

fn Puffs.add(edit self, x: F64, start: F64, layer: F64) {
  @aloft.push(Puff { x, start, layer, dye: Dye.all[@count % Dye.all.size] })
  @count += 1
}
