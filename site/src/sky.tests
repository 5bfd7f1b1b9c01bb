import ./air { Humidity }

type Lift = Int where 0 <= it <= 2000

fn lifted_by(lift: Lift) -> Heights { List.filled_by(layer_count, layer => layer * 100 + lift) }

// The air is level, apart from over a plateau from place 100 to place 119.
fn over_plateau(lift: Lift) -> Streamlines {
  List.filled_by(column_count, x => lifted_by(if 100 <= x < 120 { lift } else { 0 }))
}

fn wind_of(humidity: Humidity) -> Column {
  Column(lifted_by(0), List.filled(layer_count, humidity), 18)
}

fn Sky.is_cloudy_at(self, x: Int) -> Bool { @columns[x].cells.any(cell => cell.cloud > 0) }

test "a cloud stays over the high ground while the air goes through it" {
  var sky = Sky()
  streamlines = over_plateau(300)
  for step in 0..300 {
    sky.blow(wind_of(900), streamlines)
    if step < 120 { continue }
    for x in 0..column_count { expect sky.is_cloudy_at(x) == (100 <= x < 120) }
  }

  ledger = sky.ledger()
  expect ledger.blown_in == 300 * wind_of(900).count_water()
  expect ledger.blown_out == (300 - column_count) * wind_of(900).count_water()
  expect ledger.vapor > ledger.cloud > 0 and ledger.fallen == 0
}

test "thick cloud rains on the high ground, and not upwind of it" {
  var sky = Sky()
  streamlines = over_plateau(2000)
  for _ in 0..130 { sky.blow(wind_of(900), streamlines) }
  expect sky.fallen[..100].sum() == 0 and sky.fallen[100..120].all(rain => rain > 0)
  expect sky.ledger().fallen == sky.fallen.sum()
}
