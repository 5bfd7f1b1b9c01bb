import ./terrain { Peak }

fn lone_peak() -> Terrain {
  Terrain([Peak { x: 60.0, height: 2500.0, half_width: 14.0 }])
}

fn settled_over(terrain: Terrain, wavelength: F64) -> Airflow {
  var airflow = Airflow(terrain)
  for _ in 0..column_count { airflow.step(terrain, wavelength) }
  airflow
}

// The places where the middle of the sky is higher than it is for ten places on either side.
fn Airflow.crests(self) -> List<Int> {
  heights = @streamlines.map(layers => layers[40])
  List.filled_by(column_count - 20, k => k + 10).filter(x => {
    heights[x - 10..x].all(other => other < heights[x])
      and heights[x..x + 10].all(other => other <= heights[x])
  })
}

test "the wind is level over a plain" {
  airflow = settled_over(Terrain([]), 60.0)
  expect airflow.streamlines.all(heights => heights[0] == 50 and heights[79] == 7950)
}

test "the air crests over the summit, and once in each wavelength downwind" {
  wavelength = each(40, 60)
  crests = settled_over(lone_peak(), F64(wavelength)).crests()
  expect (crests[0] - 60).abs() <= 6
  expect (crests[3] - crests[2] - wavelength).abs() <= 2
}

test "the waves stand still" {
  var airflow = settled_over(lone_peak(), 60.0)
  before = airflow.streamlines
  for _ in 0..17 { airflow.step(lone_peak(), 60.0) }
  expect airflow.streamlines == before
}

test "layers never cross each other or the ground, even over a range that's tuned to the waves" {
  terrain =
    Terrain(List.filled_by(7, k => Peak { x: F64(k) * 42.5, height: 9000.0, half_width: 6.0 }))
  for x, heights in settled_over(terrain, each(30.0, 42.5, 90.0)).streamlines {
    expect heights[0] > terrain.heights[x]
    for layer in 1..layer_count { expect heights[layer] > heights[layer - 1] }
  }
}
