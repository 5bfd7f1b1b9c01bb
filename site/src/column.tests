fn heights_with(lifted_layer: Int, lift: Int) -> Heights {
  List.filled_by(layer_count, layer => layer * 10 + (if layer == lifted_layer { lift } else { 0 }))
}

test "all of a shower from the top of the sky lands, if the air below is saturated" {
  top = layer_count - 1
  var column = Column(heights_with(top, 0), List.filled(layer_count, 1000), 18), landed = 0
  before = column.cells[top].vapor
  for _ in 0..200 { landed += column.step(heights_with(top, 2000)) }

  cloud = column.cells[top]
  expect cloud.cloud == thick_cloud and column.cells.all(cell => cell.precipitation == 0)
  expect landed > 0 and landed == before - cloud.vapor - cloud.cloud
}

test "dry air on the way down takes some of a heavy shower, but not all of it" {
  var column = Column(heights_with(5, 0), List.filled(layer_count, 700), 18), landed = 0
  before = column.cells
  for _ in 0..200 { landed += column.step(heights_with(5, 4000)) }

  shed = before[5].vapor - column.cells[5].vapor - column.cells[5].cloud
  expect shed / 2 < landed < shed
  for layer in 0..5 { expect column.cells[layer].vapor > before[layer].vapor }
  expect column.cells[6..] == before[6..]
}
