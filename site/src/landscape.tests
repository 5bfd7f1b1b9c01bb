// Builds the text by hand, since a Landscape can't be outside its limits.
fn saved(
  height: Int = 0,
  layer: Int = 140,
  wind: Int = 50,
  columns: Int = 256,
  layers: Int = 80,
) -> Text {
  heights = json.encode(List.filled(columns - 1, 1000) + [height])
  dampness = json.encode(List.filled(layers - 1, 500) + [layer])
  `{"terrain":{"heights":` + heights + `},"layers":` + dampness + `,"wind":` + "{wind}}"
}

fn is_readable(text: Str) -> Bool { json.try_decode<Landscape>(text) is not none }

test "a saved range is read up to each of its limits, and not one past it" {
  expect is_readable(saved()) and is_readable(saved(height: 4200, layer: 960, wind: 120))
  expect not is_readable(
    each(
      saved(height: -1),
      saved(height: 4201),
      saved(layer: 139),
      saved(layer: 961),
      saved(wind: 49),
      saved(wind: 121),
      saved(columns: 255),
      saved(columns: 257),
      saved(layers: 79),
      saved(layers: 81),
    )
  )
}

test "a saved range isn't read if it's cut short anywhere, or lacks a part" {
  whole = saved()
  for size in 0..whole.size { expect not is_readable(whole.first_bytes(size)) }
  expect not is_readable(whole.replace(each("terrain", "heights", "layers", "wind"), "other"))
}
