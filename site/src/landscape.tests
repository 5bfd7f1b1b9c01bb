// Builds the text by hand, since a Landscape can't be outside its limits.
fn saved(
  height: Int = 0,
  layer: Int = 140,
  wind: Int = 50,
  warmth: Int = 0,
  columns: Int = 256,
  layers: Int = 80,
) -> Text {
  heights = json.encode(List.filled(columns - 1, 1000) + [height])
  dampness = json.encode(List.filled(layers - 1, 500) + [layer])
  day = `"wind":` + "{wind}" + `,"temperature":` + "{warmth}"
  `{"terrain":{"heights":` + heights + `},"layers":` + dampness + "," + day + "}"
}

fn is_readable(text: Str) -> Bool { json.try_decode<Landscape>(text) is not none }

test "a saved range is read up to each of its limits, and not one past it" {
  expect is_readable(saved())
    and is_readable(saved(height: 4200, layer: 960, wind: 120, warmth: 30))
  expect not is_readable(
    each(
      saved(height: -1),
      saved(height: 4201),
      saved(layer: 139),
      saved(layer: 961),
      saved(wind: 49),
      saved(wind: 121),
      saved(warmth: -1),
      saved(warmth: 31),
      saved(columns: 255),
      saved(columns: 257),
      saved(layers: 79),
      saved(layers: 81),
    )
  )
}

test "a saved range isn't read if it's cut short anywhere, or lacks a part" {
  whole = saved()
  for size in 0..whole.size { expect not is_readable(whole.first_bytes(size)) }
  expect not is_readable(whole.replace(each("terrain", "heights", "layers", "wind"), "other"))
}

test "a range that was kept with no temperature is read whole, at 18 °C" {
  older = saved(height: 4200, layer: 960, wind: 100).replace(`,"temperature":0`, "")
  range = json.try_decode<Landscape>(older) else panic("it wasn't read")
  expect json.encode(range) == saved(height: 4200, layer: 960, wind: 100, warmth: 18)
}

test "a temperature that isn't a whole number is damage" {
  damaged = `"temperature":` + each("null", "5.5", `"5"`)
  expect not is_readable(saved().replace(`"temperature":0`, damaged))
}
