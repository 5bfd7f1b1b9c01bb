// What the air under the pointer is doing, and why.
import ./air { Cell, ceiling, is_freezing, thick_cloud }
import ./column { Column, layer_count }
import ./hand { Spot }
import ./sky { column_count, nearest_column }
import ./weather { Weather }

pub type Motion = rising | level | sinking
type Cloudiness = clear | cloudy | raining | snowing

pub data Reading { cell: Cell, motion: Motion }

// In meters. This is more than a layer is deep, since a wave stretches the layers apart.
const reach = 150

fn height_of(spot: Spot) -> Int { spot.meters.round().to_int_clamped(-1, 2 * ceiling) }

pub fn reading_at(spot: Spot, weather: Weather) -> Reading? {
  // It reads the air that's at the pointer, and is none just if that's underground or there's none.
  spec cells = weather.sky.columns[nearest_column(spot.x)].cells
  spec near = cells.filter(cell => (cell.height - height_of(spot)).abs() <= reach)
  spec is_buried = height_of(spot) < weather.terrain.heights[nearest_column(spot.x)]
  claim if result is some(reading) { near.has(reading.cell) }
  claim (result is none) == (is_buried or near.is_empty())

  (x, height) = (nearest_column(spot.x), height_of(spot))
  if height < weather.terrain.heights[x] { return none }
  layer = nearest_layer(weather.sky.columns[x], height)
  nearest = weather.sky.columns[x].cells[layer]
  if (nearest.height - height).abs() > reach { return none }

  streamlines = weather.airflow.streamlines
  climb = streamlines[min(x + 1, column_count - 1)][layer] - streamlines[max(x - 1, 0)][layer]
  Reading {
    cell: nearest,
    motion: if climb > 2 { :rising } else if climb < -2 { :sinking } else { :level },
  }
}

fn nearest_layer(column: Column, height: Int) -> Int {
  layers = List.filled_by(layer_count, layer => layer)
  layers.min_by(layer => (column.cells[layer].height - height).abs()) else panic("there's no air")
}

pub fn Reading.story(self) -> Str {
  cloudiness: Cloudiness = if @cell.cloud > thick_cloud {
    if is_freezing(@cell.temperature()) { :snowing } else { :raining }
  } else if @cell.cloud > 0 {
    :cloudy
  } else {
    :clear
  }

  story_of(@motion, cloudiness)
}

table story_of(motion: Motion, cloudiness: Cloudiness) -> Str {
  _        | :raining => "The cloud here is thick enough to rain."
  _        | :snowing => "The cloud here is thick enough to snow."
  :rising  | :cloudy  => "This air is rising and cooling, so its vapor is turning to cloud."
  :level   | :cloudy  => "This air is level, so it's keeping its cloud."
  :sinking | :cloudy  => "This air is sinking and warming, so its cloud is turning to vapor."
  :rising  | :clear   => "This air is rising and cooling, but it can still hold its vapor."
  :level   | :clear   => "This air is level, and can hold all its vapor."
  :sinking | :clear   => "This air is sinking and warming, so it stays clear."
}
