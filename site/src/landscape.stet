// The ground, the brushed layers and the wind: all that a scene sets, and that a person can change.
import ./dampness { Layers }
import ./terrain { Terrain }
import ./weather { WindSpeed }

pub data Landscape { terrain: Terrain, layers: Layers, wind: WindSpeed }

// Whether the two differ in nothing but their wind.
pub fn Landscape.is_drawn_like(self, other: Landscape) -> Bool {
  @terrain == other.terrain and @layers == other.layers
}
