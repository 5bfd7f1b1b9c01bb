// The ground, the brushed layers and the wind: all that a scene sets, and that a person can change.
import json { Json }
import ./dampness { Layers }
import ./terrain { Terrain }
import ./weather { WindSpeed }

pub data Landscape { terrain: Terrain, layers: Layers, wind: WindSpeed }

// My range is saved as this. No field has a default, so one that's missing or outside its type's
// limits makes the whole of it unreadable.
pub Landscape is Json

pub proof fn a_saved_landscape_reads_back(landscape: Landscape) {
  claim json.try_decode<Landscape>(json.encode(landscape)) == landscape
}

// Whether the two differ in nothing but their wind.
pub fn Landscape.is_drawn_like(self, other: Landscape) -> Bool {
  @terrain == other.terrain and @layers == other.layers
}
