// The ground, the brushed layers, the wind and its temperature: all that a scene sets, and that a
// person can change.
import json { Json }
import ./air { Warmth }
import ./dampness { Layers }
import ./terrain { Terrain }
import ./weather { WindSpeed }

pub data Landscape { terrain: Terrain, layers: Layers, wind: WindSpeed, warmth: Warmth = 18 }

// My range is saved as this. A field that's missing or outside its type's limits makes the whole of
// it unreadable. Only the warmth may be missing, since ranges were once kept without one.
pub Landscape is Json { warmth as "temperature" }

pub proof fn a_saved_landscape_reads_back(landscape: Landscape) {
  claim json.try_decode<Landscape>(json.encode(landscape)) == landscape
}

// Whether the two differ in nothing but their wind and temperature.
pub fn Landscape.is_drawn_like(self, other: Landscape) -> Bool {
  @terrain == other.terrain and @layers == other.layers
}
