// The ground, the brushed layers and the wind: all that a scene sets, and that a person can change.
import ./dampness { Layers }
import ./terrain { Terrain }
import ./weather { WindSpeed }

pub data Landscape { terrain: Terrain, layers: Layers, wind: WindSpeed }
