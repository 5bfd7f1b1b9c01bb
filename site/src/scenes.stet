// The landscapes that a person can start from.
import ./air { Warmth }
import ./dampness { Band, Dampness }
import ./landscape { Landscape }
import ./terrain { Peak, Terrain }
import ./weather { WindSpeed }

pub table Scene | title: Str       | wind: WindSpeed | warmth: Warmth {
  summit        | "Lone summit"    | 80              | 18
  waves         | "Train of waves" | 55              | 18
  cap           | "Cap cloud"      | 100             | 18
  shadow        | "Rain shadow"    | 70              | 18
  plain         | "Empty plain"    | 80              | 18
  winter        | "Winter hill"    | 70              | 5
}

pub fn Scene.landscape(self) -> Landscape {
  Landscape {
    terrain: Terrain(@peaks()),
    layers: Dampness(@bands()).layers,
    wind: @wind,
    warmth: @warmth,
  }
}

pub fn Scene.peaks(self) -> List<Peak> {
  match self {
    :summit => [
      peak(42, 800, 18), peak(86, 650, 17), peak(124, 2700, 19), peak(156, 330, 10),
      peak(216, 380, 15),
    ]
    :waves => [peak(50, 2300, 13), peak(110, 620, 11), peak(236, 300, 14)]
    :cap => [peak(128, 3500, 27)]
    :shadow => [peak(52, 1300, 20), peak(98, 2000, 16), peak(140, 3100, 16), peak(200, 1400, 16)]
    :plain => []
    :winter => [peak(128, 1350, 19)]
  }
}

pub fn Scene.bands(self) -> List<Band> {
  match self {
    :summit => [band(7, 9, 1000), band(41, 14, 850), band(56, 6, 850)]
    :waves => [band(4, 6, 900), band(35, 14, 910), band(53, 7, 915)]
    :cap => [band(20, 22, 680), band(42, 9, 750), band(54, 6, 810)]
    :shadow => [band(8, 13, 1000), band(51, 9, 850)]
    :plain => [band(6, 8, 900), band(39, 11, 890)]
    :winter => [band(5, 9, 1000), band(33, 14, 930)]
  }
}

fn peak(x: F64, height: F64, half_width: F64) -> Peak { Peak { x, height, half_width } }

fn band(layer: F64, reach: F64, humidity: F64) -> Band { Band { layer, reach, humidity } }
