// The landscapes that a person can start from.
import ./dampness { Band }
import ./terrain { Peak }

pub table Scene | title: Str {
  summit        | "Lone summit"
}

pub fn Scene.peaks(self) -> List<Peak> {
  match self {
    :summit => [
      peak(42, 800, 18), peak(86, 650, 17), peak(124, 2700, 19), peak(156, 330, 10),
      peak(216, 380, 15),
    ]
  }
}

pub fn Scene.bands(self) -> List<Band> {
  match self {
    :summit => [band(7, 9, 1000), band(41, 14, 850), band(56, 6, 850)]
  }
}

fn peak(x: F64, height: F64, half_width: F64) -> Peak { Peak { x, height, half_width } }

fn band(layer: F64, reach: F64, humidity: F64) -> Band { Band { layer, reach, humidity } }
