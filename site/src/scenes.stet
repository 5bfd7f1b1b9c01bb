// The landscapes that a person can start from.
import ./dampness { Band }
import ./terrain { Peak }

pub table Scene | title: Str {
  summit        | "Lone summit"
}

pub fn Scene.peaks(self) -> List<Peak> {
  match self {
    :summit => [peak(108.0, 2500.0, 17.0), peak(74.0, 950.0, 16.0), peak(212.0, 420.0, 22.0)]
  }
}

pub fn Scene.bands(self) -> List<Band> {
  match self {
    :summit => [band(6.0, 8.0, 880.0), band(35.0, 8.0, 850.0), band(46.0, 5.0, 830.0)]
  }
}

fn peak(x: F64, height: F64, half_width: F64) -> Peak { Peak { x, height, half_width } }

fn band(layer: F64, reach: F64, humidity: F64) -> Band { Band { layer, reach, humidity } }
