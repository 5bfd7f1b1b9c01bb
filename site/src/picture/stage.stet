// What every shader knows about the moment that it's drawing, and some shapes that they share.
import shading { Vec2, abs, noise, saturate, vec2 }
import ../framing { Framing }
import ./daylight { Daylight }

// `drift` is how many columns the air has traveled, and `pixel` is the size of one.
pub data Stage { framing: Framing, light: Daylight, time: F32, drift: F32, pixel: F32 }

// How much of a pixel a shape covers, given how far inside the shape's edge its center is.
pub fn Stage.coverage(self, inside: F32) -> F32 { saturate(inside / @pixel + 0.5) }

// Rotating by this doubles a noise's scale, and hides its grid.
const octave = vec2(1.7, 1.2)

// Noise at three scales, from 0 to 1.
pub fn billows(at: Vec2) -> F32 {
  finer = at.rotate(octave)
  noise(at) * 0.57 + noise(finer) * 0.29 + noise(finer.rotate(octave)) * 0.14
}

// Noise with sharp crests, from 0 to 1.
pub fn ridges(at: Vec2) -> F32 {
  var sum: F32 = 0, weight: F32 = 0.55, place = at
  for _ in 0..4 {
    sum += (1 - abs(noise(place) * 2 - 1)) * weight
    (weight, place) = (weight * 0.46, place.rotate(octave))
  }

  sum
}
