// How an orbit's angles change as the days pass. The Earth's bulge turns the node and the perigee,
// and decay hurries the satellite along.
import ./earth

// The first two are in degrees a day, and `decay` is ṅ/2, in rev/day².
pub data Drift { node: F64 = 0.0, perigee: F64 = 0.0, decay: F64 = 0.0 }

// `width` is the ellipse's a(1 − e²), and `mean_motion` is in rev/day.
pub fn Drift.new(inclination: F64, width: F64, mean_motion: F64, decay: F64) -> Drift {
  rate = 270.0 * earth.bulge * mean_motion * (earth.radius / width).powi(2)
  cosine = inclination.to_radians().cos()
  Drift { node: -2.0 * rate * cosine, perigee: rate * (5.0 * cosine * cosine - 1.0), decay }
}

// An angle that gains nothing stays as it was written, even if that's 360°.
pub fn turned(degrees: F64, gain: F64) -> F64 {
  if gain == 0.0 { degrees } else { (degrees + gain).floor_mod(360.0) }
}
