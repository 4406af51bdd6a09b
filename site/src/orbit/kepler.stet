// Kepler's equation, M = E − e sin E, ties the time to a place on the ellipse. It can't be
// rearranged for E, so Newton's method finds it. Angles here are in radians.
import math { pi }

const tolerance = 1e-13
pub const most_guesses = 60

// `miss` is E − e sin E − M, which is zero for the right E.
pub data Guess { angle: F64, miss: F64 }

// Every guess at E in turn, for an M from 0 to 2π. The last is the answer.
pub fn solve(mean_anomaly: F64, eccentricity: F64) -> List<Guess> {
  claim not result.is_empty()

  // Starting from M can overshoot wildly on a thin ellipse, but from π the method always closes in.
  // At perigee, though, M is the exact answer, and a thin ellipse would magnify any error in it.
  var angle = if eccentricity < 0.8 or mean_anomaly == 0.0 { mean_anomaly } else { pi }
  var guesses = List<Guess>()
  loop {
    miss = angle - eccentricity * angle.sin() - mean_anomaly
    guesses.push(Guess { angle, miss })
    if miss.abs() <= tolerance { return guesses }
    if guesses.size == most_guesses { panic("Newton's method didn't settle") }
    angle -= miss / (1.0 - eccentricity * angle.cos())
  }
}

// The most guesses that any whole degree of M takes on this ellipse.
pub fn guesses_needed(eccentricity: F64) -> Int {
  var most = 0
  for degrees in 0..360 {
    most = max(most, solve(F64(degrees).to_radians(), eccentricity).size)
  }

  most
}

// The angle from perigee to the satellite, as seen from the Earth's center.
pub fn true_anomaly(eccentric_anomaly: F64, eccentricity: F64) -> F64 {
  half = eccentric_anomaly / 2.0
  2.0 * ((1.0 + eccentricity).sqrt() * half.sin()).atan2((1.0 - eccentricity).sqrt() * half.cos())
}
