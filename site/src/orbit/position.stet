// Where the satellite is on its ellipse. Lengths are in kilometers, and angles in degrees.
import ./earth
import ./ellipse { Ellipse }
import ./kepler { Guess }
import ./orbit { Orbit }
import ./plane { Point }

pub data Position {
  seconds_after_epoch: F64,
  ellipse: Ellipse,  // As it is at that time.
  mean_anomaly: F64,
  guesses: List<Guess>,
  eccentric_anomaly: F64,
  true_anomaly: F64,
  point: Point,
  speed: F64,
  earth_rotation: F64,
}

pub fn Position.new(orbit: Orbit, seconds_after_epoch: F64) -> Position {
  ellipse = orbit.ellipse_after(seconds_after_epoch / earth.seconds_a_day)
  mean_anomaly = ellipse.mean_anomaly.floor_mod(360.0)
  guesses = kepler.solve(mean_anomaly.to_radians(), ellipse.eccentricity)
  answer = guesses[guesses.size - 1].angle
  point = ellipse.point(answer.to_degrees())
  Position {
    seconds_after_epoch,
    ellipse,
    mean_anomaly,
    guesses,
    eccentric_anomaly: answer.to_degrees(),
    true_anomaly: kepler.true_anomaly(answer, ellipse.eccentricity).to_degrees(),
    point,
    speed: (earth.gravity * (2.0 / point.length() - 1.0 / ellipse.semi_major_axis)).sqrt(),
    earth_rotation: earth.rotation(orbit.epoch, seconds_after_epoch),
  }
}

pub fn Position.altitude(self) -> F64 { @point.length() - earth.radius }

pub fn Position.latitude(self) -> F64 { plane.latitude(@point) }

pub fn Position.longitude(self) -> F64 {
  east_of_equinox = @point.y.atan2(@point.x).to_degrees()
  (east_of_equinox - @earth_rotation + 180.0).floor_mod(360.0) - 180.0
}
