// An ellipse's size, shape and tilt at one time, and how far round it the satellite has gone. An
// Orbit gives one for each time. Lengths are in kilometers, and angles in degrees.
import ./earth
import ./plane { Plane, Point }

pub data Ellipse {
  inclination: F64,
  node: F64,
  perigee: F64,
  mean_anomaly: F64,
  eccentricity: F64,
  semi_major_axis: F64,
}

pub fn Ellipse.perigee_radius(self) -> F64 { @semi_major_axis * (1.0 - @eccentricity) }

pub fn Ellipse.apogee_radius(self) -> F64 { @semi_major_axis * (1.0 + @eccentricity) }

pub fn Ellipse.lowest_altitude(self) -> F64 { @perigee_radius() - earth.radius }

pub fn Ellipse.highest_altitude(self) -> F64 { @apogee_radius() - earth.radius }

// The orbit's plane, with angles counted from where the satellite crosses the equator going north.
pub fn Ellipse.plane_from_node(self) -> Plane {
  Plane {
    zero: plane.equator.direction(@node),
    quarter: plane.meridian(@node + 90.0).direction(@inclination),
  }
}

pub fn Ellipse.plane_from_perigee(self) -> Plane { @plane_from_node().turned(@perigee) }

pub fn Ellipse.point(self, eccentric_anomaly: F64) -> Point {
  axes = @plane_from_perigee()
  angle = eccentric_anomaly.to_radians()
  along = angle.cos() - @eccentricity
  across = angle.sin() * (1.0 - @eccentricity * @eccentricity).sqrt()
  (axes.zero * along + axes.quarter * across) * @semi_major_axis
}
