// The size, shape and tilt of the ellipse that an element set describes. Lengths are in kilometers,
// and angles in degrees.
import math { tau }
import ../tle/element_set { ElementSet, eccentricity_units, mean_motion_units }
import ../tle/format
import ./clearance
import ./drift { Drift }
import ./earth
import ./instant
import ./plane { Plane, Point }
import ./reentry

pub type Ellipse {
  pub readonly inclination: F64,
  pub readonly node: F64,
  pub readonly perigee: F64,
  pub readonly mean_anomaly: F64,
  pub readonly eccentricity: F64,
  pub readonly mean_motion: F64,
  pub readonly period_seconds: F64,
  pub readonly semi_major_axis: F64,
  pub readonly epoch: Moment,
  pub readonly passes_inside_earth: Bool,
  pub readonly down_by: Int?,  // The second by which its decay will have brought it down.
  pub readonly drift: Drift,
}

pub fn Ellipse.new(set: ElementSet) -> Ellipse {
  claim result.passes_inside_earth
    == clearance.passes_inside_earth(set.eccentricity, set.mean_motion)

  // These go from line 2's characters to the flag, and share nothing with the code in between.
  spec shape = format.eccentricity(set.two.columns)
  spec motion = format.mean_motion(set.two.columns)
  claim if clearance.touches_earth(shape, motion) { result.passes_inside_earth }
  claim if clearance.clears_earth(shape, motion) { not result.passes_inside_earth }

  // A satellite that's down at any second of the 30 days is either flagged or said to be down by
  // then. None is said to be down at any second but its first, or as well as being flagged.
  spec decay = format.decay(set.one.columns)
  claim every second: Int {
    if instant.is_within_30_days(second, result.epoch)
        and reentry.is_down(second, motion, decay, result.epoch) {
      result.passes_inside_earth or (result.down_by is some(first) and first <= second)
    }
  }

  claim if result.down_by is some(first) {
    not result.passes_inside_earth and reentry.is_first_down(first, motion, decay, result.epoch)
  }

  // A panic here would blank the page, flag and all.
  claim never panics

  period_seconds = earth.seconds_a_day * F64(mean_motion_units) / F64(set.mean_motion)
  semi_major_axis = (earth.gravity * (period_seconds / tau).powi(2)).cbrt()
  inclination = set.degrees(:inclination)
  eccentricity = F64(set.eccentricity) / F64(eccentricity_units)
  mean_motion = F64(set.mean_motion) / F64(mean_motion_units)
  width = semi_major_axis * (1.0 - eccentricity * eccentricity)
  passes_inside_earth = clearance.passes_inside_earth(set.eccentricity, set.mean_motion)
  Ellipse {
    inclination,
    node: set.degrees(:node),
    perigee: set.degrees(:perigee),
    mean_anomaly: set.degrees(:mean_anomaly),
    eccentricity,
    mean_motion,
    period_seconds,
    semi_major_axis,
    epoch: set.epoch(),
    passes_inside_earth,
    down_by: if passes_inside_earth {
      none
    } else {
      reentry.first_second_down(set.mean_motion, set.decay_number(), set.epoch())
    },
    drift: if passes_inside_earth {
      Drift {}
    } else {
      Drift(inclination, width, mean_motion, set.decay())
    },
  }
}

// The epoch's ellipse, with its three moving angles as they are some days later.
pub fn Ellipse.drifted(self, days: F64) -> Ellipse {
  laps = @mean_motion * days + @drift.decay * days * days
  Ellipse {
    ..self,
    node: drift.turned(@node, @drift.node * days),
    perigee: drift.turned(@perigee, @drift.perigee * days),
    mean_anomaly: drift.turned(@mean_anomaly, 360.0 * laps),
  }
}

pub fn Ellipse.perigee_radius(self) -> F64 { @semi_major_axis * (1.0 - @eccentricity) }

pub fn Ellipse.apogee_radius(self) -> F64 { @semi_major_axis * (1.0 + @eccentricity) }

pub fn Ellipse.lowest_altitude(self) -> F64 { @perigee_radius() - earth.radius }

pub fn Ellipse.highest_altitude(self) -> F64 { @apogee_radius() - earth.radius }

// The orbit's plane, with angles counted from where the satellite crosses the equator going north.
pub fn Ellipse.plane_from_node(self) -> Plane {
  Plane {
    zero: plane.equator.direction(@node),
    quarter: plane.meridian(@node + 90.0).direction(@inclination),
  }
}

pub fn Ellipse.plane_from_perigee(self) -> Plane { @plane_from_node().turned(@perigee) }

pub fn Ellipse.point(self, eccentric_anomaly: F64) -> Point {
  axes = @plane_from_perigee()
  angle = eccentric_anomaly.to_radians()
  along = angle.cos() - @eccentricity
  across = angle.sin() * (1.0 - @eccentricity * @eccentricity).sqrt()
  (axes.zero * along + axes.quarter * across) * @semi_major_axis
}
