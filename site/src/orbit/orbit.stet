// All that an element set says of a satellite's path, whatever the time shown: its ellipse at the
// epoch, how that drifts, whether it's flagged, and when the satellite comes down.
import math { tau }
import ../tle/element_set { ElementSet, eccentricity_units, mean_motion_units }
import ../tle/format
import ./clearance
import ./drift { Drift }
import ./earth
import ./ellipse { Ellipse }
import ./reentry
import ./time_limit

pub type Orbit {
  pub readonly epoch: Moment,
  pub readonly at_epoch: Ellipse,
  pub readonly mean_motion: F64,
  pub readonly period_seconds: F64,
  pub readonly drift: Drift,
  pub readonly passes_inside_earth: Bool,
  pub readonly down_by: Int?,  // The second by which its decay will have brought it down.
}

pub fn Orbit.new(set: ElementSet) -> Orbit {
  claim result.passes_inside_earth
    == clearance.passes_inside_earth(set.eccentricity, set.mean_motion)

  // These go from line 2's characters to the flag, and share nothing with the code in between.
  spec shape = format.eccentricity(set.two.columns)
  spec motion = format.mean_motion(set.two.columns)
  claim if clearance.touches_earth(shape, motion) { result.passes_inside_earth }
  claim if clearance.clears_earth(shape, motion) { not result.passes_inside_earth }

  // A satellite that's down at any second of the 30 days is either flagged or said to be down by
  // then. None is said to be down at any second but its first, or as well as being flagged.
  spec decay = format.decay(set.one.columns)
  claim every second: Int {
    if time_limit.is_within_30_days(second, result.epoch)
        and reentry.is_down(second, motion, decay, result.epoch) {
      result.passes_inside_earth or (result.down_by is some(first) and first <= second)
    }
  }

  claim if result.down_by is some(first) {
    not result.passes_inside_earth and reentry.is_first_down(first, motion, decay, result.epoch)
  }

  // A panic here would blank the page, flag and all.
  claim never panics

  period_seconds = earth.seconds_a_day * F64(mean_motion_units) / F64(set.mean_motion)
  semi_major_axis = (earth.gravity * (period_seconds / tau).powi(2)).cbrt()
  inclination = set.degrees(:inclination)
  eccentricity = F64(set.eccentricity) / F64(eccentricity_units)
  mean_motion = F64(set.mean_motion) / F64(mean_motion_units)
  width = semi_major_axis * (1.0 - eccentricity * eccentricity)
  passes_inside_earth = clearance.passes_inside_earth(set.eccentricity, set.mean_motion)
  Orbit {
    epoch: set.epoch(),
    at_epoch: Ellipse {
      inclination,
      node: set.degrees(:node),
      perigee: set.degrees(:perigee),
      mean_anomaly: set.degrees(:mean_anomaly),
      eccentricity,
      semi_major_axis,
    },
    mean_motion,
    period_seconds,
    drift: if passes_inside_earth {
      Drift {}
    } else {
      Drift(inclination, width, mean_motion, set.decay())
    },
    passes_inside_earth,
    down_by: if passes_inside_earth {
      none
    } else {
      reentry.first_second_down(set.mean_motion, set.decay_number(), set.epoch())
    },
  }
}

// The ellipse some days after the epoch. Three of its angles have moved, and nothing else has.
pub fn Orbit.ellipse_after(self, days: F64) -> Ellipse {
  laps = @mean_motion * days + @drift.decay * days * days
  Ellipse {
    ..@at_epoch,
    node: drift.turned(@at_epoch.node, @drift.node * days),
    perigee: drift.turned(@at_epoch.perigee, @drift.perigee * days),
    mean_anomaly: drift.turned(@at_epoch.mean_anomaly, 360.0 * laps),
  }
}
