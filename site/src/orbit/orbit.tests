import ../examples { Example }
import ../samples { reshaped }
import ../tle/element_set { Eccentricity, MeanMotion }
import ../tle/paste

fn orbit_of(eccentricity: Int, mean_motion: Int) -> Orbit {
  Orbit(paste.decode(reshaped(eccentricity, mean_motion)).set)
}

test "the period and altitudes match a separate calculation" {
  orbit = Orbit(Example.molniya.satellite().set)
  expect orbit.period_seconds.is_near(43_094.12, 0.01)
  expect orbit.at_epoch.semi_major_axis.is_near(26_566.73, 0.01)
  expect orbit.at_epoch.lowest_altitude().is_near(1918.26, 0.01)
  expect orbit.at_epoch.highest_altitude().is_near(38_458.91, 0.01)
}

test "of the examples, only the falling rocket passes inside the Earth" (example: Example) {
  expect Orbit(example.satellite().set).passes_inside_earth == (example == :falling)
}

test "the flag agrees with the lowest altitude" (eccentricity: Eccentricity, motion: MeanMotion) {
  orbit = orbit_of(eccentricity, motion)
  expect orbit.passes_inside_earth == (orbit.at_epoch.lowest_altitude() < 0.0)
}

test "the flag agrees with it in the very last digit" {
  eccentricity = each(0, 303_955, 6_877_146, 9_900_000)
  skimming = orbit_of(eccentricity, 100_000_000).at_epoch.perigee_radius() / earth.radius
  last_clear = (skimming.pow(1.5) * 1e8).floor().to_int_clamped()
  expect not orbit_of(eccentricity, last_clear).passes_inside_earth
  expect orbit_of(eccentricity, last_clear + 1).passes_inside_earth
}
