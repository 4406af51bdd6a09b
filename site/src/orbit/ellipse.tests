import ../examples { Example }
import ../samples { reshaped }
import ../tle/element_set { Eccentricity, MeanMotion }
import ../tle/paste

fn ellipse_of(eccentricity: Int, mean_motion: Int) -> Ellipse {
  Ellipse(paste.decode(reshaped(eccentricity, mean_motion)).set)
}

test "the period and altitudes match a separate calculation" {
  ellipse = Ellipse(Example.molniya.satellite().set)
  expect ellipse.period_seconds.is_near(43_094.12, 0.01)
  expect ellipse.semi_major_axis.is_near(26_566.73, 0.01)
  expect ellipse.lowest_altitude().is_near(1918.26, 0.01)
  expect ellipse.highest_altitude().is_near(38_458.91, 0.01)
}

test "of the examples, only the falling rocket passes inside the Earth" (example: Example) {
  expect Ellipse(example.satellite().set).passes_inside_earth == (example == :falling)
}

test "the flag agrees with the lowest altitude" (eccentricity: Eccentricity, motion: MeanMotion) {
  ellipse = ellipse_of(eccentricity, motion)
  expect ellipse.passes_inside_earth == (ellipse.lowest_altitude() < 0.0)
}

test "the flag agrees with it in the very last digit" {
  eccentricity = each(0, 303_955, 6_877_146, 9_900_000)
  skimming = ellipse_of(eccentricity, 100_000_000).perigee_radius() / earth.radius
  last_clear = (skimming.pow(1.5) * 1e8).floor().to_int_clamped()
  expect not ellipse_of(eccentricity, last_clear).passes_inside_earth
  expect ellipse_of(eccentricity, last_clear + 1).passes_inside_earth
}
