import vectors { vec3 }
import ../examples { Example }
import ../tle/element_set { Eccentricity }
import ../tle/paste

fn locate(example: Example, laps: F64 = 0.0) -> Position {
  Position(Ellipse(example.satellite().set), laps)
}

// These figures were worked out in Python, by bisection and the polar form of the ellipse.
test "the position at the epoch matches a separate calculation" {
  position = locate(:molniya)
  expect position.eccentric_anomaly.is_near(50.730_887, 1e-6)
  expect position.true_anomaly.is_near(95.5639, 1e-4)
  expect (position.point - vec3(2402.45, -14_808.46, 77.53)).length() < 0.01
  expect position.altitude().is_near(8624.14, 0.01)
  expect position.speed.is_near(6.1753, 1e-4)
  expect position.longitude().is_near(-113.683, 1e-3)
}

test "the Earth turns under the satellite as it goes round" {
  position = locate(:molniya, laps: 0.25)
  expect position.latitude().is_near(55.022, 1e-3)
  expect position.longitude().is_near(-115.031, 1e-3)
}

test "XM-3 stays over its slot, at 85° west" {
  expect locate(:geostationary, laps: each(0.0, 0.3, 1.0)).longitude().is_near(-85.1, 0.1)
}

test "a whole lap comes back to the same point" (example: Example) {
  expect (locate(example, laps: 1.0).point - locate(example).point).length() < 1e-6
}

// These are from SGP4's formulas for low orbits, written out in Python without its documents to
// hand.
test "at the epoch, a low orbit's position is within 20 km of SGP4's" {
  (example, expected) = each(
    (Example.vanguard, vec3(7022.465, -1400.083, 0.040)),
    (Example.polar, vec3(-2715.282, -6619.264, -0.013)),
    (Example.falling, vec3(-6131.827, 2446.528, -253.642)),
    (Example.station, vec3(4083.902, -993.632, 5243.604)),
  )
  expect (locate(example).point - expected).length() < 20.0
}

type Notch = Int where 0 <= it <= 360

// The time's slider has a notch for each degree of M.
test "whenever M comes to zero, so do the other anomalies" (shape: Eccentricity, notch: Notch) {
  text = Example.molniya.text()
    .replace("6877146", each(shape, 9_999_999).zero_pad(7))
    .replace(" 20.2257", "{360 - notch}.0000".pad_start(8))
  position = Position(Ellipse(paste.decode(text).set), F64(notch) / 360.0)
  expect (position.mean_anomaly, position.eccentric_anomaly, position.true_anomaly)
    == (0.0, 0.0, 0.0)
}
