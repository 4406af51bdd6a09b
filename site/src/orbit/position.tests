import vectors { vec3 }
import ../examples { Example }
import ../samples { reshaped }
import ../tle/element_set { Eccentricity }
import ../tle/paste

fn locate(example: Example, laps: F64 = 0.0) -> Position {
  orbit = Orbit(example.satellite().set)
  Position(orbit, laps * orbit.period_seconds)
}

// These figures were worked out in Python, by bisection and the polar form of the ellipse.
test "the position at the epoch matches a separate calculation" {
  position = locate(:molniya)
  expect position.eccentric_anomaly.is_near(50.730_887, 1e-6)
  expect position.true_anomaly.is_near(95.5639, 1e-4)
  expect (position.point - vec3(2402.45, -14_808.46, 77.53)).length() < 0.01
  expect position.altitude().is_near(8624.14, 0.01)
  expect position.speed.is_near(6.1753, 1e-4)
  expect position.longitude().is_near(-113.683, 1e-3)
}

test "the Earth turns under the satellite as it goes round" {
  position = locate(:molniya, laps: 0.25)
  expect position.latitude().is_near(55.022, 1e-3)
  expect position.longitude().is_near(-115.045, 1e-3)
}

test "XM-3 stays over its slot, at 85° west" {
  expect locate(:geostationary, laps: each(0.0, 0.3, 1.0)).longitude().is_near(-85.1, 0.1)
}

test "with no decay, a whole lap comes back to the same point of the ellipse" (example: Example) {
  set = example.satellite().set
  orbit =
    Orbit(paste.decode(example.text().replace(set.written(:first_derivative), " .00000000")).set)
  (before, after) = (Position(orbit, 0.0), Position(orbit, orbit.period_seconds))
  expect (after.point - after.ellipse.point(before.eccentric_anomaly)).length() < 1e-6
}

test "a flagged orbit has neither drift nor decay, so its laps all end at the same point" {
  expect (locate(:falling, laps: each(1.0, -400.0)).point - locate(:falling).point).length() < 1e-6
}

test "three days on, the space station's angles have drifted as in a separate calculation" {
  position = Position(Orbit(Example.station.satellite().set), 257_659.895_808)
  expect position.ellipse.node.is_near(232.189_682, 1e-6)
  expect position.ellipse.perigee.is_near(141.925_805, 1e-6)
  expect position.mean_anomaly.is_near(283.028_293, 1e-5)
  expect (position.point - vec3(1235.989, -4575.398, 4778.101)).length() < 0.002
}

test "at the epoch nothing has drifted, even an angle of 360°" {
  var text = Example.molniya.text()
  for angle in ["279.0717", "264.7651", " 20.2257"] { text = text.replace(angle, "360.0000") }
  orbit = Orbit(paste.decode(text).set)
  expect Position(orbit, 0.0).ellipse == orbit.at_epoch
}

// These are from SGP4's formulas for low orbits, written out in Python without its documents to
// hand.
test "at the epoch, a low orbit's position is within 20 km of SGP4's" {
  (example, expected) = each(
    (Example.vanguard, vec3(7022.465, -1400.083, 0.040)),
    (Example.polar, vec3(-2715.282, -6619.264, -0.013)),
    (Example.falling, vec3(-6131.827, 2446.528, -253.642)),
    (Example.station, vec3(4083.902, -993.632, 5243.604)),
  )
  expect (locate(example).point - expected).length() < 20.0
}

type Notch = Int where 0 <= it <= 360

// At one lap a day, with no decay, M gains a degree every 240 seconds.
test "whenever M comes to zero, so do the other anomalies" (shape: Eccentricity, notch: Notch) {
  text = reshaped(each(shape, 9_999_999), 100_000_000)
    .replace(" 20.2257", "{360 - notch}.0000".pad_start(8))
    .replace(".00000099", ".00000000")
  position = Position(Orbit(paste.decode(text).set), F64(notch) * 240.0)
  expect (position.mean_anomaly, position.eccentric_anomaly, position.true_anomaly)
    == (0.0, 0.0, 0.0)
}
