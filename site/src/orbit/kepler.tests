import math { pi, tau }

fn solve_by_halving(mean_anomaly: F64, eccentricity: F64) -> F64 {
  var low = 0.0, high = tau
  for _ in 0..60 {
    middle = (low + high) / 2.0
    if middle - eccentricity * middle.sin() < mean_anomaly { low = middle } else { high = middle }
  }

  low
}

fn agrees(degrees: F64, eccentricity: F64) -> Bool {
  answer = solve(degrees.to_radians(), eccentricity).last() else return false
  answer.angle.is_near(solve_by_halving(degrees.to_radians(), eccentricity), 1e-6)
}

test "Newton's method agrees with slow halving" (angle: u32, shape: u32) {
  expect agrees(F64(angle % 3_600_001) / 1e4, F64(shape % 10_000_000) / 1e7)
}

test "it settles all the way round, even on the thinnest ellipse that can be written" {
  eccentricity = each(0.0, 0.5, 0.7999999, 0.8, 0.99, 0.9999999)
  expect agrees(0.0001, eccentricity) and agrees(359.9999, eccentricity)
  for quarter_degrees in 0..=1440 { expect agrees(F64(quarter_degrees) / 4.0, eccentricity) }
}

// A thin ellipse magnifies an error in E most near perigee.
test "the true anomaly is right to one more place than the four that are shown" (gap: u16) {
  eccentricity = 0.9999999 - F64(gap) * each(1e-7, 1e-5)
  for degrees in [0.0, 0.0001, 0.0002, 0.01, 1.0, 180.0, 359.0, 359.9999] {
    guesses = solve(degrees.to_radians(), eccentricity)
    found = true_anomaly(guesses[guesses.size - 1].angle, eccentricity)
    exact = true_anomaly(solve_by_halving(degrees.to_radians(), eccentricity), eccentricity)
    expect found.to_degrees().is_near(exact.to_degrees(), 5e-6)
  }
}

// At the end of the minor axis, cos ν = −e.
expect true_anomaly(pi / 2.0, 0.5).to_degrees().is_near(120.0, 1e-9)
expect true_anomaly(1.5 * pi, 0.5).to_degrees().is_near(240.0, 1e-9)
