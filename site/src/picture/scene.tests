import ../examples { Example }

test "the buried part of an orbit ends at the ground" {
  orbit = Ellipse(Example.falling.satellite().set)
  expect orbit.point(buried_angle(orbit)).length().is_near(earth.radius, 1e-6)
}

test "the bounds hold the whole ellipse" (example: Example) {
  orbit = Ellipse(example.satellite().set)
  ball = bounds(orbit)
  expect stretch(orbit, 0.0, 360.0)
    .all(point => (point - ball.middle).length() < ball.radius + 0.001)
}
