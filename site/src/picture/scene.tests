import ../examples { Example }
import ../orbit/orbit { Orbit }

test "the buried part of an orbit ends at the ground" {
  ellipse = Orbit(Example.falling.satellite().set).at_epoch
  expect ellipse.point(buried_angle(ellipse)).length().is_near(earth.radius, 1e-6)
}

test "the bounds hold the whole ellipse" (example: Example) {
  ellipse = Orbit(example.satellite().set).at_epoch
  ball = bounds(ellipse)
  expect stretch(ellipse, 0.0, 360.0)
    .all(point => (point - ball.middle).length() < ball.radius + 0.001)
}
