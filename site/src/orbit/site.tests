import ../examples { Example }
import ./orbit { Orbit }

fn station() -> Position { Position(Orbit(Example.station.satellite().set), 0.0) }

// These figures were worked out in Python.
test "the look angles match a separate calculation, in the south and at the poles too" {
  (latitude, longitude, azimuth, elevation, range) = each(
    (51.5, 0.0, 12.617_08, -35.795_12, 8066.526),
    (-33.9, 151.2, 5.603_99, -41.186_90, 8886.221),
    (90.0, 0.0, 19.866_82, -14.735_37, 4348.550),
    (-90.0, 180.0, 340.133_18, -70.083_86, 12_345.805),
  )
  look = Site { latitude, longitude }.look(station())
  expect look.azimuth.is_near(azimuth, 1e-4) and look.elevation.is_near(elevation, 1e-4)
  expect look.range.is_near(range, 0.002)
}

test "the pole is on the ellipsoid, and not on the sphere" {
  overhead = Position { ..station(), point: vec3(0.0, 0.0, 7000.0) }
  look = Site { latitude: 90.0, longitude: 0.0 }.look(overhead)
  expect look.elevation.is_near(90.0, 1e-9) and look.range.is_near(7000.0 - 6356.752_314, 1e-6)
}

test "an angle is read up to its limits, and no further" {
  (angle, least, most) =
    each((Angle.latitude, -90, 90), (Angle.longitude, -180, 180), (Angle.lowest_elevation, 0, 90))
  expect angle.read("{least}") == F64(least) and angle.read("{most}") == F64(most)
  expect angle.read("{F64(least) - 0.001}") is none and angle.read("{most}.001") is none
}

expect Angle.longitude.read(each("-105.5", " −105.5° ")) == -105.5
expect Angle.latitude.read(each("", "north", "51.5 N", "51,5", "nan", "inf", "-")) is none
