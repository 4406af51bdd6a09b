// The continents, as an even spread of dots on the globe.
import ../orbit/earth
import ../orbit/plane { Point }
import ./coasts { Outline }

const samples = 6000
const golden_angle = 137.507_764

// Here x points to Greenwich.
const land_dots: List<Point> = spread_dots()

fn spread_dots() -> List<Point> {
  var points = List<Point>()
  for sample in 0..samples {
    east = (F64(sample) * golden_angle).floor_mod(360.0) - 180.0
    north = (F64(2 * sample + 1) / F64(samples) - 1.0).asin().to_degrees()
    if is_land(east, north) {
      points.push(plane.meridian(east).direction(north) * earth.radius)
    }
  }

  points
}

fn is_land(east: F64, north: F64) -> Bool {
  coasts.lands.any(land => encloses(land, east, north))
    and not coasts.inland_seas.any(sea => encloses(sea, east, north))
}

// A place is inside an outline if going east from it crosses an odd number of edges.
fn encloses(outline: Outline, east: F64, north: F64) -> Bool {
  var is_inside = false
  for index, (x, y) in outline {
    (next_x, next_y) = outline[(index + 1) % outline.size]
    if (F64(y) > north) == (F64(next_y) > north) { continue }
    crossing = F64(x) + (north - F64(y)) * F64(next_x - x) / F64(next_y - y)
    if crossing > east { is_inside = not is_inside }
  }

  is_inside
}

// Where the dots are in space once Greenwich has turned this far from the equinox.
pub fn dots(earth_rotation: F64) -> List<Point> {
  axes = plane.equator.turned(earth_rotation)
  land_dots.map(dot => axes.zero * dot.x + axes.quarter * dot.y + plane.north * dot.z)
}

expect is_land(2.3, 48.9) and is_land(-60.0, -3.1) and is_land(133.9, -23.7)
expect not is_land(-30.0, 30.0) and not is_land(51.0, 41.0)

test "about 29% of the globe is land" {
  expect (F64(land_dots.size) / F64(samples)).is_near(0.29, 0.02)
}

test "the land turns eastward" { expect dots(90.0)[100].y.is_near(land_dots[100].x, 1e-6) }
