import math { pi }
import ../examples { Example }
import ../orbit/orbit { Orbit }

fn molniya() -> Orbit { Orbit(Example.molniya.satellite().set) }

fn ends_of_arc(field: Field) -> (Point, Point) {
  for shape in shapes(Position(molniya(), 0.0), field) {
    if shape.class == "lit" and shape.mark is :curve(points) {
      return (points[0], points[points.size - 1])
    }
  }

  panic("nothing is lit")
}

fn is_apart(a: Point, b: Point, expected: F64) -> Bool {
  a.cross(b).length().atan2(a.dot(b)).to_degrees().is_near(expected, 1e-6)
}

test "the node's arc runs from the equinox to where the ellipse crosses the equator going north" {
  (from, to) = ends_of_arc(:node)
  pole = molniya().at_epoch.point(0.0).cross(molniya().at_epoch.point(1.0))
  expect is_apart(from, equator.zero, 0.0) and is_apart(to, plane.north.cross(pole), 0.0)
}

test "the next arc goes on from there to perigee, and the mean anomaly from perigee" {
  expect is_apart(ends_of_arc(:perigee).0, ends_of_arc(:node).1, 0.0)
  expect is_apart(ends_of_arc(:perigee).1, molniya().at_epoch.point(0.0), 0.0)
  (from, to) = ends_of_arc(:mean_anomaly)
  expect is_apart(from, molniya().at_epoch.point(0.0), 0.0) and is_apart(from, to, 20.2257)
}

test "the inclination's arc rises from the equator's plane to the orbit's" {
  (from, to) = ends_of_arc(:inclination)
  corner = ends_of_arc(:node).1
  expect from.z == 0.0 and to.z > 0.0 and is_apart(from - corner, to - corner, 64.1586)
  expect is_apart(to, molniya().at_epoch.point(0.0).cross(molniya().at_epoch.point(90.0)), 90.0)
}

test "the shaded area is the mean anomaly's share of the ellipse" {
  :fan(rim) = swept_area(Position(molniya(), 0.0))[0].mark else panic("nothing is shaded")
  var area = 0.0
  for i in 1..rim.size { area += rim[i - 1].cross(rim[i]).length() / 2.0 }
  whole = pi * 26_566.73.powi(2) * (1.0 - 0.6877146.powi(2)).sqrt()
  expect (360.0 * area / whole).is_near(20.2257, 0.02)
}

test "days later, the beads are on the ellipse that has drifted, and start at the satellite" {
  position = Position(Orbit(Example.station.satellite().set), 250_000.0)
  pole = position.ellipse.plane_from_node().pole()
  expect (bead(position.ellipse, 0) - position.point).length() < 1e-6
  for index in 0..beads { expect bead(position.ellipse, index).dot(pole).abs() < 1e-6 }
}
