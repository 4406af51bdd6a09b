// What the picture has in it, as shapes in space. Their colors are in views/drawing.css.
import ../orbit/earth
import ../orbit/ellipse { Ellipse }
import ../orbit/plane { Point, center, equator }
import ./camera { Camera }
import ./paths { arc, straight }

pub type Mark =
  | curve(List<Point>)
  | tunnel(List<Point>)  // A curve that's underground.
  | fan(List<Point>)     // The area between a rim and the Earth's center.
  | patch(List<Point>)   // An area that faces away from the Earth at its first corner.
  | dots(List<Point>)
  | label(Point, Text)

pub data Shape { class: Literal, mark: Mark }

pub fn Shape.new(class: Literal, take mark: Mark) -> Shape { Shape { class, mark } }

// The equator's plane is drawn as a dial, on which the angles are measured.
pub fn dial_radius(ellipse: Ellipse) -> F64 {
  max(1.55 * earth.radius, 0.55 * ellipse.apogee_radius())
}

pub data Ball { middle: Point, radius: F64 }

// Holds both the dial and the ellipse, so they fit the picture however it's turned.
pub fn bounds(ellipse: Ellipse) -> Ball {
  near = max(ellipse.perigee_radius(), dial_radius(ellipse))
  far = max(ellipse.apogee_radius(), dial_radius(ellipse))
  Ball {
    middle: ellipse.plane_from_perigee().zero * ((near - far) / 2.0),
    radius: (near + far) / 2.0,
  }
}

// From here the ascending node is on the near side, and the ellipse isn't edge on.
pub fn opening_view(ellipse: Ellipse) -> Camera {
  Camera {
    east: ellipse.node + (if ellipse.inclination < 110.0 { -35.0 } else { 35.0 }),
    north: 24.0,
  }
}

pub fn backdrop(ellipse: Ellipse, is_flagged: Bool) -> List<Shape> {
  dial(dial_radius(ellipse)) + track(ellipse, is_flagged)
}

fn dial(radius: F64) -> List<Shape> {
  pole = plane.north * max(1.3 * earth.radius, 0.45 * radius)
  [
    Shape("dial", :fan(arc(equator, radius))),
    Shape("dial", :curve(arc(equator, radius))),
    Shape("dial", :dots(List.filled_by(36, tick => equator.direction(F64(tick * 10)) * radius))),
    Shape("axis", :curve(straight(center, equator.zero * radius))),
    Shape("axis", :label(equator.zero * radius, "equinox")),
    Shape("axis", :curve(straight(plane.north * earth.radius, pole))),
    Shape("axis", :label(pole, "N")),
  ]
}

fn track(ellipse: Ellipse, is_flagged: Bool) -> List<Shape> {
  (perigee, apogee) = (ellipse.point(0.0), ellipse.point(180.0))
  buried = buried_angle(ellipse)
  var shapes: List<Shape> = [
    Shape("orbit", :curve(stretch(ellipse, buried, 360.0 - buried))),
    Shape("apsis", :dots([perigee, apogee])),
    Shape("apsis", :label(perigee, "perigee")),
    Shape("apsis", :label(apogee, "apogee")),
  ]
  if is_flagged {
    shapes.push(Shape("buried", :tunnel(stretch(ellipse, -buried, buried))))
    shapes.push(Shape("buried-name", :label(perigee, "underground")))
  }

  shapes
}

// How far to each side of perigee the ellipse is underground. It solves a(1 − e cos E) = R for E.
fn buried_angle(ellipse: Ellipse) -> F64 {
  if ellipse.lowest_altitude() >= 0.0 { return 0.0 }
  if ellipse.highest_altitude() <= 0.0 { return 180.0 }
  cosine = (1.0 - earth.radius / ellipse.semi_major_axis) / ellipse.eccentricity
  cosine.clamp(-1.0, 1.0).acos().to_degrees()
}

// The part of the ellipse between two eccentric anomalies.
pub fn stretch(ellipse: Ellipse, from: F64, to: F64) -> List<Point> {
  paths.steps(to - from).map(angle => ellipse.point(from + angle))
}

pub fn satellite(point: Point) -> List<Shape> {
  ground = paths.ground_below(point)
  [Shape("plumb", :curve(straight(ground, point))), Shape("plumb", :dots([ground]))]
}
