// What the picture adds to show the selected field at work.
import ../orbit/ellipse { Ellipse }
import ../orbit/kepler
import ../orbit/plane { Plane, Point, center, equator }
import ../orbit/position { Position }
import ../tle/layout { Field }
import ../words/figures { degrees, kilometers }
import ./paths { arc, straight }
import ./scene { Shape, dial_radius }

const beads = 24

pub fn shapes(position: Position, field: Field) -> List<Shape> {
  ellipse = position.ellipse
  radius = dial_radius(ellipse)
  match field {
    :inclination => hinge(ellipse) + orbit_plane(ellipse) + tilt(ellipse)
    :node => hinge(ellipse) + node_label(ellipse) + wedge("Ω", equator, radius, ellipse.node)
    :perigee => orbit_plane(ellipse)
      + node_label(ellipse)
      + wedge("ω", ellipse.plane_from_node(), radius, ellipse.perigee)
    :mean_anomaly => orbit_plane(ellipse)
      + swept_area(position)
      + angle("M", ellipse.plane_from_perigee(), radius, ellipse.mean_anomaly)
    :eccentricity => offset_center(ellipse)
    :mean_motion => pace(ellipse)
    :epoch_year | :epoch_day => wedge("Greenwich", equator, radius, position.earth_rotation)
    else => []
  }
}

// The words that go with the highlight, if it has any.
pub fn caption(position: Position, field: Field) -> Text? {
  for shape in shapes(position, field) {
    if shape.class == "lit" and shape.mark is :label(_, text) { return text }
  }

  none
}

// The direction from which a field's highlight has its true shape.
pub fn face_on(ellipse: Ellipse, field: Field) -> Point {
  match field {
    :inclination => equator.direction(ellipse.node)
    :node | :epoch_year | :epoch_day => equator.pole()
    else => ellipse.plane_from_node().pole()
  }
}

// The two sides and the arc of an angle at the Earth's center.
fn angle(name: Str, within: Plane, radius: F64, size: F64) -> List<Shape> {
  end = within.direction(size) * radius
  [
    Shape("side", :curve(straight(center, within.zero * radius))),
    Shape("side", :curve(straight(center, end))),
    Shape("lit", :curve(arc(within, radius, degrees: size))),
    Shape("lit", :dots([end])),
    Shape("lit", :label(within.direction(size / 2.0) * radius, "{name} = {degrees(size)}")),
  ]
}

fn wedge(name: Str, within: Plane, radius: F64, size: F64) -> List<Shape> {
  [Shape("lit", :fan(arc(within, radius, degrees: size)))] + angle(name, within, radius, size)
}

fn node_on_dial(ellipse: Ellipse) -> Point {
  equator.direction(ellipse.node) * dial_radius(ellipse)
}

fn node_label(ellipse: Ellipse) -> List<Shape> {
  [Shape("side", :label(node_on_dial(ellipse), "node"))]
}

// The line where the orbit's plane cuts the equator's.
fn hinge(ellipse: Ellipse) -> List<Shape> {
  [Shape("guide", :curve(straight(-node_on_dial(ellipse), node_on_dial(ellipse))))]
}

fn orbit_plane(ellipse: Ellipse) -> List<Shape> {
  rim = arc(ellipse.plane_from_node(), dial_radius(ellipse))
  [Shape("guide", :fan(rim)), Shape("guide", :curve(rim))]
}

// The angle between the two planes, drawn where their rims cross.
fn tilt(ellipse: Ellipse) -> List<Shape> {
  corner = node_on_dial(ellipse)
  across_hinge = plane.meridian(ellipse.node + 90.0)
  rim = arc(across_hinge, 0.45 * dial_radius(ellipse), degrees: ellipse.inclination)
    .map(point => corner + point)
  [
    Shape("lit", :patch([corner] + rim)),
    Shape("side", :curve(straight(corner, rim[0]))),
    Shape("side", :curve(straight(corner, rim[rim.size - 1]))),
    Shape("lit", :curve(rim)),
    Shape("lit", :dots([corner])),
    Shape("lit", :label(rim[rim.size / 2], "i = {degrees(ellipse.inclination)}")),
  ]
}

// The circle that the orbit would be with no eccentricity, and how far its center has moved.
fn offset_center(ellipse: Ellipse) -> List<Shape> {
  (perigee, apogee) = (ellipse.point(0.0), ellipse.point(180.0))
  middle = perigee.mix(apogee, 0.5)
  [
    Shape("guide", :curve(arc(ellipse.plane_from_node(), ellipse.semi_major_axis))),
    Shape("guide", :curve(straight(perigee, apogee))),
    Shape("lit", :curve(straight(center, middle))),
    Shape("lit", :dots([middle])),
    Shape("lit", :label(middle, "a·e = {kilometers(middle.length())}")),
  ]
}

// The semi-major axis, and beads at equal steps of time.
fn pace(ellipse: Ellipse) -> List<Shape> {
  (perigee, apogee) = (ellipse.point(0.0), ellipse.point(180.0))
  [
    Shape("lit", :curve(straight(perigee.mix(apogee, 0.5), apogee))),
    Shape("lit", :dots(List.filled_by(beads, index => bead(ellipse, index)))),
    Shape("lit", :label(perigee.mix(apogee, 0.65), "a = {kilometers(ellipse.semi_major_axis)}")),
  ]
}

// The first bead is at the satellite, and they all lie on the ellipse as it is at that time.
fn bead(ellipse: Ellipse, index: Int) -> Point {
  mean_anomaly = (ellipse.mean_anomaly + 360.0 * F64(index) / F64(beads)).floor_mod(360.0)
  guesses = kepler.solve(mean_anomaly.to_radians(), ellipse.eccentricity)
  ellipse.point(guesses[guesses.size - 1].angle.to_degrees())
}

// What the line to the satellite has swept since perigee, which is M / 360° of the whole ellipse.
fn swept_area(position: Position) -> List<Shape> {
  [Shape("lit", :fan(scene.stretch(position.ellipse, 0.0, position.eccentric_anomaly)))]
}
