// What the picture adds to show the selected field at work.
import ../orbit/ellipse { Ellipse }
import ../orbit/kepler
import ../orbit/plane { Plane, Point, center, equator }
import ../orbit/position { Position }
import ../tle/layout { Field }
import ../words/figures { degrees, kilometers }
import ./paths { arc, straight }
import ./scene { Shape, dial_radius }

const beads = 24

pub fn shapes(position: Position, field: Field) -> List<Shape> {
  orbit = position.ellipse
  radius = dial_radius(orbit)
  match field {
    :inclination => hinge(orbit) + orbit_plane(orbit) + tilt(orbit)
    :node => hinge(orbit) + node_label(orbit) + wedge("Ω", equator, radius, orbit.node)
    :perigee => orbit_plane(orbit)
      + node_label(orbit)
      + wedge("ω", orbit.plane_from_node(), radius, orbit.perigee)
    :mean_anomaly => orbit_plane(orbit)
      + swept_area(position)
      + angle("M", orbit.plane_from_perigee(), radius, orbit.mean_anomaly)
    :eccentricity => offset_center(orbit)
    :mean_motion => pace(orbit)
    :epoch_year | :epoch_day => wedge("Greenwich", equator, radius, position.earth_rotation)
    else => []
  }
}

// The words that go with the highlight, if it has any.
pub fn caption(position: Position, field: Field) -> Text? {
  for shape in shapes(position, field) {
    if shape.class == "lit" and shape.mark is :label(_, text) { return text }
  }

  none
}

// The direction from which a field's highlight has its true shape.
pub fn face_on(orbit: Ellipse, field: Field) -> Point {
  match field {
    :inclination => equator.direction(orbit.node)
    :node | :epoch_year | :epoch_day => equator.pole()
    else => orbit.plane_from_node().pole()
  }
}

// The two sides and the arc of an angle at the Earth's center.
fn angle(name: Str, within: Plane, radius: F64, size: F64) -> List<Shape> {
  end = within.direction(size) * radius
  [
    Shape("side", :curve(straight(center, within.zero * radius))),
    Shape("side", :curve(straight(center, end))),
    Shape("lit", :curve(arc(within, radius, degrees: size))),
    Shape("lit", :dots([end])),
    Shape("lit", :label(within.direction(size / 2.0) * radius, "{name} = {degrees(size)}")),
  ]
}

fn wedge(name: Str, within: Plane, radius: F64, size: F64) -> List<Shape> {
  [Shape("lit", :fan(arc(within, radius, degrees: size)))] + angle(name, within, radius, size)
}

fn node_on_dial(orbit: Ellipse) -> Point { equator.direction(orbit.node) * dial_radius(orbit) }

fn node_label(orbit: Ellipse) -> List<Shape> {
  [Shape("side", :label(node_on_dial(orbit), "node"))]
}

// The line where the orbit's plane cuts the equator's.
fn hinge(orbit: Ellipse) -> List<Shape> {
  [Shape("guide", :curve(straight(-node_on_dial(orbit), node_on_dial(orbit))))]
}

fn orbit_plane(orbit: Ellipse) -> List<Shape> {
  rim = arc(orbit.plane_from_node(), dial_radius(orbit))
  [Shape("guide", :fan(rim)), Shape("guide", :curve(rim))]
}

// The angle between the two planes, drawn where their rims cross.
fn tilt(orbit: Ellipse) -> List<Shape> {
  corner = node_on_dial(orbit)
  across_hinge = plane.meridian(orbit.node + 90.0)
  rim = arc(across_hinge, 0.45 * dial_radius(orbit), degrees: orbit.inclination)
    .map(point => corner + point)
  [
    Shape("lit", :patch([corner] + rim)),
    Shape("side", :curve(straight(corner, rim[0]))),
    Shape("side", :curve(straight(corner, rim[rim.size - 1]))),
    Shape("lit", :curve(rim)),
    Shape("lit", :dots([corner])),
    Shape("lit", :label(rim[rim.size / 2], "i = {degrees(orbit.inclination)}")),
  ]
}

// The circle that the orbit would be with no eccentricity, and how far its center has moved.
fn offset_center(orbit: Ellipse) -> List<Shape> {
  (perigee, apogee) = (orbit.point(0.0), orbit.point(180.0))
  middle = perigee.mix(apogee, 0.5)
  [
    Shape("guide", :curve(arc(orbit.plane_from_node(), orbit.semi_major_axis))),
    Shape("guide", :curve(straight(perigee, apogee))),
    Shape("lit", :curve(straight(center, middle))),
    Shape("lit", :dots([middle])),
    Shape("lit", :label(middle, "a·e = {kilometers(middle.length())}")),
  ]
}

// The semi-major axis, and beads at equal steps of time.
fn pace(orbit: Ellipse) -> List<Shape> {
  (perigee, apogee) = (orbit.point(0.0), orbit.point(180.0))
  [
    Shape("lit", :curve(straight(perigee.mix(apogee, 0.5), apogee))),
    Shape("lit", :dots(List.filled_by(beads, index => bead(orbit, index)))),
    Shape("lit", :label(perigee.mix(apogee, 0.65), "a = {kilometers(orbit.semi_major_axis)}")),
  ]
}

// The first bead is at the satellite, and they all lie on the ellipse as it is at that time.
fn bead(orbit: Ellipse, index: Int) -> Point {
  mean_anomaly = (orbit.mean_anomaly + 360.0 * F64(index) / F64(beads)).floor_mod(360.0)
  guesses = kepler.solve(mean_anomaly.to_radians(), orbit.eccentricity)
  orbit.point(guesses[guesses.size - 1].angle.to_degrees())
}

// What the line to the satellite has swept since perigee, which is M / 360° of the whole ellipse.
fn swept_area(position: Position) -> List<Shape> {
  [Shape("lit", :fan(scene.stretch(position.ellipse, 0.0, position.eccentric_anomaly)))]
}
