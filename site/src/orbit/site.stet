// A place at sea level on WGS 84's ellipsoid, and where the satellite is in its sky. Lengths are in
// kilometers, and angles in degrees.
import vectors { vec3 }
import ./earth
import ./plane { Point }
import ./position { Position }

const flattening = 1.0 / 298.257_223_563

// The square of the ellipsoid's polar radius, over that of its equator's.
const squash = (1.0 - flattening) * (1.0 - flattening)

// The latitude is a map's, which is the tilt of the ground and not the angle at the Earth's center.
pub data Site { latitude: F64, longitude: F64 }

// The azimuth runs from north through east.
pub data Look { azimuth: F64, elevation: F64, range: F64 }

// The direction that's straight up, once Greenwich has turned this far from the equinox.
pub fn Site.up(self, earth_rotation: F64) -> Point {
  plane.meridian(@longitude + earth_rotation).direction(@latitude)
}

pub fn Site.look(self, position: Position) -> Look {
  meridian = plane.meridian(@longitude + position.earth_rotation)
  up = meridian.direction(@latitude)
  east = plane.north.cross(meridian.zero)
  north = up.cross(east)

  // The ground's normal runs this far before it meets the Earth's axis.
  normal = earth.radius / (1.0 - (1.0 - squash) * up.z * up.z).sqrt()
  sight = position.point - vec3(up.x, up.y, up.z * squash) * normal
  (eastward, northward) = (sight.dot(east), sight.dot(north))
  Look {
    azimuth: eastward.atan2(northward).to_degrees().floor_mod(360.0),
    elevation: sight.dot(up)
      .atan2((eastward * eastward + northward * northward).sqrt())
      .to_degrees(),
    range: sight.length(),
  }
}

// The angles that are typed about a site.
pub table Angle    | least: F64 | most: F64 {
  latitude         | -90.0      | 90.0
  longitude        | -180.0     | 180.0
  lowest_elevation | 0.0        | 90.0
}

// Reads decimal degrees. They may have the minus sign and the degree sign that the page writes.
pub fn Angle.read(self, typed: Str) -> F64? {
  claim if result is some(degrees) { @least <= degrees <= @most }

  text = typed.trim().replace("−", "-")
  degrees = try (text.strip_suffix("°") else text).to_float()
  if @least <= degrees <= @most { degrees } else { none }
}
