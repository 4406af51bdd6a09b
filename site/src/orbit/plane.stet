// Space is measured from the Earth's center, with x toward the March equinox and z toward north.
import vectors { Vec3, vec3 }

pub type Point = Vec3<F64>

pub const center: Point = vec3(0.0, 0.0, 0.0)
pub const north: Point = vec3(0.0, 0.0, 1.0)

// A plane through the center, with the directions of 0° and 90° in it.
pub data Plane { zero: Point, quarter: Point }

pub const equator = Plane { zero: vec3(1.0, 0.0, 0.0), quarter: vec3(0.0, 1.0, 0.0) }

pub fn Plane.direction(self, degrees: F64) -> Point {
  @zero * degrees.to_radians().cos() + @quarter * degrees.to_radians().sin()
}

// The same plane, with its angles counted from further round.
pub fn Plane.turned(self, degrees: F64) -> Plane {
  Plane { zero: @direction(degrees), quarter: @direction(degrees + 90.0) }
}

// The side from which its angles run counterclockwise.
pub fn Plane.pole(self) -> Point { @zero.cross(@quarter) }

// The upright plane this far east of the equinox. Its angles are latitudes.
pub fn meridian(degrees_east: F64) -> Plane {
  Plane { zero: equator.direction(degrees_east), quarter: north }
}

pub fn latitude(point: Point) -> F64 { point.z.atan2(point.xy().length()).to_degrees() }
