// Looks at the Earth's center from far away, with north up.
import vectors { Vec2, vec2 }
import ../orbit/earth
import ../orbit/plane { Point }

pub const least_zoom = 0.5
pub const most_zoom = 16.0

// The place in the sky that it looks from, in degrees east of the equinox and north of the equator.
pub data Camera { east: F64, north: F64, zoom: F64 = 1.0 }

// Moves the near side of the scene right and down, by so many degrees.
pub fn Camera.turned(self, right: F64, down: F64) -> Camera {
  Camera { east: @east - right, north: (@north + down).clamp(-90.0, 90.0), zoom: @zoom }
}

pub fn Camera.zoomed(self, factor: F64) -> Camera {
  Camera { ..self, zoom: (@zoom * factor).clamp(least_zoom, most_zoom) }
}

// Goes a `share` of the way, the short way round, to looking from a direction.
pub fn Camera.toward(self, direction: Point, share: F64) -> Camera {
  is_over_pole = direction.xy().length() < 1e-9
  east = if is_over_pole { @east } else { direction.y.atan2(direction.x).to_degrees() }
  eastward = (east - @east + 180.0).floor_mod(360.0) - 180.0
  @turned(-eastward * share, (plane.latitude(direction) - @north) * share)
}

// Turns kilometers in space into the picture's own units, in which y points down.
pub type Lens { right: Point, up: Point, toward_eye: Point, pub readonly scale: F64 }

pub fn Camera.lens(self, units_per_kilometer: F64) -> Lens {
  upright = plane.meridian(@east).turned(@north)
  Lens {
    right: plane.equator.direction(@east + 90.0),
    up: upright.quarter,
    toward_eye: upright.zero,
    scale: units_per_kilometer * @zoom,
  }
}

pub fn Lens.project(self, point: Point) -> Vec2<F64> {
  vec2(point.dot(@right), -point.dot(@up)) * @scale
}

// How much nearer the point is than the Earth's center.
pub fn Lens.depth(self, point: Point) -> F64 { point.dot(@toward_eye) }

// Whether a point is inside the Earth or behind it. One on the near surface can be seen.
pub fn Lens.hides(self, point: Point) -> Bool {
  nearest_in_line = point - @toward_eye * min(@depth(point), 0.0)
  nearest_in_line.length() < earth.radius - 0.001
}
