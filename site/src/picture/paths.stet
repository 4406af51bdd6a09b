// Writes shapes in space as SVG paths, split where the Earth gets in the way.
import ../orbit/earth
import ../orbit/plane { Plane, Point }
import ./camera { Lens }

// Angles from 0 to `degrees`, close enough together to draw a smooth curve.
pub fn steps(degrees: F64) -> List<F64> {
  count = (degrees / 2.0).ceil().to_int_clamped(1, 180)
  List.filled_by(count + 1, step => degrees * F64(step) / F64(count))
}

pub fn arc(within: Plane, radius: F64, degrees: F64 = 360.0) -> List<Point> {
  steps(degrees).map(angle => within.direction(angle) * radius)
}

// A straight line needs many points too, since the Earth may hide any part of it.
pub fn straight(from: Point, to: Point) -> List<Point> {
  List.filled_by(61, step => from.mix(to, F64(step) / 60.0))
}

pub data Split { seen: Text = "", hidden: Text = "" }

pub fn curve(lens: Lens, points: [Point]) -> Split {
  split_curve(lens, points, point => lens.hides(point))
}

// A curve that's inside the Earth shows through the near half of it.
pub fn tunnel(lens: Lens, points: [Point]) -> Split {
  split_curve(lens, points, point => lens.depth(point) < 0.0)
}

fn split_curve(lens: Lens, points: [Point], hides: fn(Point) -> Bool) -> Split {
  var split = Split {}
  var was_hidden: Bool? = none
  for end in 1..points.size {
    is_hidden = hides(points[end - 1]) or hides(points[end])
    edit path = if is_hidden { split.hidden } else { split.seen }
    if was_hidden != is_hidden { path.add("M{place(lens, points[end - 1])}") }
    path.add("L{place(lens, points[end])}")
    was_hidden = is_hidden
  }

  split
}

// Round caps turn these empty lines into dots.
pub fn dots(lens: Lens, points: [Point]) -> Text {
  points.filter(point => not lens.hides(point)).map(point => "M{place(lens, point)}h0").join("")
}

// The whole of the flat shape between the Earth's center and a rim. It's drawn under the globe.
pub fn fan(lens: Lens, rim: [Point]) -> Text { polygon(lens, rim + [plane.center]) }

// The part of that shape that's above ground on the near side, which is drawn over the globe.
pub fn near_fan(lens: Lens, rim: [Point]) -> Text {
  var path = "", run = List<Point>()
  for index, point in rim {
    is_near = lens.depth(point) >= 0.0 and not lens.hides(point)
    if is_near { run.push(point) }
    if not is_near or index == rim.size - 1 {
      run.append(run.reversed().map(ground_below))
      path.add(polygon(lens, run))
      run.clear()
    }
  }

  path
}

pub fn ground_below(point: Point) -> Point { point.normalize_or_zero() * earth.radius }

pub fn polygon(lens: Lens, corners: [Point]) -> Text {
  if corners.is_empty() { return "" }
  "M{corners.map(corner => place(lens, corner)).join("L")}Z"
}

fn place(lens: Lens, point: Point) -> Text {
  at = lens.project(point)
  "{at.x.round_to(1)} {at.y.round_to(1)}"
}
