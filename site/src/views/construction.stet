// Kepler's construction, seen square on, with perigee to the right. M and E are measured on the
// circle around the ellipse, and the satellite is straight above or below E.
import vectors { Vec2, vec2 }
import ../orbit/position { Position }

const radius = 100.0
const middle: Vec2<F64> = vec2(0.0, 0.0)

fn on_circle(degrees: F64) -> Vec2<F64> {
  vec2(degrees.to_radians().cos(), -degrees.to_radians().sin()) * radius
}

pub view Construction(eccentricity: F64, position: Position) {
  squash = (1.0 - eccentricity * eccentricity).sqrt()
  earth = vec2(radius * eccentricity, 0.0)
  eccentric = on_circle(position.eccentric_anomaly)
  satellite = vec2(eccentric.x, eccentric.y * squash)

  <svg
    viewBox="-125 -112 250 224"
    role="img"
    aria-label="The mean, eccentric and true anomalies on the ellipse"
  >
    <circle class="scaffold" r={radius}/>
    <line class="scaffold" x1={-radius} x2={radius}/>
    <line class="scaffold" x1={eccentric.x} y1={eccentric.y} x2={eccentric.x}/>
    <ellipse rx={radius} ry={radius * squash}/>
    <Hand
      kind="mean"
      from={middle}
      to={on_circle(position.mean_anomaly)}
      degrees={position.mean_anomaly}
      size={0.4}
    />
    <Hand
      kind="eccentric"
      from={middle}
      to={eccentric}
      degrees={position.eccentric_anomaly}
      size={0.27}
    />
    <Hand kind="true" from={earth} to={satellite} degrees={position.true_anomaly} size={0.15}/>
    <circle class="earth" cx={earth.x} r="5"/>
  </svg>
}

// A line, and the wedge of the angle that it has turned through. `size` is a share of the radius.
view Hand(kind: Literal, from: Vec2<F64>, to: Vec2<F64>, degrees: F64, size: F64) {
  reach = radius * size
  end = from + on_circle(degrees) * size

  <g class="hand {kind}">
    <path d="M{from.x} {from.y}h{reach}A{reach} {reach} 0 {Int(degrees > 180.0)} 0 {end.x} {end.y}Z"/>
    <line x1={from.x} y1={from.y} x2={to.x} y2={to.y}/>
    <circle cx={to.x} cy={to.y} r="3.5"/>
  </g>
}
