// The sky as a flat chart, with the zenith in the middle and the horizon round the rim. As on a
// map, north is up and east is to the right.
import vectors { Vec2, vec2 }
import ../orbit/passes { Pass, Search }
import ../orbit/site { Look }

const horizon = 100.0

// A pass may last for days, and this is enough to draw even that smoothly.
const most_steps = 1000

pub fn ring(elevation: F64) -> F64 { horizon * (90.0 - elevation) / 90.0 }

pub fn place(look: Look) -> Vec2<F64> {
  angle = look.azimuth.to_radians()
  vec2(angle.sin(), -angle.cos()) * ring(look.elevation)
}

// An SVG path from the pass's first second, through its highest, to its last.
pub fn track(search: Search, pass: Pass) -> Text {
  seconds = steps(pass.first, pass.highest) + steps(pass.highest, pass.last)
  corners = seconds.map(second => place(search.look(second)))
  "M{corners.map(at => "{at.x.round_to(2)} {at.y.round_to(2)}").join("L")}"
}

fn steps(first: Int, last: Int) -> List<Int> {
  count = (last - first).clamp(1, most_steps)
  List.filled_by(count + 1, step => first + (last - first) * step / count)
}

expect steps(5, 5) == [5, 5] and steps(5, 8) == [5, 6, 7, 8]
expect steps(0, 259_200).size == 1001 and steps(0, 259_200).last() == 259_200
