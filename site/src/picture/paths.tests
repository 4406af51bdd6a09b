import vectors { vec3 }
import ./camera { Camera }

const lens = Camera { east: 0.0, north: 0.0 }.lens(0.001)

test "a line is split where it goes behind the Earth" {
  behind = [-20.0, -10.0, 1.0, 10.0, 20.0].map(y => vec3(-9000.0, y * 1000.0, 1000.0))
  expect curve(lens, behind)
    == Split { seen: "M-20 -1L-10 -1M10 -1L20 -1", hidden: "M-10 -1L1 -1L10 -1" }
  expect dots(lens, behind[1..4]) == "M-10 -1h0M10 -1h0"
}

test "a line that's underground is split where it passes to the far side" {
  inside = [2.0, 1.0, -1.0, -2.0].map(x => vec3(x * 1000.0, x * 2000.0, 1000.0))
  expect tunnel(lens, inside) == Split { seen: "M4 -1L2 -1", hidden: "M2 -1L-2 -1L-4 -1" }
}

test "only the near side of a fan is drawn over the globe" {
  expect near_fan(lens, arc(plane.equator.turned(100.0), 9000.0, degrees: 160.0)) == ""
  expect near_fan(lens, arc(plane.equator, 9000.0)).count("Z") == 2
}

expect steps(0.0) == [0.0, 0.0] and steps(3.0) == [0.0, 1.5, 3.0]
