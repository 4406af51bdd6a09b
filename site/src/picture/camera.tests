import vectors { vec3 }

const over_equinox = Camera { east: 0.0, north: 0.0 }

test "north is up, and east is to the right" {
  expect (over_equinox.lens(2.0).project(vec3(9.0, 3.0, 4.0)) - vec2(6.0, -8.0)).length() < 1e-9
}

test "the near side follows a drag, and the picture never turns upside down" {
  moved = over_equinox.turned(10.0, 20.0).lens(1.0).project(vec3(1.0, 0.0, 0.0))
  expect moved.x > 0.0 and moved.y > 0.0
  expect over_equinox.turned(0.0, 500.0).north == 90.0
}

test "the Earth hides what's behind it or inside it" {
  lens = over_equinox.lens(1.0)
  expect lens.hides(vec3(-20_000.0, 6000.0, 0.0)) and lens.hides(vec3(6000.0, 0.0, 0.0))
  expect not lens.hides(vec3(-20_000.0, 6500.0, 0.0))
    and not lens.hides(vec3(earth.radius, 0.0, 0.0))
}
