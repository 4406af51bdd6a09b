// How numbers are written for people.

// With commas, a real minus sign, and no sign on a number that rounds to zero.
pub fn decimal(number: F64, places: Int) -> Text {
  size = number.abs().to_fixed(places).with_commas()
  is_zero = size.bytes.all(character => character is '0' | '.')
  if number < 0.0 and not is_zero { "−{size}" } else { size }
}

pub fn kilometers(length: F64) -> Text { "{decimal(length, 1)} km" }

// For a length that's known not to be zero, however small it is.
pub fn some_kilometers(length: F64) -> Text {
  if decimal(length, 1) == "0.0" { "less than 0.1 km" } else { kilometers(length) }
}

pub fn degrees(angle: F64, places: Int = 2) -> Text { "{decimal(angle, places)}°" }

// One that rounds up to 360° is due north.
pub fn azimuth(angle: F64) -> Text {
  if degrees(angle, 1) == "360.0°" { "0.0°" } else { degrees(angle, 1) }
}

pub fn coordinates(latitude: F64, longitude: F64) -> Text {
  north_south = if latitude < 0.0 { "S" } else { "N" }
  east_west = if longitude < 0.0 { "W" } else { "E" }
  "{degrees(latitude.abs(), 1)} {north_south}, {degrees(longitude.abs(), 1)} {east_west}"
}

pub fn span(exact_seconds: F64) -> Text {
  seconds = exact_seconds.round().to_int() else panic("the longest period fits in an Int")
  (hours, minutes) = (seconds / 3600, seconds / 60 % 60)
  if hours >= 48 {
    return "{(hours / 24).with_commas()} d {hours % 24} h {minutes} min"
  }

  if hours > 0 {
    "{hours} h {minutes} min {seconds % 60} s"
  } else {
    "{minutes} min {seconds % 60} s"
  }
}

expect decimal(-1234.56, 1) == "−1,234.6" and decimal(-0.04, 1) == "0.0"
expect azimuth(359.94) == "359.9°" and azimuth(359.96) == "0.0°"
expect coordinates(-2.07, 82.99) == "2.1° S, 83.0° E"
expect span(59.6) == "1 min 0 s" and span(7199.7) == "2 h 0 min 0 s"
expect span(1_182_024.85) == "13 d 16 h 20 min"
