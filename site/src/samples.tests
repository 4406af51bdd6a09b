// Element sets for any test to use, with or without a page.
import ./examples { Example }

pub const station_one = "1 25544U 98067A   08264.51782528 -.00002182  00000-0 -11606-4 0  2927"
pub const station_two = "2 25544  51.6416 247.4627 0006703 130.5360 325.0288 15.72125391563537"

// The space station, with a decay and a mean motion that bring it down in 8 days.
pub const falling = """
  1 25544U 98067A   08264.51782528  .05000000  00000-0 -11606-4 0  2928
  2 25544  51.6416 247.4627 0006703 130.5360 325.0288 16.30000000563531
  """

// The space station's lines, under a name that makes them someone's own.
pub fn mine() -> Text { station_with("ISS (ZARYA)", "MINE") }

// These change one piece of an example's text, and leave its check digits as they were.
pub fn station_with(from: Str, to: Str) -> Text { Example.station.text().replace(from, to) }

pub fn molniya_with(from: Str, to: Str) -> Text { Example.molniya.text().replace(from, to) }

// Molniya with another eccentricity and mean motion, each as the number that its digits spell.
pub fn reshaped(eccentricity: Int, mean_motion: Int) -> Text {
  motion = mean_motion.zero_pad(10)
  molniya_with("6877146", eccentricity.zero_pad(7))
    .replace(" 2.00491383", "{motion[..2]}.{motion[2..]}")
}
