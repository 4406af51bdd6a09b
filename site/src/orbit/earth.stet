// The Earth as this page models it: a sphere with WGS 84's equatorial radius and gravity. Only a
// site is on the ellipsoid.

// Lengths are in kilometers.
pub const radius = 6378.137

// This is μ, the Earth's mass times the constant of gravitation, in km³/s².
pub const gravity = 398_600.4418

// This is J₂, which says how much the equator's bulge adds to that gravity.
pub const bulge = 0.001_082_63

// Nothing stays in orbit for long below this altitude.
pub const edge_of_space = 100.0

pub const seconds_a_day = 86_400.0

const noon_of_new_year_2000 = Moment.from_seconds(946_728_000)

// How many degrees east of the equinox Greenwich has turned, some seconds after a moment.
pub fn rotation(moment: Moment, seconds_later: F64) -> F64 {
  days = ((moment - noon_of_new_year_2000).float_seconds() + seconds_later) / seconds_a_day
  (280.460_618_37 + 360.985_647_366_29 * days).floor_mod(360.0)
}
