// The Earth as this page models it: a sphere with WGS 84's equatorial radius and gravity.

// Lengths are in kilometers.
pub const radius = 6378.137

// This is μ, the Earth's mass times the constant of gravitation, in km³/s².
pub const gravity = 398_600.4418

// Nothing stays in orbit for long below this altitude.
pub const edge_of_space = 100.0
