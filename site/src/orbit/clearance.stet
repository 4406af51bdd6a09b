// Whether an orbit passes inside the Earth. That's decided in whole numbers, straight from the
// line's digits, so that no rounding can let one through.
//
// The lowest point is a(1 − e) from the center, and Kepler's third law says that a³ = μ / n². So an
// orbit is inside a sphere of radius R just when μ(1 − e)³ < R³n².
import ../tle/element_set { Eccentricity, MeanMotion, eccentricity_units }

// A circle that skims the equator makes 17.04 revolutions a day. This is that number squared, in
// billionths, and rounded down so that any doubt raises the flag.
const skimming_motion_squared = 290_485_188_750

pub fn passes_inside_earth(eccentricity: Eccentricity, mean_motion: MeanMotion) -> Bool {
  // Every orbit that touches the Earth's 6,378.137 km is flagged, and none that clears it by 1 mm.
  claim if touches_earth(eccentricity, mean_motion) { result }
  claim if clears_earth(eccentricity, mean_motion) { not result }
  claim never panics

  gap = i128(eccentricity_units - eccentricity)
  motion = i128(mean_motion)
  skimming_motion_squared * (gap * gap * gap) <= 100_000_000_000_000 * (motion * motion)
}

pub spec fn touches_earth(eccentricity: Int, mean_motion: Int) -> Bool {
  reaches(eccentricity, mean_motion, 6_378_137_000, pi: 3_141_592_653_590)
}

pub spec fn clears_earth(eccentricity: Int, mean_motion: Int) -> Bool {
  not reaches(eccentricity, mean_motion, 6_378_137_001, pi: 3_141_592_653_589)
}

// This is μ(1 − e)³ ≤ R³n² in millimeters and seconds, multiplied through by its denominators. No
// whole number is π, so each claim gives it in trillionths, rounded against itself.
spec fn reaches(eccentricity: Int, mean_motion: Int, radius: Int, pi: Int) -> Bool {
  trillion = 1_000_000_000_000
  gravity = 398_600_441_800 * trillion
  gap = 10_000_000 - eccentricity
  gap_divisor = 10_000_000
  rate = 2 * pi * mean_motion
  rate_divisor = trillion * 100_000_000 * 86_400
  gravity * cube(gap) * rate_divisor * rate_divisor
    <= cube(radius) * rate * rate * cube(gap_divisor)
}

spec fn cube(n: Int) -> Int { n * n * n }

expect not passes_inside_earth(6703, 1_572_125_391)
expect passes_inside_earth(303_955, 1_646_015_938)
expect passes_inside_earth(0, 1_705_000_000) and not passes_inside_earth(0, 1_704_000_000)
expect passes_inside_earth(9_999_999, 1) and not passes_inside_earth(0, 1)
