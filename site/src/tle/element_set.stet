// Two aligned lines that describe one satellite, with numbers that make sense.
import time
import ./checksum
import ./format
import ./layout { Field, Row }
import ./line { Line, digits }

// Numbers are kept as the whole numbers that their digits spell, so nothing is rounded.
pub const angle_units = 10_000
pub const eccentricity_units = 10_000_000
pub const mean_motion_units = 100_000_000
const day_units = 100_000_000
const decay_units = 100_000_000

pub type Eccentricity = Int where 0 <= it < eccentricity_units
pub type MeanMotion = Int where 0 < it < 100 * mean_motion_units

pub type Nonsense = different_satellites | out_of_range(Field)

pub type ElementSet {
  pub readonly one: Line,
  pub readonly two: Line,
  pub readonly eccentricity: Eccentricity,
  pub readonly mean_motion: MeanMotion,
}
  claim @one.row == :one and @two.row == :two
  claim @eccentricity == format.eccentricity(@two.columns)
  claim @mean_motion == format.mean_motion(@two.columns)

pub fn ElementSet.new(one: Line, two: Line) -> ElementSet {
  require one.row == :one and two.row == :two
  claim if succeeds { result.one == one and result.two == two }
  claim succeeds == format.makes_sense(one.columns, two.columns)
  claim never panics

  if catalog_number(one) != catalog_number(two) { fail Nonsense.different_satellites }
  for field in Field.all {
    most = highest(field) else continue
    written = if field.row == :one { one.written(field) } else { two.written(field) }
    if digits(written) > most { fail Nonsense.out_of_range(field) }
  }

  eccentricity = Eccentricity.of(digits(two.written(:eccentricity)))
    else fail Nonsense.out_of_range(:eccentricity)
  mean_motion =
    MeanMotion.of(digits(two.written(:mean_motion))) else fail Nonsense.out_of_range(:mean_motion)
  ElementSet { one, two, eccentricity, mean_motion }
}

// Some fields have room for numbers that mean nothing. An angle may have been rounded up to 360.
table highest(field: Field) -> Int? {
  :epoch_day                         => 367 * day_units - 1
  :inclination                       => 180 * angle_units
  :node or :perigee or :mean_anomaly => 360 * angle_units
  else                               => none
}

pub fn ElementSet.line(self, row: Row) -> read Line {
  if row == :one { @one } else { @two }
}

pub fn ElementSet.written(self, field: Field) -> Text {
  @line(field.row).written(field).utf8_lossy()
}

// Whether this is a number that the set leaves out, which isn't the same as its being zero.
pub fn ElementSet.omits(self, field: Field) -> Bool {
  field is :second_derivative | :drag | :set_number | :revolutions and @written(field).is_blank()
}

pub fn ElementSet.number(self, field: Field) -> Int { digits(@line(field.row).written(field)) }

pub fn ElementSet.degrees(self, field: Field) -> F64 { F64(@number(field)) / F64(angle_units) }

// Half the rate at which the mean motion is changing, in rev/day².
pub fn ElementSet.decay(self) -> F64 { F64(@decay_number()) / F64(decay_units) }

// The same, as the whole number that its sign and digits spell.
pub fn ElementSet.decay_number(self) -> Int {
  claim result == format.decay(@one.columns)

  size = @number(:first_derivative)
  if @one.written(:first_derivative)[0] == '-' { -size } else { size }
}

// The lines whose check digit is wrong.
pub fn ElementSet.failed_checks(self) -> List<Row> {
  claim every row: Row { result.has(row) == not @line(row).check().passes() }
  claim result.has(:one) == not checksum.ends_in_its_sum(@one.columns)
  claim result.has(:two) == not checksum.ends_in_its_sum(@two.columns)

  Row.all.filter(row => not @line(row).check().passes())
}

// The first satellite flew in 1957, so that's where two-digit years turn over.
pub fn full_year(two_digits: Int) -> Int {
  two_digits + (if two_digits < 57 { 2000 } else { 1900 })
}

pub fn ElementSet.epoch(self) -> Moment {
  new_year = time.Date.of(full_year(@number(:epoch_year)), 1, 1) else panic("a year has two digits")

  // January 1 is day 1, and a hundred-millionth of a day is exactly 864 microseconds.
  new_year.start_of_day() + 864us * (@number(:epoch_day) - day_units)
}

// A leading letter stands for 10 to 33. I and O are skipped, since they look like digits.
pub fn catalog_number(of: Line) -> Int {
  written = of.written(:catalog_one)
  letter = "ABCDEFGHJKLMNPQRSTUVWXYZ".find(written[0]) else return digits(written)
  (letter + 10) * 10_000 + digits(written)
}
