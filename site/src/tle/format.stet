// The format, described a second time for the claims to judge the code by. It imports nothing and
// spells out its own columns, so that a slip in the code can't change it too. Keep it that way.

// The lines of a paste that count, each without the spaces after it.
pub spec fn written_lines(text: Str) -> [Str] {
  text.lines().filter(line => not line.is_blank()).map(line => line.trim_end())
}

pub spec fn is_set(one: [u8], two: [u8]) -> Bool {
  is_line_one(one) and is_line_two(two) and makes_sense(one, two)
}

// A name that couldn't be taken for a line of elements.
pub spec fn is_plain_name(line: Str) -> Bool {
  unindented = line.trim_start()
  not has_elements(line) and not unindented.starts_with("1 ") and not unindented.starts_with("2 ")
}

// Text like this is never a name.
pub spec fn has_elements(text: [u8]) -> Bool { digit_count(text) >= 30 or has_line_one(text) }

// Whether all of some line 1 is in the text, however it's spaced.
pub spec fn has_line_one(text: [u8]) -> Bool {
  any line: List<u8> {
    is_line_one(line) and unspaced(text).contains(unspaced(line))
  }
}

// Anything but ASCII's visible characters counts as spacing, as a tab or a no-break space does.
pub spec fn unspaced(text: [u8]) -> [u8] { text.filter(c => '!' <= c <= '~') }

// This is true of line 1 or 2 once each of its runs of spaces has become one space. It's
// also true of a line that never had a run, and has lost something else.
pub spec fn is_collapsed(text: [u8], line_number: Int) -> Bool {
  text.size < 69
    and at(text, 1) == 48 + line_number
    and holds(text, 2, " ")
    and not text.contains("  ")
    and every character in text { ' ' <= character <= '~' }
}

// So a line whose spaces alone were damaged can't be a name.
pub proof fn respaced_lines_have_elements(line: [u8], respaced: [u8]) {
  require is_line_one(line) or is_line_two(line)
  require unspaced(respaced) == unspaced(line)
  claim has_elements(respaced)

  if is_line_two(line) {
    counts_run(line, 0, 13, 16)
    counts_run(line, 16, 22, 25)
    counts_run(line, 25, 27, 33)
    counts_run(line, 33, 39, 42)
    counts_run(line, 42, 48, 51)
    counts_run(line, 51, 56, 63)
    spacing_has_no_digits(line)
  } else {
    prove appears_at(unspaced(respaced), unspaced(line), 0)
  }
}

proof fn spacing_has_no_digits(text: [u8]) {
  claim digit_count(unspaced(text)) == digit_count(text)
}

// A run of digits adds its length to those in the columns that are already `counted`.
proof fn counts_run(text: [u8], counted: Int, first: Int, last: Int) {
  require 0 <= counted < first <= last <= text.size and has_digits(text, first, last)
  claim digit_count(text[..last]) >= digit_count(text[..counted]) + last - first + 1

  if first < last { counts_run(text, counted, first, last - 1) }
}

pub spec fn digit_count(text: [u8]) -> Int { text.count(c => '0' <= c <= '9') }

pub spec fn is_line_one(text: [u8]) -> Bool {
  text.size == 69
    and holds(text, 1, "1")
    and (every gap in [2, 9, 18, 33, 44, 53, 62, 64] { holds(text, gap, " ") })
    and has_catalog_number(text)
    and holds(text, 8, "UCS")
    // The launch's year and number, and then its piece.
    and (every column in 10..=14 { has_digit(text, column) or holds(text, column, " ") })
    and (every column in 15..=17 { has_capital(text, column) or holds(text, column, " ") })
    // The epoch's year and day.
    and has_digits(text, 19, 20)
    and has_decimal(text, 21, point: 24, last: 32)
    // The mean motion's two derivatives, and the drag term.
    and holds(text, 34, " +-0")
    and holds(text, 35, ".")
    and has_digits(text, 36, 43)
    and (has_exponential(text, 45) or has_long_exponential(text, 45) or has_spaces(text, 45, 52))
    and (has_exponential(text, 54) or has_long_exponential(text, 54) or has_spaces(text, 54, 61))
    // The ephemeris type, the set's number and the check digit.
    and (has_digit(text, 63) or holds(text, 63, " "))
    and (has_padded_number(text, 65, 68) or has_spaces(text, 65, 68))
    and has_digit(text, 69)
}

pub spec fn is_line_two(text: [u8]) -> Bool {
  text.size == 69
    and holds(text, 1, "2")
    and (every gap in [2, 8, 17, 26, 34, 43, 52] { holds(text, gap, " ") })
    and has_catalog_number(text)
    // The inclination, the node and the eccentricity.
    and has_decimal(text, 9, point: 12, last: 16)
    and has_decimal(text, 18, point: 21, last: 25)
    and has_digits(text, 27, 33)
    // The argument of perigee, the mean anomaly and the mean motion.
    and has_decimal(text, 35, point: 38, last: 42)
    and has_decimal(text, 44, point: 47, last: 51)
    and has_decimal(text, 53, point: 55, last: 63)
    // The revolution number and the check digit.
    and (has_padded_number(text, 64, 68) or has_spaces(text, 64, 68))
    and has_digit(text, 69)
}

// Whether two lines are about one satellite, and have no number that's out of its range.
pub spec fn makes_sense(one: [u8], two: [u8]) -> Bool {
  number(one, 3, 7) == number(two, 3, 7)
    and (at(one, 3) == at(two, 3) or not (has_capital(one, 3) or has_capital(two, 3)))
    and number(one, 21, 32) < 367_0000_0000
    and number(two, 9, 16) <= 180_0000
    and number(two, 18, 25) <= 360_0000
    and number(two, 35, 42) <= 360_0000
    and number(two, 44, 51) <= 360_0000
    and mean_motion(two) > 0
}

// Line 1's decay, in hundred-millionths of a revolution a day each day.
pub spec fn decay(text: [u8]) -> Int {
  size = 10_000 * four_digits(text, 36) + four_digits(text, 40)
  if holds(text, 34, "-") { -size } else { size }
}

// Line 2's eccentricity, in ten-millionths.
pub spec fn eccentricity(text: [u8]) -> Int {
  1_000_000 * digit(text, 27)
    + 100_000 * digit(text, 28)
    + 10_000 * digit(text, 29)
    + four_digits(text, 30)
}

// Line 2's mean motion, in hundred-millionths of a revolution a day. Column 55 is its point.
pub spec fn mean_motion(text: [u8]) -> Int {
  whole = 10 * digit(text, 53) + digit(text, 54)
  100_000_000 * whole + 10_000 * four_digits(text, 56) + four_digits(text, 60)
}

// The number that any field's digits spell. Each is worth ten times the digit after it.
pub spec fn spelled(text: [u8]) -> Int {
  last = text.last() else return 0
  before = spelled(text[..text.size - 1])
  if '0' <= last <= '9' { 10 * before + Int(last) - 48 } else { before }
}

spec fn number(text: [u8], first: Int, last: Int) -> Int {
  if 1 <= first <= last <= text.size { spelled(text[first - 1..last]) } else { 0 }
}

spec fn four_digits(text: [u8], first: Int) -> Int {
  1000 * digit(text, first)
    + 100 * digit(text, first + 1)
    + 10 * digit(text, first + 2)
    + digit(text, first + 3)
}

// A space that pads a number counts as zero.
spec fn digit(text: [u8], column: Int) -> Int {
  if has_digit(text, column) { Int(at(text, column)) - 48 } else { 0 }
}

spec fn has_catalog_number(text: [u8]) -> Bool {
  has_padded_number(text, 3, 7)
    or (has_capital(text, 3) and not holds(text, 3, "IO") and has_digits(text, 4, 7))
}

// As in "-11606-4".
spec fn has_exponential(text: [u8], first: Int) -> Bool {
  holds(text, first, " +-")
    and has_digits(text, first + 1, first + 5)
    and holds(text, first + 6, " +-")
    and has_digit(text, first + 7)
}

// As in "87000-10".
spec fn has_long_exponential(text: [u8], first: Int) -> Bool {
  has_digits(text, first, first + 4)
    and holds(text, first + 5, "-")
    and has_digits(text, first + 6, first + 7)
}

spec fn has_decimal(text: [u8], first: Int, point: Int, last: Int) -> Bool {
  has_padded_number(text, first, point - 1)
    and holds(text, point, ".")
    and has_digits(text, point + 1, last)
}

// Any number of spaces, and then at least one digit.
spec fn has_padded_number(text: [u8], first: Int, last: Int) -> Bool {
  has_digit(text, last) and every column in first..last {
    holds(text, column, " ") or (has_digit(text, column) and has_digit(text, column + 1))
  }
}

spec fn has_digits(text: [u8], first: Int, last: Int) -> Bool {
  every column in first..=last { has_digit(text, column) }
}

spec fn has_spaces(text: [u8], first: Int, last: Int) -> Bool {
  every column in first..=last { holds(text, column, " ") }
}

spec fn has_digit(text: [u8], column: Int) -> Bool { '0' <= at(text, column) <= '9' }

spec fn has_capital(text: [u8], column: Int) -> Bool { 'A' <= at(text, column) <= 'Z' }

spec fn holds(text: [u8], column: Int, choices: [u8]) -> Bool { choices.has(at(text, column)) }

spec fn at(text: [u8], column: Int) -> u8 {
  if 1 <= column <= text.size { text[column - 1] } else { 0 }
}
