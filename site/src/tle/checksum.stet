// A line's last column is a check on the 68 before it.

pub type Digit = Int where 0 <= it <= 9

// What one character adds to its line's sum.
pub fn weight(character: u8) -> Digit {
  match character {
    '0'..='9' => Int(character - '0')
    '-' => 1
    else => 0
  }
}

// The rule as the format words it: add up the digits, and then count the minus signs.
pub spec fn digits_and_minuses(columns: [u8]) -> Int {
  columns.sum(c => if '0' <= c <= '9' { Int(c) - 48 } else { 0 }) + columns.count(c => c == '-')
}

pub spec fn ends_in_its_sum(line: [u8]) -> Bool {
  line.size == 69 and Int(line[68]) - 48 == digits_and_minuses(line[..68]) % 10
}

pub fn digit_sum(columns: [u8]) -> Int {
  claim result == digits_and_minuses(columns)

  var sum = 0
  for character in columns { sum += weight(character) }
  sum
}

pub fn check_digit(columns: [u8]) -> Digit {
  claim result == digits_and_minuses(columns) % 10

  digit_sum(columns) % 10
}

// This is the harm that the digit is there to prevent.
pub proof fn one_wrong_digit_never_passes(columns: [u8], at: Int, typo: u8) {
  require 0 <= at < columns.size
  require columns[at].is_digit() and typo.is_digit() and typo != columns[at]
  claim digits_and_minuses(columns.with_item_at(at, typo)) % 10 != check_digit(columns)
}

expect check_digit("1 25544U 98067A   08264.51782528 -.00002182  00000-0 -11606-4 0  292") == 7
expect check_digit("2 08195  64.1586 279.0717 6877146 264.7651  20.2257  2.0049138322565") == 6
expect digit_sum("--9") == 11
expect digit_sum("+. AZ") == 0
