// One line of an element set, read strictly by column.
import ./checksum { Digit }
import ./format
import ./layout { Column, Field, Row, line_width }

// A Line can only be made from text that has every character in its proper column.
pub type Line { pub readonly row: Row, pub readonly columns: List<u8> }
  claim is_aligned(@row, @columns)

pub spec fn is_aligned(row: Row, text: [u8]) -> Bool {
  if row == :one { format.is_line_one(text) } else { format.is_line_two(text) }
}

// The pattern takes every line that the format allows, and no other.
pub proof fn pattern_is_the_format(row: Row, text: [u8]) {
  require text.size == 69
  claim is_aligned(row, text) == every column in 1..=69 { layout.fits(row, text, column) }
}

// The first column that's missing, or that holds something out of place.
pub fn first_misfit(row: Row, text: [u8]) -> Column? {
  claim (result is none) == every column in 1..=69 { layout.fits(row, text, column) }
  claim if result is some(column) { not layout.fits(row, text, column) }
  claim if result is some(column) {
    every earlier in 1..column { layout.fits(row, text, earlier) }
  }

  for column in 1..=line_width {
    if not layout.fits(row, text, column) { return column }
  }

  none
}

pub fn Line.of(row: Row, text: [u8]) -> Line? {
  claim (result is not none) == is_aligned(row, text)
  claim if result is some(line) { line.row == row and line.columns == text }

  if text.size != line_width { return none }
  proof pattern_is_the_format(row, text)
  if first_misfit(row, text) is not none { return none }
  Line { row, columns: text }
}

// The field's columns, exactly as they're written.
pub fn Line.written(self, field: Field) -> [u8] { @columns[field.first - 1..field.last] }

pub fn Line.text(self) -> Text { @columns.utf8_lossy() }

pub data Check { sum: Int, stated: Digit }

pub fn Check.computed(self) -> Int { @sum % 10 }

pub fn Check.passes(self) -> Bool {
  claim result == (@sum % 10 == @stated)

  @computed() == @stated
}

pub fn Line.check(self) -> Check {
  claim result.sum == checksum.digits_and_minuses(@columns[..68])
  claim result.stated == Int(@columns[68]) - 48

  last = line_width - 1
  Check { sum: checksum.digit_sum(@columns[..last]), stated: checksum.weight(@columns[last]) }
}

// The number that a field's digits spell, passing over its point, sign and padding.
pub fn digits(text: [u8]) -> Int {
  claim result == format.spelled(text)

  var number = 0
  for done, character in text {
    invariant number == format.spelled(text[..done])

    if character.is_digit() { number = number * 10 + Int(character - '0') }
  }

  number
}

pub fn count_digits(text: Str) -> Int { text.bytes.count(character => character.is_digit()) }

// The line with one field rewritten, and a new check digit. It's none if the text doesn't fit
// there.
pub fn Line.rewritten(self, field: Field, text: [u8]) -> Line? {
  // A new check digit never covers up a mistake that was already in the line.
  claim if not @check().passes() { result is none }
  claim if result is some(line) { line.row == @row and line.check().passes() }
  claim if result is some(line) {
    every column in 1..69 {
      line.columns[column - 1]
        == if field.first <= column <= field.last {
          text[column - field.first]
        } else {
          @columns[column - 1]
        }
    }
  }

  if not @check().passes() or text.size != field.width() { return none }
  var columns = concat([@columns[..field.first - 1], text, @columns[field.last..]])
  last = line_width - 1
  columns[last] = '0' + u8(checksum.check_digit(columns[..last]))
  Line.of(@row, columns)
}
