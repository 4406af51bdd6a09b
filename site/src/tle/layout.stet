// Where each field is, and what each column may hold. Columns count from 1, as in the format's own
// description.

pub const line_width = 69

pub type Column = Int where 1 <= it <= line_width

// A pattern has a character for each column, which `slot` explains.
pub table Row | number: Int | pattern: Str {
  one         | 1           | "1 @___9U ?????aaa 99__9.99999999 z.99999999 s99999s9 s99999s9 ? ___99"
  two         | 2           | "2 @___9 __9.9999 __9.9999 9999999 __9.9999 __9.9999 _9.99999999____99"
}

pub table Field     | row: Row | first: Column | last: Column {
  line_one          | :one     | 1             | 1
  catalog_one       | :one     | 3             | 7
  classification    | :one     | 8             | 8
  launch            | :one     | 10            | 17
  epoch_year        | :one     | 19            | 20
  epoch_day         | :one     | 21            | 32
  first_derivative  | :one     | 34            | 43
  second_derivative | :one     | 45            | 52
  drag              | :one     | 54            | 61
  model             | :one     | 63            | 63
  set_number        | :one     | 65            | 68
  check_one         | :one     | 69            | 69
  line_two          | :two     | 1             | 1
  catalog_two       | :two     | 3             | 7
  inclination       | :two     | 9             | 16
  node              | :two     | 18            | 25
  eccentricity      | :two     | 27            | 33
  perigee           | :two     | 35            | 42
  mean_anomaly      | :two     | 44            | 51
  mean_motion       | :two     | 53            | 63
  revolutions       | :two     | 64            | 68
  check_two         | :two     | 69            | 69
}

pub fn Field.width(self) -> Int { @last - @first + 1 }

// No column belongs to two fields.
claim every a: Field {
  every b: Field {
    a == b or a.row != b.row or a.last < b.first or b.last < a.first
  }
}

// A field may be written wholly in one of these forms, in place of the one in its row's pattern. A
// 9 is any digit, and other characters stand for themselves.
table OtherForm          | field: Field       | pattern: Str {
  no_second_derivative   | :second_derivative | "        "
  no_drag                | :drag              | "        "
  no_set_number          | :set_number        | "    "
  no_revolutions         | :revolutions       | "     "
  long_second_derivative | :second_derivative | "99999-99"
  long_drag              | :drag              | "99999-99"
}

fn OtherForm.covers(self, row: Row, column: Column) -> Bool {
  @field.row == row and @field.first <= column <= @field.last
}

// Whether the field is written this way, for as far as the text goes.
fn OtherForm.is_used_in(self, text: [u8]) -> Bool {
  for column in @field.first..=min(@field.last, text.size) {
    (found, symbol) = (text[column - 1], @pattern[column - @field.first])
    if not (if symbol == '9' { found.is_digit() } else { found == symbol }) { return false }
  }

  true
}

pub type Slot =
  | exactly(u8)
  | digit
  | padded_digit   // It may be blank, but only until its number has begun.
  | catalog_start  // Catalog numbers past 99,999 begin with a letter.
  | digit_or_blank
  | letter_or_blank
  | sign
  | sign_or_zero
  | secrecy

pub fn slot(row: Row, column: Column) -> Slot {
  symbol = row.pattern[column - 1]
  match symbol {
    '9' => :digit
    '_' => :padded_digit
    '@' => :catalog_start
    '?' => :digit_or_blank
    'a' => :letter_or_blank
    's' => :sign
    'z' => :sign_or_zero
    'U' => :secrecy
    else => :exactly(symbol)
  }
}

// Whether the text reaches this column, and has something there that belongs.
pub fn fits(row: Row, text: [u8], column: Column) -> Bool {
  found = text.get(column - 1) else return false
  if OtherForm.all.any(form => form.covers(row, column) and form.is_used_in(text)) { return true }
  match slot(row, column) {
    :exactly(wanted) => found == wanted
    :digit => found.is_digit()
    :padded_digit => found.is_digit() or (found == ' ' and not has_number_begun(row, text, column))
    :catalog_start => found is ' ' | '0'..='9' | 'A'..='H' | 'J'..='N' | 'P'..='Z'
    :digit_or_blank => found is ' ' | '0'..='9'
    :letter_or_blank => found is ' ' | 'A'..='Z'
    :sign => found is ' ' | '+' | '-'
    :sign_or_zero => found is ' ' | '+' | '-' | '0'
    :secrecy => found is 'U' | 'C' | 'S'
  }
}

fn has_number_begun(row: Row, text: [u8], column: Column) -> Bool {
  column > 1 and slot(row, column - 1) is :padded_digit | :catalog_start and text[column - 2] != ' '
}

test "the columns between fields are the ones that have to be blank" {
  row = each(Row.one, Row.two)
  expect row.pattern.size == line_width
  for column in 1..=line_width {
    is_in_field = Field.all.any(field => field.row == row and field.first <= column <= field.last)
    expect is_in_field == (slot(row, column) != :exactly(' '))
  }
}
