const first = "1 08195U 75081A   06176.33215444  .00000099  00000-0  11873-3 0   813"
const second = "2 08195  64.1586 279.0717 6877146 264.7651  20.2257  2.00491383225656"

fn sample(row: Row) -> Text {
  if row == :one { first } else { second }
}

test "fields that touch are told apart by their columns" {
  line = Line.of(:two, second) else panic("refused")
  expect line.written(:mean_motion) == " 2.00491383"
  expect digits(line.written(:mean_motion)) == 200_491_383
  expect line.written(:revolutions) == "22565"
  expect line.check() == Check { sum: 226, stated: 6 }
}

test "a line isn't read as the other one" {
  expect Line.of(:one, first) is not none
  expect Line.of(:two, first) is none and Line.of(:one, second) is none
}

test "a line that has lost any character is refused, even if it's padded back to width" {
  row = each(Row.one, Row.two)
  text = sample(row)
  for lost in 0..line_width {
    shorter = "{text[..lost]}{text[lost + 1..]}"
    expect Line.of(row, shorter) is none
    expect Line.of(row, "{shorter} ") is none
    expect Line.of(row, " {shorter}") is none
  }
}

test "a blank may pad a number, but not interrupt it" {
  expect first_misfit(:two, second.replace("279.", "  9.")) is none
  expect first_misfit(:two, second.replace("279.", "2 9.")) == 19
  expect first_misfit(:two, second.replace("08195", "8 195")) == 4
}

// Every number in these fills its field, so only its first digit can give way to a space.
const full_first = "1 25544U 98067ABC 08264.51782528 -.00002182 +12345-6 -11606-4 0 12927"
const full_second = "2 25544 151.6416 247.4627 0006703 130.5360 325.0288 15.72125391563537"

table allowed(row: Row, column: Int) -> Str {
  :one | 1                                    => "1"
  :two | 1                                    => "2"
  _    | 3                                    => " 0123456789ABCDEFGHJKLMNPQRSTUVWXYZ"
  :one | 2 or 9 or 18 or 33 or 44 or 53 or 62 or 64 => " "
  :one | 8                                    => "UCS"
  :one | 10..=14 or 21 or 63 or 65            => " 0123456789"
  :one | 15..=17                              => " ABCDEFGHIJKLMNOPQRSTUVWXYZ"
  :one | 24 or 35                             => "."
  :one | 34                                   => " +-0"
  :one | 45 or 51 or 54 or 60                 => " +-"
  :two | 2 or 8 or 17 or 26 or 34 or 43 or 52 => " "
  :two | 9 or 18 or 35 or 44 or 53 or 64      => " 0123456789"
  :two | 12 or 21 or 38 or 47 or 55           => "."
  _    | _                                    => "0123456789"
}

test "each column takes just what the format allows, and is the one blamed for anything else" {
  row = each(Row.one, Row.two)
  for column in 1..=69 {
    var text: List<u8> = if row == :one { full_first.bytes } else { full_second.bytes }
    for byte in 0..=255 {
      text[column - 1] = u8(byte)
      if allowed(row, column).bytes.has(u8(byte)) {
        expect Line.of(row, text) is not none
      } else {
        expect Line.of(row, text) is none and first_misfit(row, text) == column
      }
    }
  }
}

test digits {
  "0000000"     => 0
  "9999999"     => 9_999_999
  " 0.00000001" => 1
  "10.20304050" => 1_020_304_050
  "99.99999999" => 9_999_999_999
  "-.00002182"  => 2182
  "     "       => 0
}

// Where a full line stops fitting, once this is written in one of its fields.
fn misfit_with(field: Field, written: [u8]) -> Int? {
  full = if field.row == :one { full_first } else { full_second }
  first_misfit(field.row, concat([full[..field.first - 1], written, full[field.last..]]))
}

test "a field that's only partly blank is blamed for its first space that's out of place" {
  (field, written) = each(
    (Field.second_derivative, "-11606-4"),
    (Field.drag, "-11606-4"),
    (Field.set_number, "1292"),
    (Field.revolutions, "56353"),
  )
  expect misfit_with(field, " ".repeat(written.size)) is none
  for blanks in 0..(1 << written.size) - 1 {
    text =
      List.filled_by(written.size, at => if (blanks >> at) & 1 == 1 { ' ' } else { written[at] })
    stray = List.filled_by(text.size, at => at).find_where(at => {
      is_padding = text.size < 8 and at < text.size - 1 and text[..at].trim().is_empty()
      text[at] == ' ' and written[at] != '-' and not is_padding
    })

    expect misfit_with(field, text) == stray.map(at => field.first + at)
  }
}

test "a two-digit exponent needs five digits before it, and a minus sign" {
  field = each(Field.second_derivative, Field.drag)
  expect misfit_with(field, "87000-10") is none
  for written in [
    "87000+10", "87000 10", "87000010", "87 00-10", "87000- 1", "87000-1 ", "870000-1",
  ] {
    expect misfit_with(field, written) == field.first
  }

  expect misfit_with(field, each(" 7000-10", "-7000-10")) == field.first + 5
}
