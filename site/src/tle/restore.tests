import ../examples { Example }
import ./paste

// What's implied is put in brackets.
fn marked(field: Field, written: Str) -> Text {
  original = Example.station.satellite().set
  line = original.line(field.row).text()
  changed = "{line[..field.first - 1]}{written}{line[field.last..]}"
  set = paste.decode(Example.station.text().replace(line, changed)).set
  restore(set, field)
    .map(piece => if piece.is_implied { "[{piece.text}]" } else { piece.text })
    .join("")
}

test "points and powers of ten are restored, with both of their signs" {
  expect marked(:eccentricity, "0006703") == "[0.]0006703"
  expect marked(:drag, "-11606-4") == "−[0.]11606[×10]⁻⁴"
  expect marked(:drag, " 12345+1") == "[0.]12345[×10]¹"
  expect marked(:second_derivative, "+26967-3") == "[0.]26967[×10]⁻³"
  expect marked(:first_derivative, "-.00002182") == "−[0].00002182"
  expect marked(:first_derivative, "0.00002182") == "[0].00002182"
}

test "centuries are restored, but a launch that isn't given isn't made up" {
  expect marked(:epoch_year, "08") == "[20]08"
  expect marked(:launch, "57001B  ") == "[19]57[-]001B"
  expect marked(:launch, "56001ABC") == "[20]56[-]001ABC"
  expect marked(:launch, "57  1  B") == "[19]57[-00]1B"
  expect marked(:launch, "        ") == ""
}

type Mantissa = Int where 0 <= it <= 99_999

test "a two-digit exponent is restored in either field" (mantissa: Mantissa) {
  field = each(Field.second_derivative, Field.drag)
  five = mantissa.zero_pad(5)
  for (written, power) in [
    ("01", "⁻¹"), ("05", "⁻⁵"), ("10", "⁻¹⁰"), ("23", "⁻²³"), ("99", "⁻⁹⁹"),
  ] {
    expect marked(field, "{five}-{written}") == "[0.]{five}[×10]{power}"
  }
}

test "no field that can be blank is then shown as a number" {
  for field in Field.all {
    shown = marked(field, " ".repeat(field.width())) catch _ { "refused" }
    expect shown == match field {
      :second_derivative | :drag | :set_number | :revolutions => "not given"
      :launch | :model => ""
      else => "refused"
    }
  }
}

test "a zero isn't taken for a blank" {
  expect marked(:drag, " 00000 0") == "[0.]00000[×10]⁰"
  expect marked(:set_number, "   0") == "0" and marked(:revolutions, "    0") == "0"
}

test "every exponent that can be written is restored as its number" {
  field = each(Field.second_derivative, Field.drag)
  raised = "⁻⁰¹²³⁴⁵⁶⁷⁸⁹".char_list()
  for power in -99..=9 {
    expected = "{power}".bytes
      .map(byte => "{raised["-0123456789".find(byte) else panic("not a digit")]}")
      .join("")
    var spellings = List<Text>()
    if power >= 0 { spellings += [" 12345 {power}", " 12345+{power}"] }
    if -9 <= power <= 0 { spellings.push(" 12345-{-power}") }
    if power <= 0 { spellings.push("12345-{(-power).zero_pad(2)}") }
    for written in spellings { expect marked(field, written) == "[0.]12345[×10]{expected}" }
  }
}
