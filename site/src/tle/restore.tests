import ../examples { Example }
import ./paste

// What's implied is put in brackets.
fn marked(field: Field, written: Str) -> Text {
  original = Example.station.satellite().set
  line = original.line(field.row).text()
  changed = "{line[..field.first - 1]}{written}{line[field.last..]}"
  set = paste.decode(Example.station.text().replace(line, changed)).set
  restore(set, field)
    .map(piece => if piece.is_implied { "[{piece.text}]" } else { piece.text })
    .join("")
}

test "points and powers of ten are restored, with both of their signs" {
  expect marked(:eccentricity, "0006703") == "[0.]0006703"
  expect marked(:drag, "-11606-4") == "−[0.]11606[×10]⁻⁴"
  expect marked(:drag, " 12345+1") == "[0.]12345[×10]¹"
  expect marked(:second_derivative, "+26967-3") == "[0.]26967[×10]⁻³"
  expect marked(:first_derivative, "-.00002182") == "−[0].00002182"
  expect marked(:first_derivative, "0.00002182") == "[0].00002182"
}

test "centuries are restored, but a launch that isn't given isn't made up" {
  expect marked(:epoch_year, "08") == "[20]08"
  expect marked(:launch, "57001B  ") == "[19]57[-]001B"
  expect marked(:launch, "56001ABC") == "[20]56[-]001ABC"
  expect marked(:launch, "57  1  B") == "[19]57[-00]1B"
  expect marked(:launch, "        ") == ""
}
