// Puts back what the format leaves out to save columns: points, powers of ten, centuries and units.
import ./element_set { ElementSet }
import ./launch { Launch }
import ./layout { Field }
import ./line { digits }

pub data Piece { text: Text, is_implied: Bool }

const superscripts: List<Text> = ["⁰", "¹", "²", "³", "⁴", "⁵", "⁶", "⁷", "⁸", "⁹"]

pub fn restore(set: ElementSet, field: Field) -> List<Piece> {
  if set.omits(field) { return [given("not given")] }
  text = set.written(field)
  match field {
    :catalog_one | :catalog_two => [given("{element_set.catalog_number(set.one)}")]
    :launch => restore_launch(set)
    :epoch_year => restore_year(text)
    :first_derivative => [given(minus(text[0])), implied("0"), given(text[1..])]
    :second_derivative | :drag => restore_exponent(text)
    :inclination | :node | :perigee | :mean_anomaly => [given(text.trim()), implied("°")]
    :eccentricity => [implied("0."), given(text)]
    :mean_motion => [given(text.trim()), implied(" rev/day")]
    else => [given(text.trim())]
  }
}

pub fn restored_text(set: ElementSet, field: Field) -> Text {
  restore(set, field).map(piece => piece.text).join("")
}

fn restore_year(text: Str) -> List<Piece> {
  [implied("{element_set.full_year(digits(text)) / 100}"), given(text)]
}

fn restore_launch(set: ElementSet) -> List<Piece> {
  text = set.written(:launch)
  known = Launch.of(set) else return [given(text.trim())]
  zeros = "0".repeat(text[2..5].count(" "))
  restore_year(text[..2]) + [implied("-{zeros}"), given(text[2..5].trim() + known.piece)]
}

// "-11606-4" is a sign, five digits after an implied point, and a power of ten. "87000-10" gives up
// the first sign to make room for a longer power.
fn restore_exponent(text: Str) -> List<Piece> {
  unsigned = if text[0].is_digit() { text } else { text[1..] }
  power = superscript(unsigned[5..])
  [given(minus(text[0])), implied("0."), given(unsigned[..5]), implied("×10"), given(power)]
}

fn superscript(power: Str) -> Text {
  sign = if power[0] == '-' and digits(power) != 0 { "⁻" } else { "" }
  sign + "{digits(power)}".bytes.map(digit => superscripts[Int(digit - '0')]).join("")
}

fn minus(sign: u8) -> Text {
  if sign == '-' { "−" } else { "" }
}

fn given(text: Str) -> Piece { Piece { text, is_implied: false } }

fn implied(text: Str) -> Piece { Piece { text, is_implied: true } }
