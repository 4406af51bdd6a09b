// The international designator. Older sets pad its number with spaces, and put its piece on the
// right.
import ./element_set { ElementSet }

// `piece` is empty if it isn't given.
pub data Launch { year: Int, number: Int, piece: Text }

// An object whose launch isn't known has this field blank, or partly so.
pub fn Launch.of(set: ElementSet) -> Launch? {
  written = set.written(:launch)
  Launch {
    year: element_set.full_year(try written[..2].parse_digits(10)),
    number: try written[2..5].trim_start().parse_digits(10),
    piece: written[5..].trim(),
  }
}
