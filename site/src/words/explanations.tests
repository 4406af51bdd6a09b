import ../examples { Example }
import ../tle/paste
import ../tle/restore

type TwoDigits = Int where 0 <= it <= 99
type LaunchNumber = Int where 1 <= it <= 999

fn launched(written: Str) -> ElementSet {
  paste.decode(Example.molniya.text().replace("75081A  ", written)).set
}

test "a launch means the same however it's padded" (short_year: TwoDigits, number: LaunchNumber) {
  year = short_year + (if short_year >= 57 { 1900 } else { 2000 })
  piece = each("A", "BK", "ABC")
  for padded_number in [number.zero_pad(3), "{number}".pad_start(3)] {
    for padded_piece in [piece.pad_end(3), piece.pad_start(3)] {
      set = launched("{short_year.zero_pad(2)}{padded_number}{padded_piece}")
      expect finding(set, :launch) == "It’s piece {piece} of launch {number} of {year}."
      expect restore.restored_text(set, :launch) == "{year}-{number.zero_pad(3)}{piece}"
    }
  }
}

test "a launch with a part missing or broken isn't made up" {
  (written, shown) = each(
    ("        ", ""),
    ("  081A  ", "081A"),
    ("7 081A  ", "7 081A"),
    ("75   A  ", "75   A"),
    ("7508 A  ", "7508 A"),
    ("750 1A  ", "750 1A"),
    ("75081   ", "1975-081"),
  )
  expect finding(launched(written), :launch) == "Its launch isn’t given in full."
  expect restore.restored_text(launched(written), :launch) == shown
}
