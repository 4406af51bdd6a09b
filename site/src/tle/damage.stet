// Says what has happened to lines that don't fit their columns. Nothing here repairs them.
import ./format
import ./layout { Column, Row, line_width }
import ./line

pub type Flaw =
  | foreign(column: Int, character: Char)
  | indented
  | collapsed(Column)
  | missing_character(Column)
  | cut_short
  | too_long
  | misfit(Column)

pub data BadLine { key row: Row, text: Text, flaw: Flaw }

// It's none for a line that fits.
pub fn diagnose(row: Row, text: Str) -> BadLine? {
  BadLine { row, text, flaw: try find_flaw(row, text) }
}

fn find_flaw(row: Row, text: Str) -> Flaw? {
  claim if not line.is_aligned(row, text) { result is not none }
  claim if line.is_aligned(row, text) { result is none }
  claim if format.is_collapsed(text, row.number) { result is some(:collapsed(_)) }

  for index, character in text.char_list() {
    if character is not ' '..='~' { return :foreign(index + 1, character) }
  }

  if text.starts_with(" ") { return :indented }
  if text.size > line_width { return :too_long }
  proof if text.size == line_width { line.pattern_is_the_format(row, text) }
  column = try line.first_misfit(row, text)
  if text.size == line_width { return :misfit(column) }

  // A short line that still has a run of spaces was damaged in some other way.
  if text.contains("  ") {
    return if column > text.size { :cut_short } else { :missing_character(column) }
  }

  // Collapsing can't change the line's number, or the space after it.
  if column <= min(2, text.size) { :misfit(column) } else { :collapsed(column) }
}

// A sparse pair that's been collapsed isn't very wide, but it has 61 digits, which no line can.
pub fn is_run_together(text: Str) -> Bool {
  text.size > line_width * 3 / 2
    or (text.size > line_width and text.starts_with("1 ") and line.count_digits(text) >= 61)
}
