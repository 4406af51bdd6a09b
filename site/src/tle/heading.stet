// Tells a satellite's name from a line of elements, however badly that's damaged.
import ./layout { line_width }
import ./line
import ./spacing

// Catalogs often put the satellite's name above its lines, and some number that line 0.
pub fn take_name(edit lines: List<Str>) -> Text? {
  has_room = lines.size > 2
    or (lines.size == 2 and (lines[1].starts_with("1 ") or looks_like_elements(lines[1])))
  if not has_room or looks_like_elements(lines[0]) { return none }
  lines.remove(0).trim().trim_prefix("0 ")
}

// Whatever has happened to its spaces, a whole line has at least 30 digits, unless it's a line 1
// with blank fields. One that's been cut off still begins with its own number and the satellite's.
fn looks_like_elements(text: Str) -> Bool {
  digit_count = line.count_digits(text)
  unindented = text.trim_start()
  is_numbered = unindented.starts_with("1 ") or unindented.starts_with("2 ")
  digit_count >= 30
    or (is_numbered and (digit_count >= 5 or text.size > line_width / 2))
    or spacing.has_line_one(text)
}
