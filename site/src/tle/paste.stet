// Finds the two lines in whatever was pasted, or says why they can't be read. Only blank lines and
// the spaces after a line are passed over, since neither can move a column.
import ./checksum
import ./element_set { ElementSet, Nonsense }
import ./format
import ./layout { Column, Row, line_width }
import ./line { Line }
import ./spacing

pub data Satellite { name: Text?, set: ElementSet }

pub fn Satellite.title(self) -> Text {
  @name else "Satellite {element_set.catalog_number(@set.one)}"
}

pub type Flaw =
  | foreign(column: Int, character: Char)
  | indented
  | collapsed(Column)
  | missing_character(Column)
  | cut_short
  | too_long
  | misfit(Column)

pub data BadLine { key row: Row, text: Text, flaw: Flaw }

pub type Problem =
  | empty
  | one_line
  | run_together
  | too_many(Int)
  | swapped
  | bad_lines(List<BadLine>)
  | nonsense(Nonsense, failing: List<Line>)  // A line that fails its check is the likely cause.

pub type Reading = decoded(Satellite) | refused(Problem)

pub fn read(text: Str) -> Reading {
  spec lines = format.written_lines(text)
  spec count = lines.size

  // Nothing is guessed around: what's decoded is the last two lines, in the columns they came in.
  claim if result is :decoded(satellite) {
    count == (if satellite.name is none { 2 } else { 3 })
      and satellite.set.one.columns == lines[count - 2].bytes
      and satellite.set.two.columns == lines[count - 1].bytes
  }

  // No line of elements is passed off as a name.
  claim if result is :decoded(_) and count == 3 { not format.has_elements(lines[0]) }

  // A good set is never refused.
  claim if count == 2 or (count == 3 and format.is_plain_name(lines[0])) {
    (result is :decoded(_)) == format.is_set(lines[count - 2], lines[count - 1])
  }

  // A name above a single line isn't blamed for being a damaged line.
  claim if count == 2
      and format.is_plain_name(lines[0])
      and lines[1].size <= 69
      and format.has_elements(lines[1]) {
    result == :refused(:one_line)
  }

  // A report names just the lines that don't fit.
  claim if result is :refused(:bad_lines(reports)) {
    count >= 2 and every row: Row {
      reports.any(bad => bad.row == row) == not line.is_aligned(row, lines[count - 3 + row.number])
    }
  }

  // Collapsed spaces are reported as that, in either line or both.
  claim if (count == 2 or (count == 3 and format.is_plain_name(lines[0])))
      and format.has_elements(lines[count - 2]) {
    every row: Row {
      if format.is_collapsed(lines[count - 3 + row.number], row.number) {
        result is :refused(:bad_lines(reports))
          and reports.any(bad => bad.row == row and bad.flaw is :collapsed(_))
      }
    }
  }

  // A wrong digit can't hide its failed check by making nonsense of the set.
  claim if (count == 2 or (count == 3 and format.is_plain_name(lines[0])))
      and format.is_line_one(lines[count - 2])
      and format.is_line_two(lines[count - 1]) {
    result is :decoded(_) | :refused(:nonsense(_, _))
  }

  claim if result is :refused(:nonsense(_, failing)) {
    count >= 2 and every row: Row {
      failing.any(failed => failed.row == row)
        == not checksum.ends_in_its_sum(lines[count - 3 + row.number])
    }
  }

  claim never panics

  satellite = decode(text) catch problem { return :refused(problem) }
  :decoded(satellite)
}

pub fn decode(text: Str) -> Satellite {
  var lines = nonblank_lines(text)
  count = lines.size
  if count == 0 { fail Problem.empty }
  name = take_name(edit lines)
  [first, second] = lines else {
    if lines.size > 2 { fail Problem.too_many(count) }
    if is_run_together(lines[0]) { fail Problem.run_together }
    fail Problem.one_line
  }

  if first.starts_with("2 ") and second.starts_with("1 ") { fail Problem.swapped }
  Satellite { name, set: decode_pair(first, second) }
}

// The lines that fit the format, without whatever has been typed around them. It stops at three,
// which can't be a set, so that typing in a whole catalog stays quick.
pub fn whole_lines(text: Str) -> List<Str> {
  spec all = format.written_lines(text).filter(is_whole)
  claim result.size == 3 or result == all
  claim result.size <= all.size

  lines = nonblank_lines(text)
  var found = List<Str>()
  for index, written in lines {
    invariant found == lines[..index].filter(is_whole)

    if is_whole(written) { found.push(written) }
    if found.size == 3 { break }
  }

  found
}

fn is_whole(text: Str) -> Bool {
  Line.of(:one, text) is not none or Line.of(:two, text) is not none
}

// Two texts that are decoded have the same whole lines just when they have the same set, so nothing
// that's kept from one set is ever shown with another.
pub proof fn whole_lines_are_the_set(text: Str) {
  claim if read(text) is :decoded(satellite) {
    whole_lines(text).size == 2
      and whole_lines(text)[0].bytes == satellite.set.one.columns
      and whole_lines(text)[1].bytes == satellite.set.two.columns
  }

  :decoded(decoded) = read(text) else return
  lines = format.written_lines(text)
  prove is_whole(lines[lines.size - 2]) and is_whole(lines[lines.size - 1])
  if lines.size == 3 {
    if is_whole(lines[0]) { format.respaced_lines_have_elements(lines[0], lines[0]) }
    prove lines == [lines[0], lines[1], lines[2]]
  } else {
    prove lines == [lines[0], lines[1]]
  }
}

fn nonblank_lines(text: Str) -> List<Str> {
  claim result == format.written_lines(text)

  text.lines().filter(written => not written.is_blank()).map(written => written.trim_end())
}

// Catalogs often put the satellite's name above its lines, and some number that line 0.
fn take_name(edit lines: List<Str>) -> Text? {
  has_room = lines.size > 2
    or (lines.size == 2 and (lines[1].starts_with("1 ") or looks_like_elements(lines[1])))
  if not has_room or looks_like_elements(lines[0]) { return none }
  heading = lines.remove(0)
  heading.trim().trim_prefix("0 ")
}

// Whatever has happened to its spaces, a whole line has at least 30 digits, unless it's a line 1
// with blank fields. One that's been cut off still begins with its own number and the satellite's.
fn looks_like_elements(text: Str) -> Bool {
  digit_count = count_digits(text)
  unindented = text.trim_start()
  is_numbered = unindented.starts_with("1 ") or unindented.starts_with("2 ")
  digit_count >= 30
    or (is_numbered and (digit_count >= 5 or text.size > line_width / 2))
    or spacing.has_line_one(text)
}

// A sparse pair that's been collapsed isn't very wide, but it has 61 digits, which no line can.
fn is_run_together(text: Str) -> Bool {
  text.size > line_width * 3 / 2
    or (text.size > line_width and text.starts_with("1 ") and count_digits(text) >= 61)
}

fn count_digits(text: Str) -> Int { text.bytes.count(character => character.is_digit()) }

fn decode_pair(first: Str, second: Str) -> ElementSet {
  // Nothing is guessed around: what's decoded is what was given, in the columns it was given in.
  claim if succeeds { result.one.columns == first.bytes }
  claim if succeeds { result.two.columns == second.bytes }
  claim if first.size != 69 or second.size != 69 { fails :bad_lines(_) }
  claim succeeds == format.is_set(first, second)
  claim if format.is_line_one(first) and format.is_line_two(second) {
    succeeds or fails :nonsense(_, _)
  }

  (some(one), some(two)) = (Line.of(:one, first), Line.of(:two, second))
    else fail Problem.bad_lines(
      [diagnose(:one, first), diagnose(:two, second)].filter_map(bad => bad)
    )

  ElementSet(one, two) catch nonsense {
    fail Problem.nonsense(nonsense, [one, two].filter(aligned => not aligned.check().passes()))
  }
}

fn diagnose(row: Row, text: Str) -> BadLine? {
  BadLine { row, text, flaw: try find_flaw(row, text) }
}

fn find_flaw(row: Row, text: Str) -> Flaw? {
  claim if not line.is_aligned(row, text) { result is not none }
  claim if line.is_aligned(row, text) { result is none }
  claim if format.is_collapsed(text, row.number) { result is some(:collapsed(_)) }

  for index, character in text.char_list() {
    if character is not ' '..='~' { return :foreign(index + 1, character) }
  }

  if text.starts_with(" ") { return :indented }
  if text.size > line_width { return :too_long }
  proof if text.size == line_width { line.pattern_is_the_format(row, text) }
  column = try line.first_misfit(row, text)
  if text.size == line_width { return :misfit(column) }

  // A short line that still has a run of spaces was damaged in some other way.
  if text.contains("  ") {
    return if column > text.size { :cut_short } else { :missing_character(column) }
  }

  // Collapsing can't change the line's number, or the space after it.
  if column <= min(2, text.size) { :misfit(column) } else { :collapsed(column) }
}
