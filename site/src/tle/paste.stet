// Finds the two lines in whatever was pasted, or says why they can't be read. Only blank lines and
// the spaces after a line are passed over, since neither can move a column.
import ./checksum
import ./damage { BadLine }
import ./element_set { ElementSet, Nonsense }
import ./format
import ./heading
import ./layout { Row }
import ./line { Line }

pub data Satellite { name: Text?, set: ElementSet }

pub fn Satellite.title(self) -> Text {
  @name else "Satellite {element_set.catalog_number(@set.one)}"
}

pub type Problem =
  | empty
  | one_line
  | run_together
  | too_many(Int)
  | swapped
  | bad_lines(List<BadLine>)
  | nonsense(Nonsense, failing: List<Line>)  // A line that fails its check is the likely cause.

pub type Reading = decoded(Satellite) | refused(Problem)

pub fn read(text: Str) -> Reading {
  spec lines = format.written_lines(text)
  spec count = lines.size

  // Nothing is guessed around: what's decoded is the last two lines, in the columns they came in.
  claim if result is :decoded(satellite) {
    count == (if satellite.name is none { 2 } else { 3 })
      and satellite.set.one.columns == lines[count - 2].bytes
      and satellite.set.two.columns == lines[count - 1].bytes
  }

  // No line of elements is passed off as a name.
  claim if result is :decoded(_) and count == 3 { not format.has_elements(lines[0]) }

  // A good set is never refused.
  claim if count == 2 or (count == 3 and format.is_plain_name(lines[0])) {
    (result is :decoded(_)) == format.is_set(lines[count - 2], lines[count - 1])
  }

  // A name above a single line isn't blamed for being a damaged line.
  claim if count == 2
      and format.is_plain_name(lines[0])
      and lines[1].size <= 69
      and format.has_elements(lines[1]) {
    result == :refused(:one_line)
  }

  // A report names just the lines that don't fit.
  claim if result is :refused(:bad_lines(reports)) {
    count >= 2 and every row: Row {
      reports.any(bad => bad.row == row) == not line.is_aligned(row, lines[count - 3 + row.number])
    }
  }

  // Collapsed spaces are reported as that, in either line or both.
  claim if (count == 2 or (count == 3 and format.is_plain_name(lines[0])))
      and format.has_elements(lines[count - 2]) {
    every row: Row {
      if format.is_collapsed(lines[count - 3 + row.number], row.number) {
        result is :refused(:bad_lines(reports))
          and reports.any(bad => bad.row == row and bad.flaw is :collapsed(_))
      }
    }
  }

  // A wrong digit can't hide its failed check by making nonsense of the set.
  claim if (count == 2 or (count == 3 and format.is_plain_name(lines[0])))
      and format.is_line_one(lines[count - 2])
      and format.is_line_two(lines[count - 1]) {
    result is :decoded(_) | :refused(:nonsense(_, _))
  }

  claim if result is :refused(:nonsense(_, failing)) {
    count >= 2 and every row: Row {
      failing.any(failed => failed.row == row)
        == not checksum.ends_in_its_sum(lines[count - 3 + row.number])
    }
  }

  claim never panics

  satellite = decode(text) catch problem { return :refused(problem) }
  :decoded(satellite)
}

pub fn decode(text: Str) -> Satellite {
  var lines = nonblank_lines(text)
  count = lines.size
  if count == 0 { fail Problem.empty }
  name = heading.take_name(edit lines)
  [first, second] = lines else {
    if lines.size > 2 { fail Problem.too_many(count) }
    if damage.is_run_together(lines[0]) { fail Problem.run_together }
    fail Problem.one_line
  }

  if first.starts_with("2 ") and second.starts_with("1 ") { fail Problem.swapped }
  Satellite { name, set: decode_pair(first, second) }
}

pub fn nonblank_lines(text: Str) -> List<Str> {
  claim result == format.written_lines(text)

  text.lines().filter(written => not written.is_blank()).map(written => written.trim_end())
}

fn decode_pair(first: Str, second: Str) -> ElementSet {
  // Nothing is guessed around: what's decoded is what was given, in the columns it was given in.
  claim if succeeds { result.one.columns == first.bytes }
  claim if succeeds { result.two.columns == second.bytes }
  claim if first.size != 69 or second.size != 69 { fails :bad_lines(_) }
  claim succeeds == format.is_set(first, second)
  claim if format.is_line_one(first) and format.is_line_two(second) {
    succeeds or fails :nonsense(_, _)
  }

  (some(one), some(two)) = (Line.of(:one, first), Line.of(:two, second))
    else fail Problem.bad_lines(
      [damage.diagnose(:one, first), damage.diagnose(:two, second)].filter_map(bad => bad)
    )

  ElementSet(one, two) catch nonsense {
    fail Problem.nonsense(nonsense, [one, two].filter(aligned => not aligned.check().passes()))
  }
}
