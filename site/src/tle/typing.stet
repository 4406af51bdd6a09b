// Tells typing that changes the set from typing around it, such as a new name or a trailing space.
import ./format
import ./line { Line }
import ./paste

pub fn leaves_lines_alone(before: Str, after: Str) -> Bool {
  whole_lines(before) == whole_lines(after)
}

// The lines that fit the format, without whatever has been typed around them. It stops at three,
// which can't be a set, so that typing in a whole catalog stays quick.
fn whole_lines(text: Str) -> List<Str> {
  spec all = format.written_lines(text).filter(is_whole)
  claim result.size == 3 or result == all
  claim result.size <= all.size

  lines = paste.nonblank_lines(text)
  var found = List<Str>()
  for index, written in lines {
    invariant found == lines[..index].filter(is_whole)

    if is_whole(written) { found.push(written) }
    if found.size == 3 { break }
  }

  found
}

fn is_whole(text: Str) -> Bool {
  Line.of(:one, text) is not none or Line.of(:two, text) is not none
}

// Two texts that are decoded have the same whole lines just when they have the same set, so nothing
// that's kept from one set is ever shown with another.
pub proof fn whole_lines_are_the_set(text: Str) {
  claim if paste.read(text) is :decoded(satellite) {
    whole_lines(text).size == 2
      and whole_lines(text)[0].bytes == satellite.set.one.columns
      and whole_lines(text)[1].bytes == satellite.set.two.columns
  }

  :decoded(decoded) = paste.read(text) else return
  lines = format.written_lines(text)
  prove is_whole(lines[lines.size - 2]) and is_whole(lines[lines.size - 1])
  if lines.size == 3 {
    if is_whole(lines[0]) { format.respaced_lines_have_elements(lines[0], lines[0]) }
    prove lines == [lines[0], lines[1], lines[2]]
  } else {
    prove lines == [lines[0], lines[1]]
  }
}
