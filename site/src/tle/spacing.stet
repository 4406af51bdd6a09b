// Finds a line 1 whose spaces were damaged, so that it isn't taken for a name. With its optional
// fields blank, it may have too few digits to be known by those. What's found is never decoded.
import ./format { is_line_one, unspaced }
import ./layout { Column, line_width }
import ./line { Line }

pub fn has_line_one(text: [u8]) -> Bool {
  claim result == format.has_line_one(text)
  claim never panics

  visible = without_spacing(text)
  for at, character in visible {
    invariant every whole: List<u8> {
      every start in 0..at { not is_match(whole, visible[start..]) }
    }

    // Only a 1 can begin the line.
    prove every whole: List<u8> {
      if is_line_one(whole) {
        unspaced(whole[..1]) == "1" and unspaced(whole[..1]).is_prefix_of(unspaced(whole))
      }
    }

    if character == '1' and begins_with_line_one(visible[at..]) { return true }
  }

  false
}

fn without_spacing(text: [u8]) -> List<u8> {
  claim result == unspaced(text)

  text.filter(character => character is '!'..='~')
}

// Tries every way to put the spaces back, a column at a time.
fn begins_with_line_one(visible: [u8]) -> Bool {
  claim result == any whole: List<u8> { is_match(whole, visible) }

  var drafts: List<List<u8>> = [[]]
  for column in 1..=line_width {
    invariant every draft in drafts {
      draft.size == column - 1 and unspaced(draft).is_prefix_of(visible)
    }

    invariant every whole: List<u8> {
      if is_match(whole, visible) { drafts.has(whole[..column - 1]) }
    }

    var longer = List<List<u8>>()
    for done, draft in drafts {
      invariant every whole: List<u8> {
        if is_match(whole, visible) and drafts[..done].has(whole[..column - 1]) {
          longer.has(whole[..column])
        }
      }

      longer.append(continuations(draft, column, visible))
    }

    drafts = longer
  }

  drafts.any(draft => Line.of(:one, draft) is not none)
}

// A column holds either a space or the next character that's visible.
fn continuations(draft: [u8], column: Column, visible: [u8]) -> List<List<u8>> {
  proved require draft.size == column - 1 and unspaced(draft).is_prefix_of(visible)
  claim every longer in result {
    longer.size == column and unspaced(longer).is_prefix_of(visible)
  }

  claim every whole: List<u8> {
    if is_match(whole, visible) and whole[..column - 1] == draft { result.has(whole[..column]) }
  } by {
    grows_by_column(whole, column)
  }

  var longer: List<List<u8>> = [draft + " "]
  if visible.get(without_spacing(draft).size) is some(next) { longer.push(draft + [next]) }
  longer.filter(text => layout.fits(:one, text, column))
}

// Whether `whole` is a line 1 that `visible` begins with, but for its spaces.
spec fn is_match(whole: [u8], visible: [u8]) -> Bool {
  is_line_one(whole) and unspaced(whole).is_prefix_of(visible)
}

// Each beginning of a real line fits, so it's never dropped from the drafts.
proof fn grows_by_column(whole: [u8], column: Column) {
  require is_line_one(whole)
  claim layout.fits(:one, whole[..column], column)
  claim unspaced(whole[..column]).is_prefix_of(unspaced(whole))
  claim whole[column - 1] == ' '
    or unspaced(whole[..column]) == unspaced(whole[..column - 1]) + [whole[column - 1]]

  line.pattern_is_the_format(:one, whole)
  prove layout.fits(:one, whole, column)
}
