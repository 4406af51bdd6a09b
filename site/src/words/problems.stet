// Says what's wrong with the pasted text, and what to do about it.
import ../tle/damage { BadLine }
import ../tle/layout { Column, Field, Slot, line_width }
import ../tle/line { Line }
import ../tle/paste { Problem }
import ./names

pub fn describe(problem: Problem) -> Text {
  match problem {
    :empty => "Paste two lines above, or choose an example. A name above them is optional."
    :one_line => "There’s only one line of elements. A set has two, which begin with 1 and 2."
    :run_together => "The two lines seem to have been run together. Put each on a line of its own."
    :too_many(count) =>
      "There are {count} lines. Paste one set at a time: two lines, and perhaps a name above them."
    :swapped => "The lines are the wrong way round. The one that begins with 1 goes first."
    :bad_lines(_) =>
      "Fields are read by column, so nothing is decoded until both lines fit the ruler."
    :nonsense(:different_satellites, _) =>
      "The catalog numbers in columns 3–7 differ, but the lines of a set have to share one."
    :nonsense(:out_of_range(field), _) =>
      "{names.title(field)} ({names.place(field)}) has to be {range(field)}."
  }
}

table range(field: Field) -> Str {
  :epoch_day    => "less than 367"
  :inclination  => "from 0° to 180°"
  :eccentricity => "less than 1"
  :mean_motion  => "more than zero"
  else          => "from 0° to 360°"
}

pub fn describe_line(bad: BadLine) -> Text {
  name = "Line {bad.row.number}"
  width = "{name} has {bad.text.size.with_noun("column", "columns")}, not {line_width}"
  match bad.flaw {
    :foreign(column, character) =>
      "{name} has {foreign(character)} in column {column}. Only plain ASCII belongs."
    :indented => "{name} begins with a space, which pushes every field out of its columns."
    :collapsed(column) if column > bad.text.size =>
      "{width}. Its spaces have been collapsed, or its end cut off."
    :collapsed(column) =>
      "{width}, and stops lining up at column {column}. Its spaces seem to have been collapsed, "
        + "as web pages and email do. Copy it again from plain text."
    :missing_character(column) =>
      "{width}. A space or a digit is missing, at or before column {column}."
    :cut_short => "{width}. Something is missing at or near its end."
    :too_long => "{width}. Something has been added to it."
    :misfit(column) => "{name} has {found(bad.text, column)} in column {column}, "
      + "where there should be {wanted(layout.slot(bad.row, column))}."
  }
}

pub fn describe_failed_check(line: Line) -> Text {
  check = line.check()
  "Line {line.row.number} fails its check. Its digits and minus signs add up to {check.sum}, so it "
    + "should end in {check.computed()}, not {check.stated}."
}

fn foreign(character: Char) -> Text {
  match character {
    '\t' => "a tab"
    '\u{a0}' => "a no-break space"
    '−' | '–' | '—' | '‐' | '‑' => "a typeset dash"
    else => "the character U+{u32(character).hex(4).upper_ascii()}"
  }
}

fn found(text: Str, column: Column) -> Text { wanted(:exactly(text[column - 1])) }

fn wanted(slot: Slot) -> Text {
  match slot {
    :exactly(' ') => "a space"
    :exactly(character) => "“{Char(character)}”"
    :digit | :padded_digit | :digit_or_blank => "a digit"
    :catalog_start => "a digit, or a capital other than I or O"
    :letter_or_blank => "a capital or a space"
    :sign | :sign_or_zero => "a sign or a space"
    :secrecy => "U, C or S"
  }
}
