// A line laid against its 69 columns, with each field's name and value underneath.
import ../session
import ../tle/element_set { ElementSet }
import ../tle/layout { Column, Field, Row, line_width }
import ../tle/restore
import ../words/names

// Without a `set`, the line couldn't be read, and so no values are shown.
pub view Ruler(row: Row, text: Str, set: ElementSet?) {
  live characters = text.first_chars(line_width).char_list()

  <div class="ruler" role="group" aria-label="Line {row.number}">
    for field in Field.all if field.row == row {
      <div class="segment">
        <button
          class="plain field {names.tone(field)}"
          data-field={field.name}
          aria-label="{names.title(field)}, {names.place(field)}"
          aria-pressed={set is not none and session.selected == field}
          disabled={set is none}
          on.click={session.select(field)}
        >
          <span class="cells">
            for column in field.first..=field.last {
              <Cell row={row} column={column} characters={@characters}/>
            }
          </span>
          <span class="name">{names.label(field)}</span>
          if set is some(decoded) {
            <span class="value">
              <Restored set={decoded} field={field}/>
              if field is :check_one | :check_two {
                <CheckMark passes={decoded.line(row).check().passes()}/>
              }
            </span>
          }
        </button>
        if gap_after(field) is some(column) {
          <Cell row={row} column={column} characters={@characters}/>
        }
      </div>
    }
  </div>
}

fn gap_after(field: Field) -> Column? {
  next = try Column.of(field.last + 1)
  if layout.slot(field.row, next) == :exactly(' ') { next } else { none }
}

view Cell(row: Row, column: Column, characters: [Char]) {
  // A character that isn't ASCII still takes one column, and fits nowhere.
  live bytes = characters.map(character => u8.of(u32(character)) else '?')

  <span class="cell" class.misfit={not layout.fits(row, @bytes, column)} aria-hidden="true">
    <span class="column">"{column}"</span>
    <span class="character">"{characters.get(column - 1) else ' '}"</span>
  </span>
}

view CheckMark(passes: Bool) {
  <span class="check" class.failed={not passes}>
    if passes { "✓" } else { "✗" }
  </span>
}

pub view Restored(set: ElementSet, field: Field) {
  <span class="restored" class.omitted={set.omits(field)}>
    for index, piece in restore.restore(set, field) key index {
      <span class.implied={piece.is_implied}>{piece.text}</span>
    }
  </span>
}
