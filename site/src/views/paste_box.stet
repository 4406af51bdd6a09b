// The pasted text, which everything else on the page is worked out from.
import extra/code_view
import ../examples { Example }
import ../tle/paste

pub var text = Example.molniya.text()
pub live reading = paste.read(@text)

live marks = if @reading is :refused(:bad_lines(lines)) { lines.map(underline) } else { [] }

fn underline(bad: paste.BadLine) -> code_view.Mark {
  (start, end) = if bad.flaw is :misfit(column) {
    (column - 1, column)
  } else {
    (0, bad.pasted.text.size)
  }

  code_view.Mark { line: bad.pasted.place, start, end }
}

fn clear() {
  @text = ""
  Window.focus("lines")
}

pub view PasteBox() {
  <div class="paste-box">
    <code_view.CodeField
      id="lines"
      aria-label="Two-line element set"
      placeholder="Paste two lines here"
      line_numbers={false}
      marks={@marks}
      value={edit @text}
    />
    <div class="examples" role="group" aria-label="Examples">
      for example in Example.all {
        <button
          class="small ghost"
          aria-pressed={@text == example.text()}
          on.click={@text = example.text()}
        >
          {example.label}
        </button>
      }
      <button class="small end" on.click={clear()}>"Clear"</button>
    </div>
  </div>
}
