// Where the lines are pasted, or an example is chosen.
import ../examples { Example }
import ../session

fn clear() {
  session.fill_box("")
  Window.focus("lines")
}

pub view PasteBox() {
  <div class="paste-box">
    <textarea
      id="lines"
      aria-label="Two-line element set"
      placeholder="Paste two lines here"
      rows="3"
      wrap="off"
      spellcheck="false"
      autocapitalize="off"
      value={session.box_text}
      on.input={session.type_in_box(value)}
    ></textarea>
    <div class="examples" role="group" aria-label="Examples">
      for example in Example.all {
        <button
          class="small ghost"
          aria-pressed={session.box_text == example.text()}
          on.click={session.fill_box(example.text())}
        >
          {example.label}
        </button>
      }
      <button class="small end" on.click={clear()}>"Clear"</button>
    </div>
  </div>
}
