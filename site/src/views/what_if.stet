// A slider that tries other values in a field.
import widgets/toasts
import ../orbit/orbit { Orbit }
import ../session
import ../tle/adjust { Scale }
import ../tle/element_set { ElementSet }
import ../tle/layout { Field }
import ../tle/restore

action copy_lines(text: Text) {
  queue if running

  if await Clipboard.write(text) {
    toasts.show("Copied both lines, as they are on the ruler.", kind: :success)
  } else {
    toasts.show("This browser wouldn’t copy them.", kind: :error)
  }
}

pub view WhatIf(set: ElementSet, field: Field, scale: Scale) {
  live is_checked = set.two.check().passes()

  <div class="what-if">
    <label>
      "Try another value"
      <input
        type="range"
        key={field}
        aria-valuetext={restore.restored_text(set, field)}
        min={scale.first}
        max={scale.last}
        disabled={not @is_checked}
        value={set.number(field) / scale.step}
        on.input={session.alter(field, value * scale.step)}
      />
    </label>

    // The picture's flag may have scrolled out of sight.
    if Orbit(set).passes_inside_earth { <strong class="underground">"Inside the Earth"</strong> }
    if @is_checked {
      <div class="row">
        <button class="small" disabled={not session.is_altered} on.click={session.undo_changes()}>
          "Undo changes"
        </button>
        <button class="small ghost" on.click={copy_lines("{set.one.text()}\n{set.two.text()}\n")}>
          "Copy lines"
        </button>
      </div>
    } else {
      <small>"This is off until line 2 passes its check."</small>
    }
  </div>
}
