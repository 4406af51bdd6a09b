// What has been pasted, and what's being tried with it.
import ./clock
import ./examples { Example }
import ./tle/adjust
import ./tle/element_set { ElementSet }
import ./tle/layout { Field }
import ./tle/paste

pub var pasted = Example.molniya.text()
pub var selected = Field.inclination

// The sliders change this copy, so what was pasted is never lost.
pub var altered: ElementSet? = none

pub live reading = paste.read(@pasted)

pub fn enter(text: Str) {
  @pasted = text
  @altered = none
  clock.stop_at(0.0)
}

pub fn select(field: Field) { @selected = field }

pub fn alter(field: Field, number: Int) {
  :decoded(satellite) = @reading else return
  changed = adjust.with_number(@altered else satellite.set, field, number) else return
  @altered = if changed == satellite.set { none } else { changed }
}

pub fn undo_changes() { @altered = none }
