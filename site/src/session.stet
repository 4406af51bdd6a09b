// What has been pasted, and what's being tried with it.
import widgets/toasts
import ./clock
import ./examples { Example }
import ./tle/adjust
import ./tle/element_set { ElementSet }
import ./tle/layout { Field }
import ./tle/paste
import ./tle/typing

pub var pasted = Example.molniya.text()
pub var selected = Field.inclination

// The sliders change this copy, so what was pasted is never lost.
pub var altered: ElementSet? = none

// This goes up whenever the box's text changes, apart from typing that leaves both lines alone.
pub var arrivals = 0

pub live reading = paste.read(@pasted)

// The browser can undo what's typed, but it knows nothing of the sliders.
pub fn enter(text: Str) {
  if typing.leaves_lines_alone(@pasted, text) {
    @pasted = text
    return
  }

  if @altered is not none { offer_back(@pasted, @altered) }
  show(text, none)
}

// The browser can't undo this at all, since it's the page that fills the box.
pub fn replace(text: Str, changed: ElementSet? = none) {
  is_own_text = not @pasted.is_blank() and Example.all.all(example => example.text() != @pasted)
  is_work = is_own_text or @altered is not none
  if is_work and (text != @pasted or changed != @altered) { offer_back(@pasted, @altered) }
  show(text, changed)
}

action offer_back(text: Text, changed: ElementSet?) {
  overlap if running

  if await toasts.show_with_button("Your last lines were put aside.", "Bring them back") {
    replace(text, changed: changed)
  }
}

fn show(text: Str, changed: ElementSet?) {
  if text != @pasted { @arrivals += 1 }
  @pasted = text
  @altered = changed
  clock.back_to_epoch()
}

pub fn select(field: Field) { @selected = field }

pub fn alter(field: Field, number: Int) {
  :decoded(satellite) = @reading else return
  changed = adjust.with_number(@altered else satellite.set, field, number) else return
  @altered = if changed == satellite.set { none } else { changed }
}

pub fn undo_changes() { @altered = none }
