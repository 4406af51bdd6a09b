// What has been pasted, and what's being tried with it.
import widgets/toasts
import ./clock
import ./examples { Example }
import ./tle/adjust
import ./tle/element_set { ElementSet }
import ./tle/layout { Field }
import ./tle/paste
import ./tle/typing

// Someone's work is the box's text, with the sliders' changes. Those are made to a copy of the set,
// so what was pasted is never lost.
data Work { text: Text, altered: ElementSet? = none }

// An untouched example or an empty box is nobody's own.
fn Work.is_worth_keeping(self) -> Bool {
  @altered is not none
    or (not @text.is_blank() and Example.all.all(example => example.text() != @text))
}

var work = Work { text: Example.molniya.text() }
pub var selected = Field.inclination

// The search for passes and the picture's view restart whenever this changes, and its value means
// nothing. It changes with the box's text, apart from typing that leaves both lines alone.
pub var lines_id = 0

// The reading follows the text alone, so that moving a slider doesn't read the box again.
pub live box_text = @work.text
pub live reading = paste.read(@box_text)
pub live is_altered = @work.altered is not none

// The set on the ruler, which every figure comes from. It's none just when the text is refused.
pub live set_in_force: ElementSet? = match @reading {
  :decoded(satellite) => @work.altered else satellite.set
  :refused(_) => none
}

// The browser can undo what's typed, but it knows nothing of the sliders.
pub fn type_in_box(text: Str) {
  if typing.leaves_lines_alone(@work.text, text) {
    @work.text = text
    return
  }

  if @is_altered { offer_back(@work) }
  start_afresh(Work { text })
}

// For an example, Clear, or a paste that the page takes. The browser can't undo those at all, since
// it's the page that fills the box.
pub fn fill_box(text: Str) { put_aside_for(Work { text }) }

fn put_aside_for(next: Work) {
  if @work.is_worth_keeping() and next != @work { offer_back(@work) }
  start_afresh(next)
}

action offer_back(last: Work) {
  overlap if running

  if await toasts.show_with_button("Your last lines were put aside.", "Bring them back") {
    put_aside_for(last)
  }
}

fn start_afresh(next: Work) {
  if next.text != @work.text { @lines_id += 1 }
  @work = next
  clock.back_to_epoch()
}

pub fn select(field: Field) { @selected = field }

pub fn alter(field: Field, number: Int) {
  (:decoded(satellite), some(set)) = (@reading, @set_in_force) else return
  altered = adjust.with_number(set, field, number) else return
  @work.altered = if altered == satellite.set { none } else { altered }
}

pub fn undo_changes() { @work.altered = none }
