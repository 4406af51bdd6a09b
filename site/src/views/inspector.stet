// Explains the selected field.
import ../session
import ../tle/adjust
import ../tle/checksum
import ../tle/element_set { ElementSet }
import ../tle/layout { Field, line_width }
import ../tle/line { Line }
import ../words/explanations
import ../words/names
import ./ruler { Restored }
import ./what_if { WhatIf }

// The six fields that make the ellipse, so that they're in reach without going back to the ruler.
const elements: List<(Field, Text)> = [
  (:inclination, "i"), (:node, "Ω"), (:eccentricity, "e"), (:perigee, "ω"), (:mean_anomaly, "M"),
  (:mean_motion, "n"),
]

pub view Inspector(set: ElementSet, field: Field) {
  <section class="panel inspector {names.tone(field)}" aria-label="The selected field">
    <div class="elements" role="group" aria-label="Orbital elements">
      for (element, symbol) in elements key element {
        <button
          class="small {names.tone(element)}"
          aria-label={names.title(element)}
          data-tip={names.title(element)}
          aria-pressed={element == field}
          on.click={session.select(element)}
        >
          {symbol}
        </button>
      }
    </div>
    <hgroup><h2>{names.title(field)}</h2><p class="place">{names.place(field)}</p></hgroup>
    <p class="reading">
      <span class="written">{set.written(field)}</span>
      <span class="arrow">"→"</span>
      <Restored set={set} field={field}/>
    </p>
    <p class="role">{explanations.role(field)}</p>
    if field is :check_one | :check_two { <Addition of={set.line(field.row)}/> }
    if explanations.finding(set, field) is some(finding) { <p class="finding">{finding}</p> }
    if explanations.drift(set, field) is some(drift) { <p class="drift">{drift}</p> }
    if adjust.scale(field) is some(scale) { <WhatIf set={set} field={field} scale={scale}/> }
  </section>
}

// Each term of the line's sum that isn't zero.
view Addition(of: Line) {
  terms = of.columns[..line_width - 1].filter(character => checksum.weight(character) > 0)

  <p class="addition">
    for index, character in terms key index {
      if index > 0 { " + " }
      <span class.minus={character == '-'}>"{checksum.weight(character)}"</span>
    }
  </p>
}
