// Writes another value into one of the six fields that make the ellipse.
import ./element_set { ElementSet }
import ./layout { Field }

// A slider's notches, where `step` is what each adds to the number that the field's digits spell.
pub data Scale { step: Int, first: Int, last: Int }

pub table scale(field: Field) -> Scale? {
  :inclination                       => Scale { step: 5000, first: 0, last: 360 }
  :node or :perigee or :mean_anomaly => Scale { step: 5000, first: 0, last: 719 }
  :eccentricity                      => Scale { step: 10_000, first: 0, last: 990 }
  :mean_motion                       => Scale { step: 1_000_000, first: 10, last: 1800 }
  else                               => none
}

pub fn with_number(set: ElementSet, field: Field, number: Int) -> ElementSet? {
  // A slider never hides a failed check or causes one, and touches nothing but its own field.
  claim if result is some(changed) {
    changed.one == set.one and set.two.check().passes() and changed.two.check().passes()
  }

  claim if result is some(changed) {
    every column in 1..69 {
      field.first <= column <= field.last
        or changed.two.columns[column - 1] == set.two.columns[column - 1]
    }
  }

  if scale(field) is none { return none }
  two = try set.two.rewritten(field, spell(field, number))
  ElementSet(set.one, two) catch _ { return none }
}

fn spell(field: Field, number: Int) -> Text {
  if field == :eccentricity { return number.zero_pad(field.width()) }
  places = if field == :mean_motion { 8 } else { 4 }
  unit = Int(10).pow(places)
  "{number / unit}.{(number % unit).zero_pad(places)}".pad_start(field.width())
}
