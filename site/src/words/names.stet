// What each field is called, and which color goes with it.
import ../tle/layout { Field }

// The first name is short enough to fit under the field on the ruler.
table names(field: Field) -> (Str, Str) {
  :line_one or :line_two       => ("Line", "Line number")
  :catalog_one or :catalog_two => ("Catalog", "Catalog number")
  :classification              => ("Class", "Classification")
  :launch                      => ("Launch", "International designator")
  :epoch_year                  => ("Year", "Epoch year")
  :epoch_day                   => ("Day of the year", "Epoch day")
  :first_derivative            => ("Decay, ṅ/2", "First derivative of mean motion")
  :second_derivative           => ("Its change, n̈/6", "Second derivative of mean motion")
  :drag                        => ("Drag, B*", "Drag term")
  :model                       => ("Model", "Ephemeris type")
  :set_number                  => ("Set", "Element set number")
  :check_one or :check_two     => ("Check", "Check digit")
  :inclination                 => ("Inclination", "Inclination")
  :node                        => ("Ascending node", "Right ascension of the node")
  :eccentricity                => ("Eccentricity", "Eccentricity")
  :perigee                     => ("Arg. of perigee", "Argument of perigee")
  :mean_anomaly                => ("Mean anomaly", "Mean anomaly")
  :mean_motion                 => ("Mean motion", "Mean motion")
  :revolutions                 => ("Revs", "Revolution number")
}

pub fn label(field: Field) -> Text { names(field).0 }

pub fn title(field: Field) -> Text { names(field).1 }

pub fn place(field: Field) -> Text {
  if field.first == field.last { return "line {field.row.number}, column {field.first}" }
  "line {field.row.number}, columns {field.first}–{field.last}"
}

// A class that gives a field the same color on the ruler, in the picture and in its explanation.
pub table tone(field: Field) -> Literal {
  :inclination              => "tone-inclination"
  :node                     => "tone-node"
  :eccentricity             => "tone-eccentricity"
  :perigee                  => "tone-perigee"
  :mean_anomaly             => "tone-anomaly"
  :mean_motion              => "tone-motion"
  :epoch_year or :epoch_day => "tone-epoch"
  else                      => "tone-plain"
}
