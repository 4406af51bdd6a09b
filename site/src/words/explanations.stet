// What each field does in general, and what it says about this satellite.
import ../orbit/ellipse { Ellipse }
import ../orbit/orbit { Orbit }
import ../orbit/plane
import ../tle/element_set { ElementSet }
import ../tle/launch { Launch }
import ../tle/layout { Field }
import ../tle/line { Line }
import ./figures { decimal, degrees, kilometers }
import ./times

pub fn role(field: Field) -> Text {
  match field {
    :line_one | :line_two => "This tells the two lines apart. It leaves the ellipse alone."
    :catalog_one | :catalog_two => "Each tracked object has a number, which both lines have to share. It leaves the ellipse alone."
    :classification => "This says who may see the set. It leaves the ellipse alone."
    :launch => "This names the object by the launch that carried it. It leaves the ellipse alone."
    :epoch_year | :epoch_day =>
      "The epoch is the instant that the set describes. Drift is counted from it, "
        + "and it fixes how far the Earth has turned beneath the ellipse."
    :first_derivative => "This is half the rate at which the mean motion is changing, in rev/day². "
      + "It has no effect at the epoch. After t days, it has added t² times this many laps to M."
    :second_derivative => "This is a sixth of the mean motion’s second derivative, in rev/day³. "
      + "It has no effect at the epoch, and isn’t used here."
    :drag => "The SGP4 model uses this, per Earth radius, to shrink the ellipse as air slows the satellite. "
      + "It has no effect at the epoch, and isn’t used here."
    :model => "This says which model the numbers were fitted for. It leaves the ellipse alone."
    :set_number =>
      "This goes up as new sets are issued for the object. It leaves the ellipse alone."
    :check_one | :check_two =>
      "Add up the line’s other digits, counting each minus sign as 1, and keep the last digit. "
        + "That catches any one wrong digit, but not two that are swapped."
    :inclination =>
      "This tilts the ellipse away from the equator, hinged on the line where their planes meet."
    :node => "This swivels the ellipse around the Earth’s axis. It’s measured eastward from the March equinox "
      + "to the node, where the satellite crosses the equator going north."
    :eccentricity =>
      "This stretches the orbit. At 0 it’s the dashed circle, and toward 1 it narrows, "
        + "and its center slides away from the Earth’s."
    :perigee =>
      "This spins the ellipse within its own plane. It’s measured from the node to perigee, "
        + "the lowest point, in the direction of travel."
    :mean_anomaly => "This places the satellite on the ellipse. It’s a clock hand that turns from perigee, evenly but for decay, "
      + "in step with the shaded area, so it needn’t point at the satellite."
    :mean_motion => "This sets the ellipse’s size, since more laps a day take a smaller orbit. "
      + "The beads are equal steps of time, and crowd where the satellite is slow."
    :revolutions => "This counts laps from node to node, and starts over after 99,999. It leaves the ellipse alone."
  }
}

pub fn finding(set: ElementSet, field: Field) -> Text? {
  if set.omits(field) { return "These columns are blank, so it’s not given." }
  orbit = Orbit(set)
  ellipse = orbit.at_epoch
  match field {
    :classification => secrecy(set.written(field))
    :launch => origin(set)
    :epoch_year => "Years from 57 to 99 are in the 1900s, and the rest are in the 2000s."
    :epoch_day => "That’s {times.stamp(:epoch, orbit.epoch, :utc)}."
    :check_one | :check_two => check(set.line(field.row))
    :inclination => heading(ellipse.inclination)
    :eccentricity => "It climbs {kilometers(ellipse.apogee_radius() - ellipse.perigee_radius())} from perigee to apogee."
    :perigee => perigee_latitude(ellipse)
    :mean_anomaly => "At the epoch, it’s {figures.span(orbit.period_seconds * ellipse.mean_anomaly / 360.0)} past perigee."
    :mean_motion => "One lap takes {decimal(orbit.period_seconds / 60.0, 3)} minutes."
    else => none
  }
}

// How a field changes the orbit as the days pass.
pub fn drift(set: ElementSet, field: Field) -> Text? {
  if field is not :node | :perigee | :first_derivative { return none }
  orbit = Orbit(set)
  if orbit.passes_inside_earth {
    return "This orbit passes inside the Earth, so it’s given neither drift nor decay."
  }

  match field {
    :node => "The Earth’s bulge makes it drift by {daily(orbit.drift.node)}."
    :perigee => "The Earth’s bulge makes it drift by {daily(orbit.drift.perigee)}."
    else => none
  }
}

fn daily(angle: F64) -> Text { "{degrees(angle)} a day" }

table secrecy(written: Str) -> Str {
  "U"  => "It’s unclassified."
  "C"  => "It’s marked classified."
  else => "It’s marked secret."
}

fn origin(set: ElementSet) -> Text {
  match Launch.of(set) {
    some(known) if not known.piece.is_empty() =>
      "It’s piece {known.piece} of launch {known.number} of {known.year}."
    else => "Its launch isn’t given in full."
  }
}

fn check(of: Line) -> Text {
  found = of.check()
  verdict = if found.passes() { "as the line does" } else { "but the line ends in {found.stated}" }
  "The sum is {found.sum}, which ends in {found.computed()}, {verdict}."
}

fn heading(inclination: F64) -> Text {
  if inclination == 90.0 { return "It passes straight over the poles." }
  way = if inclination < 90.0 { "with" } else { "against" }
  "It goes {way} the Earth’s spin, and reaches {degrees(min(inclination, 180.0 - inclination), 1)} north and south."
}

fn perigee_latitude(ellipse: Ellipse) -> Text {
  lowest = ellipse.point(0.0)
  side = if lowest.z < 0.0 { "south" } else { "north" }
  "At the epoch, it comes lowest at {degrees(plane.latitude(lowest).abs(), 1)} {side}."
}
