// Which field is being looked at.
import ./tle/layout { Field }

pub var selected = Field.inclination

pub fn select(field: Field) { @selected = field }
