// What has been pasted, and which field is being looked at.
import ./examples { Example }
import ./tle/layout { Field }
import ./tle/paste

pub var pasted = Example.molniya.text()
pub var selected = Field.inclination

pub live reading = paste.read(@pasted)

pub fn enter(text: Str) { @pasted = text }

pub fn select(field: Field) { @selected = field }
