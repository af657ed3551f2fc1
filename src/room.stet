// The room's humidity history: % RH against hours.
import ./curve { Curve }
import ./rows

pub fn parse(text: Str) -> Curve { rows.to_curve(rows.read(text, :hours, :rh), :hours) }
