// The room's humidity history: % RH against hours.
import ./curve { Curve }
import ./rows

pub fn parse(file: [u8]) -> Curve { rows.to_curve(rows.read(file, :hours, :rh), :hours) }
