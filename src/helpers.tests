import ./curve { Curve, Point }
import ./isotherm { Isotherm }
import ./model { Case, Design }
import ./rows { Refusal }

pub fn curve_of(pairs: [(F64, F64)]) -> Curve {
  var result = Curve(Point { x: pairs[0].0, y: pairs[0].1 })
  for (x, y) in pairs[1..] { result.push(Point { x, y }) }
  result
}

// A room that stays at one humidity for this many hours.
pub fn steady(rh: F64, hours: F64, first_hour: F64 = 0.0) -> Curve {
  curve_of([(first_hour, rh), (first_hour + hours, rh)])
}

// The reasons that a file is refused for, of which there are none if it's accepted.
pub fn refusal<T>(parse: fn([u8]) -> T fails Refusal, file: [u8]) -> List<Text> {
  _ = parse(file) catch e { return e.reasons }
  []
}

pub fn isotherm_of(lines: Str) -> Isotherm {
  isotherm.parse("rh,water\n{lines}") catch _ { panic("the test's isotherm is valid") }
}

// Its air holds 0.1 g of water for each % RH, and so does each 25 g of its gel.
pub fn plain_design() -> Design {
  Design {
    volume: 0.5,
    saturation: 20.0,
    leak_per_day: 1.0,
    exchange_per_hour: 0.5,
    isotherm: isotherm_of("0,0\n100,0.4"),
  }
}

// Its gel holds 4 g of water for each % RH.
pub fn plain_case() -> Case { plain_design().with_gel(1000.0) }

pub type Rh = Int where 0 <= it <= 100

// An isotherm of two straight lines, which meet at 50 % RH.
pub const kinked = "0,0\n50,0.265\n100,0.355"

pub table Shape | lines: Str {
  straight      | "0,0\n100,0.4"
  silica        | "0,0\n20,0.11\n40,0.22\n60,0.31\n80,0.35\n100,0.36"
  stairs        | "0,0\n20,0\n30,0.2\n60,0.2\n65,0.4\n100,0.4"
  level         | "0,0.2\n100,0.2"
  cliff         | "0,0\n50,0.1\n50.000001,0.3\n100,0.4"
}
