// The room's record: % RH against hours.
import ./curve { Curve }
import ./rows { Refusal }

const max_printed_places = 100  // The most that to_fixed takes.

pub fn parse(file: [u8]) -> Curve {
  // A record in fractions would pass for a bone-dry room, and make a dry case look safe.
  claim if succeeds {
    any reading in result.points { reading.y > 1.0 }
  }

  record = rows.to_curve(rows.read(file, :hours, :rh), :hours)
  if not record.points.any(reading => reading.y > 1.0) {
    fail Refusal { reasons: ["no rh is above 1: it must be in percent, so write 50 and not 0.5"] }
  }

  record
}

// The hours from the first reading to the last, as they're written. Just subtracting would make a
// record from hour 0.7 to 0.8 a little longer than 0.1.
pub fn length(record: Curve) -> F64 {
  (start, end) = (record.first().x, record.last().x)
  places = max(decimal_places(start), decimal_places(end))
  if places > max_printed_places or not (end - start).is_finite() { return end - start }
  (end - start).to_fixed(places).to_float() else panic("a printed number can be read")
}

fn decimal_places(hours: F64) -> Int {
  (_, exponent) = hours.decimal_digits() else panic("a reading's hours are finite")
  max(-exponent, 0)
}
