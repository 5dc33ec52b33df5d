// The input format in the spec's own terms, for the claims in records.stet. None of this runs. It
// shares no helper or limit with the parser, so that one slip can't change both.
import ./records { LineProblem }

// One or more digits, then optionally `.` and exactly one digit. The result is in tenths.
pub spec fn mass(field: [u8]) -> Int fails LineProblem {
  if not is_decimal(field, 1) { fail :bad_number }
  tenths = value_of(field, 1)
  if tenths > 2_000_000_0 { fail :range }
  tenths
}

// An optional `-`, one or more digits, then optionally `.` and one to three digits. The result is
// in thousandths.
pub spec fn arm(field: [u8]) -> Int fails LineProblem {
  is_negative = field.size > 0 and field[0] == '-'
  unsigned = if is_negative { field[1..] } else { field }
  if not is_decimal(unsigned, 3) { fail :bad_number }
  thousandths = value_of(unsigned, 3)
  if thousandths > 100_000_000 { fail :range }
  if is_negative { -thousandths } else { thousandths }
}

pub spec fn is_decimal(field: [u8], places: Int) -> Bool {
  (whole, after_point) = field.cut('.')
  are_digits(whole)
    and if after_point is some(fraction) { are_digits(fraction) and fraction.size <= places }
}

spec fn are_digits(part: [u8]) -> Bool {
  part.size > 0 and every byte in part { '0' <= byte <= '9' }
}

// The number that's written, times 10 to the power of `places`.
pub spec fn value_of(field: [u8], places: Int) -> Int {
  (whole, after_point) = field.cut('.')
  fraction = after_point else []
  value_of_digits(whole, 10) * ten_to(places)
    + value_of_digits(fraction, 10) * ten_to(places - fraction.size)
}

pub spec fn ten_to(exponent: Int) -> Int {
  claim result >= 1

  if exponent <= 0 { 1 } else { 10 * ten_to(exponent - 1) }
}
