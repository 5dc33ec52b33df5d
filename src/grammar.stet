// The input format in the spec's own terms. Every claim about lines, records or written numbers
// rests on it, and none of it runs. It shares no helper with the parser, and states the limits
// again, so that one slip can't change both.
import ./polygon { Vertex }
import ./records { LineProblem }
import ./sheet { Phase }
import ./units { Arm, Mass }

// A record, as a proof holds it.
pub spec type Entry =
  | point(Vertex)
  | load(name: List<u8>, mass: Mass, arm: Arm)
  | tank(name: List<u8>, mass: Mass, arm: Arm)
  | burn(name: List<u8>, amount: Mass)
  | taxi(name: List<u8>, amount: Mass)
  | limit(Phase, Mass)
  | corner(Phase, Vertex)
  | change(name: List<u8>, mass: Mass)

// The bytes up to and including the first LF, or all of them if there's none.
pub spec fn first_line(input: [u8]) -> [u8] {
  if input.find('\n') is some(at) { input[..at + 1] } else { input }
}

// The line comes as it is in the input, with any LF. Returns none if it has no fields.
pub spec fn entry(line: [u8]) -> Entry? fails LineProblem {
  if line.size == 0 or line[line.size - 1] != '\n' { fail :unended_line }
  entry_before_lf(line[..line.size - 1])
}

pub spec fn entry_before_lf(line: [u8]) -> Entry? fails LineProblem {
  if has_bad_comment(line) { fail :bad_comment }

  fields = fields_of(content_of(line))
  keyword = fields.first() else return none
  size = record_size(keyword) else fail :unknown_record
  if fields.size < size { fail :missing_field }
  if fields.size > size { fail :extra_field }

  match keyword {
    "point" => :point(Vertex { arm: arm(fields[1]), mass: mass(fields[2]) })
    "load" => :load(name(fields[1]), mass(fields[2]), arm(fields[3]))
    "tank" => :tank(name(fields[1]), mass(fields[2]), arm(fields[3]))
    "burn" => :burn(name(fields[1]), mass(fields[2]))
    "taxi" => :taxi(name(fields[1]), mass(fields[2]))
    "limit" => :limit(phase(fields[1]), mass(fields[2]))
    "corner" => :corner(phase(fields[1]), Vertex { arm: arm(fields[2]), mass: mass(fields[3]) })
    "change" => :change(name(fields[1]), mass(fields[2]))
    else => fail :unknown_record
  }
}

// There's a CR after a `#`, and it isn't the one that's dropped.
spec fn has_bad_comment(line: [u8]) -> Bool {
  start = line.find('#') else return false
  any at in start..line.size - 1 { line[at] == '\r' }
}

// One CR at the end is dropped, and `#` starts a comment.
pub spec fn content_of(line: [u8]) -> [u8] {
  kept = if line.size > 0 and line[line.size - 1] == '\r' { line[..line.size - 1] } else { line }
  kept[..kept.find('#') else kept.size]
}

// The longest runs of bytes that are neither spaces nor tabs.
pub spec fn fields_of(content: [u8]) -> [[u8]] {
  decreases content.size

  if content.size == 0 { return [] }
  if is_blank(content[0]) { return fields_of(content[1..]) }
  end = content.find_where(byte => is_blank(byte)) else content.size
  [content[..end]] + fields_of(content[end..])
}

pub spec fn is_blank(byte: u8) -> Bool { byte == ' ' or byte == '\t' }

// How many fields a record has, with its keyword.
spec fn record_size(keyword: [u8]) -> Int? {
  match keyword {
    "point" | "burn" | "taxi" | "limit" | "change" => 3
    "load" | "tank" | "corner" => 4
    else => none
  }
}

// 1 to 32 ASCII letters, digits, `_` or `-`.
pub spec fn name(field: [u8]) -> [u8] fails LineProblem {
  if not (1 <= field.size <= 32 and every byte in field { is_name_byte(byte) }) { fail :bad_name }
  field
}

spec fn is_name_byte(byte: u8) -> Bool {
  'a' <= byte <= 'z' or 'A' <= byte <= 'Z' or '0' <= byte <= '9' or byte == '_' or byte == '-'
}

pub spec fn phase(field: [u8]) -> Phase fails LineProblem {
  if field == "ramp" { return :ramp }
  if field == "takeoff" { return :takeoff }
  if field == "landing" { return :landing }
  if field == "zero-fuel" { return :zero_fuel }
  fail :bad_phase
}

// One or more digits, then optionally `.` and exactly one digit. The result is in tenths.
pub spec fn mass(field: [u8]) -> Int fails LineProblem {
  if not is_decimal(field, 1) { fail :bad_number }
  tenths = value_of(field, 1)
  if tenths > 2_000_000_0 { fail :range }
  tenths
}

// An optional `-`, one or more digits, then optionally `.` and one to three digits. The result is
// in thousandths.
pub spec fn arm(field: [u8]) -> Int fails LineProblem {
  is_negative = field.size > 0 and field[0] == '-'
  unsigned = if is_negative { field[1..] } else { field }
  if not is_decimal(unsigned, 3) { fail :bad_number }
  thousandths = value_of(unsigned, 3)
  if thousandths > 100_000_000 { fail :range }
  if is_negative { -thousandths } else { thousandths }
}

pub spec fn is_decimal(field: [u8], places: Int) -> Bool {
  (whole, after_point) = field.cut('.')
  are_digits(whole)
    and if after_point is some(fraction) { are_digits(fraction) and fraction.size <= places }
}

spec fn are_digits(part: [u8]) -> Bool {
  part.size > 0 and every byte in part { '0' <= byte <= '9' }
}

// The number that's written, times 10 to the power of `places`.
pub spec fn value_of(field: [u8], places: Int) -> Int {
  (whole, after_point) = field.cut('.')
  fraction = after_point else []
  value_of_digits(whole, 10) * ten_to(places)
    + value_of_digits(fraction, 10) * ten_to(places - fraction.size)
}

pub spec fn ten_to(exponent: Int) -> Int {
  claim result >= 1

  if exponent <= 0 { 1 } else { 10 * ten_to(exponent - 1) }
}
