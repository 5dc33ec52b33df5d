// Reads one line of input, with the checks that need no other line.
import ./grammar { Entry }
import ./polygon { Vertex }
import ./sheet { Phase }
import ./units { Arm, Mass, max_arm, max_mass }

pub type Record =
  | point(Vertex)
  | load(name: Str, mass: Mass, arm: Arm)
  | tank(name: Str, mass: Mass, arm: Arm)
  | burn(name: Str, amount: Mass)
  | taxi(name: Str, amount: Mass)
  | limit(Phase, Mass)
  | corner(Phase, Vertex)
  | change(name: Str, mass: Mass)

pub table LineProblem | word: Str {
  unended_line        | "unended-line"
  bad_comment         | "bad-comment"
  unknown_record      | "unknown-record"
  missing_field       | "missing-field"
  extra_field         | "extra-field"
  bad_name            | "bad-name"
  bad_phase           | "bad-phase"
  bad_number          | "bad-number"
  range               | "range"
  too_many_points     | "too-many-points"
  duplicate_name      | "duplicate-name"
  duplicate_limit     | "duplicate-limit"
  unknown_tank        | "unknown-tank"
  unknown_name        | "unknown-name"
  overdrawn           | "overdrawn"
}

const max_name_bytes = 32
const max_fields = 4
const blank = ascii_set(" \t")
const name_byte = ascii_set_where(c => c is 'a'..='z' | 'A'..='Z' | '0'..='9' | '_' | '-')

pub spec fn Record.entry(self) -> Entry {
  match self {
    :point(vertex) => :point(vertex)
    :load(name, mass, arm) => :load(name.bytes, mass, arm)
    :tank(name, mass, arm) => :tank(name.bytes, mass, arm)
    :burn(name, amount) => :burn(name.bytes, amount)
    :taxi(name, amount) => :taxi(name.bytes, amount)
    :limit(phase, mass) => :limit(phase, mass)
    :corner(phase, vertex) => :corner(phase, vertex)
    :change(name, mass) => :change(name.bytes, mass)
  }
}

// The line comes as it is in the input, with any LF. Returns none if it has no fields.
pub fn parse_with_lf(line: [u8]) -> Record? {
  claim if succeeds {
    grammar.entry(line) == if result is some(record) { some(record.entry()) } else { none }
  }

  claim if fails problem { grammar.entry(line) fails problem }

  parse_before_lf(line.strip_suffix("\n") else fail LineProblem.unended_line)
}

fn parse_before_lf(line: [u8]) -> Record? {
  claim if succeeds {
    grammar.entry_before_lf(line)
      == if result is some(record) { some(record.entry()) } else { none }
  }

  claim if fails problem { grammar.entry_before_lf(line) fails problem }

  (content, comment) = (line.strip_suffix("\r") else line).cut('#')

  // Some editors show what follows a CR as a line of its own.
  if comment is some(remark) and remark.has('\r') { fail LineProblem.bad_comment }

  prove content == grammar.content_of(line)
  match first_fields(content) {
    [] => none
    ["point", arm, mass] => :point(Vertex { arm: parse_arm(arm), mass: parse_mass(mass) })
    ["load", name, mass, arm] => :load(parse_name(name), parse_mass(mass), parse_arm(arm))
    ["tank", name, mass, arm] => :tank(parse_name(name), parse_mass(mass), parse_arm(arm))
    ["burn", name, amount] => :burn(parse_name(name), parse_mass(amount))
    ["taxi", name, amount] => :taxi(parse_name(name), parse_mass(amount))
    ["limit", phase, mass] => :limit(parse_phase(phase), parse_mass(mass))
    ["corner", phase, arm, mass] =>
      :corner(parse_phase(phase), Vertex { arm: parse_arm(arm), mass: parse_mass(mass) })
    ["change", name, mass] => :change(parse_name(name), parse_mass(mass))
    ["point" | "burn" | "taxi" | "limit" | "change", _, _, _, ..]
      | ["load" | "tank" | "corner", _, _, _, _, ..] => fail LineProblem.extra_field
    ["point" | "burn" | "taxi" | "limit" | "change" | "load" | "tank" | "corner", ..] =>
      fail LineProblem.missing_field
    else => fail LineProblem.unknown_record
  }
}

// Stops at one more field than any record has, since a line may have millions.
fn first_fields(content: [u8]) -> List<[u8]> {
  spec all = grammar.fields_of(content)
  claim result == all[..min(all.size, 5)]
  claim every field in result { not field.is_empty() }

  var fields = List<[u8]>(), rest = content
  while fields.size <= max_fields {
    invariant fields + grammar.fields_of(rest) == all and fields.size <= 5

    proof blanks_are_skipped(rest, rest.skip(0, blank))
    rest = rest[rest.skip(0, blank)..]
    if rest.is_empty() { break }

    end = rest.find_in(blank) else rest.size
    fields.push(rest[..end])
    rest = rest[end..]
  }

  fields
}

proof fn blanks_are_skipped(content: [u8], count: Int) {
  require 0 <= count <= content.size and every i in 0..count { grammar.is_blank(content[i]) }
  claim grammar.fields_of(content[count..]) == grammar.fields_of(content)

  if count > 0 { blanks_are_skipped(content, count - 1) }
}

fn parse_name(field: [u8]) -> Str {
  proved require not field.is_empty()
  claim if succeeds { result.bytes == grammar.name(field) }
  claim if fails problem { grammar.name(field) fails problem }

  name = field.utf8() else fail LineProblem.bad_name
  if name.size > max_name_bytes or not field.all(byte => name_byte.has(byte)) {
    fail LineProblem.bad_name
  }

  name
}

fn parse_phase(field: [u8]) -> Phase {
  claim if succeeds { result == grammar.phase(field) }
  claim if fails problem { grammar.phase(field) fails problem }

  Phase.all.first_where(phase => phase.word.bytes == field) else fail LineProblem.bad_phase
}

fn parse_mass(field: [u8]) -> Mass {
  claim if succeeds { result == grammar.mass(field) }
  claim if fails problem { grammar.mass(field) fails problem }

  parse_unsigned(field, places: 1, limit: max_mass)
}

fn parse_arm(field: [u8]) -> Arm {
  claim if succeeds { result == grammar.arm(field) }
  claim if fails problem { grammar.arm(field) fails problem }

  if field.strip_prefix("-") is some(digits) {
    return -parse_unsigned(digits, places: 3, limit: max_arm)
  }

  parse_unsigned(field, places: 3, limit: max_arm)
}

// Reads a decimal with up to this many places, as a count of its last place.
fn parse_unsigned(field: [u8], places: u8, limit: u32) -> Int {
  proved require places == 1 or places == 3
  claim if succeeds { 0 <= result <= limit }
  claim if not grammar.is_decimal(field, places) {
    fails :bad_number
  } else if grammar.value_of(field, places) > limit {
    fails :range
  } else {
    succeeds and result == grammar.value_of(field, places)
  }

  (whole, after_point) = field.cut('.')
  fraction = after_point else "0".bytes
  if not is_digits(whole) or not is_digits(fraction) or fraction.size > places {
    fail LineProblem.bad_number
  }

  var value: u32 = 0
  for at, digit in whole {
    invariant value == value_of_digits(whole[..at], 10) and value <= limit

    proof valued_on(whole, 10, at + 1)
    value = append_digit(value, digit, limit)
  }

  for place in 0..places {
    invariant value <= limit
    invariant value
      == value_of_digits(whole, 10) * grammar.ten_to(place)
        + value_of_digits(fraction[..min(place, fraction.size)], 10) * grammar.ten_to(
          place - fraction.size
        )

    value = append_digit(value, fraction.get(place) else '0', limit)
  }

  value
}

fn is_digits(field: [u8]) -> Bool { not field.is_empty() and field.all(byte => byte.is_digit()) }

// More digits never make a number smaller, so it's out of range as soon as its start is.
fn append_digit(value: u32, digit: u8, limit: u32) -> u32 {
  require digit.is_digit()

  longer = Int(value) * 10 + (digit - '0')
  if longer > limit { fail LineProblem.range }
  u32(longer)
}
