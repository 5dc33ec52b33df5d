// Standard output in the spec's own terms, for the claims about printing. None of this runs.
import ./flight { Excursion, Findings }
import ./grammar
import ./sheet { Phase, Weighing }
import ./units { State }

pub spec fn report(findings: Findings) -> [u8] {
  opening(findings) + excursion_lines(findings.excursions) + closing(findings)
}

pub spec fn opening(findings: Findings) -> [u8] {
  findings.phases.flat_map(found => phase_line(found))
}

pub spec fn phase_line(found: Weighing) -> [u8] {
  phase_name(found.phase) + " " + mass_and_cg(found.state) + " " + phase_state(found) + "\n"
}

pub spec fn phase_name(phase: Phase) -> [u8] {
  match phase {
    :ramp => "ramp"
    :takeoff => "takeoff"
    :landing => "landing"
    :zero_fuel => "zero-fuel"
  }
}

// R14.
spec fn phase_state(found: Weighing) -> [u8] {
  if found.fails_a_check() { return "outside" }
  is_unchecked =
    found.limit is none and found.is_in_own_envelope is none and found.is_in_main_envelope is none
  if is_unchecked { "unchecked" } else { "inside" }
}

pub spec fn excursion_lines(excursions: [Excursion]) -> [u8] {
  excursions.flat_map(excursion => excursion_line(excursion))
}

pub spec fn excursion_line(excursion: Excursion) -> [u8] {
  "excursion "
    + mass(excursion.steps.from)
    + " "
    + mass(excursion.steps.to)
    + " "
    + mass_and_cg(excursion.start)
    + "\n"
}

pub spec fn closing(findings: Findings) -> [u8] {
  findings.phases.flat_map(found => limit_line(found))
    + findings.phases.flat_map(found => envelope_line(found))
    + verdict_line(findings)
}

pub spec fn limit_line(found: Weighing) -> [u8] {
  limit = found.limit else return []
  "limit "
    + phase_name(found.phase)
    + " "
    + mass(limit)
    + " "
    + margin(limit - found.state.mass)
    + if found.state.mass > limit { " outside\n" } else { " inside\n" }
}

pub spec fn envelope_line(found: Weighing) -> [u8] {
  is_inside = found.is_in_own_envelope else return []
  "envelope " + phase_name(found.phase) + if is_inside { " inside\n" } else { " outside\n" }
}

// R10.
spec fn verdict_line(findings: Findings) -> [u8] {
  is_outside = findings.excursions.size > 0
    or any found in findings.phases { found.fails_a_check() }
  if is_outside { "verdict outside\n" } else { "verdict inside\n" }
}

pub spec fn mass_and_cg(state: State) -> [u8] {
  require state.mass > 0

  mass(state.mass) + " " + arm(nearest(state.moment, state.mass))
}

// R11: add a half to the CG's size, and round down.
pub spec fn nearest(top: Int, bottom: Int) -> Int {
  require bottom > 0

  size = (2 * top.abs() + bottom) / (2 * bottom)
  if top < 0 { -size } else { size }
}

pub spec fn mass(tenths: Int) -> [u8] {
  require tenths >= 0

  decimal(tenths / 10) + "." + decimal(tenths % 10)
}

pub spec fn margin(tenths: Int) -> [u8] {
  if tenths >= 0 { mass(tenths) } else { "-" + mass(tenths.abs()) }
}

pub spec fn arm(thousandths: Int) -> [u8] {
  size = thousandths.abs()
  digits = decimal(size / 1000) + "." + zero_padded(size % 1000, 3)
  if thousandths < 0 { "-" + digits } else { digits }
}

// Nobody misreads a mass or a CG: as a decimal number, what's printed has just the value meant.
pub proof fn mass_reads_back(tenths: Int) {
  require 0 <= tenths <= Int.max_value()
  claim grammar.is_decimal(mass(tenths), 1) and grammar.value_of(mass(tenths), 1) == tenths
}

pub proof fn arm_reads_back(thousandths: Int) {
  require 0 <= thousandths <= Int.max_value()
  claim grammar.is_decimal(arm(thousandths), 3)
    and grammar.value_of(arm(thousandths), 3) == thousandths
  claim if thousandths > 0 { arm(-thousandths) == "-" + arm(thousandths) }

  number_reads_back(thousandths % 1000, 3)
}
