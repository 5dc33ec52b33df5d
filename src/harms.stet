// What must never happen to someone who relies on a report, in terms of what they wrote. The names
// in quotes are those of NOTES.md's rules. None of this runs.
import ./flight { Findings, Flight }
import ./fuel
import ./grammar { Entry }
import ./polygon
import ./records { LineProblem }
import ./rules
import ./runs { Run }
import ./sheet { Phase }
import ./units { Mass }

part proofs/harms

// No `limit` line is exceeded, and no phase is outside the outline that its `corner` lines draw.
pub spec fn breaks_no_bound(entries: [Entry]) -> Bool {
  every entry in entries {
    match entry {
      :limit(phase, limit) => mass_in(entries, phase) <= limit
      :corner(phase, _) => polygon.is_inside(
        rules.corners(entries, phase),
        mass_in(entries, phase),
        moment_in(entries, phase),
      )
      else => true
    }
  }
}

spec fn mass_in(entries: [Entry], phase: Phase) -> Int {
  match phase {
    :ramp => rules.ramp_mass(entries)
    :takeoff => rules.takeoff_mass(entries)
    :landing => rules.takeoff_mass(entries) - rules.total_burn(entries)
    :zero_fuel => rules.zero_fuel_mass(entries)
  }
}

spec fn moment_in(entries: [Entry], phase: Phase) -> Int {
  match phase {
    :ramp => rules.ramp_moment(entries)
    :takeoff => rules.takeoff_moment(entries)
    :landing => rules.takeoff_moment(entries)
      - fuel.burned_moment(rules.burns(entries), rules.total_burn(entries))
    :zero_fuel => rules.zero_fuel_moment(entries)
  }
}

// "The verdict is right", for the phases. `main` claims that exit 0 comes only with such a flight,
// and that it keeps its bounds.
pub proof fn no_bound_is_forgotten(lines: [[u8]], entries: [Entry], flight: Flight) {
  require rules.after_lines(lines) == entries and rules.describe(entries, flight)
  claim if flight.keeps_bounds() { breaks_no_bound(entries) }

  every_limit_is_kept(lines)
  if flight.keeps_bounds() and flight.sheet is some(given) {
    prove every phase: Phase {
      given.allows(phase, mass_in(entries, phase), moment_in(entries, phase))
    } by {
      phase_is_allowed(entries, flight, phase)
    }
  }

  prove every entry in entries {
    if entry is :corner(phase, _) { rules.corners(entries, phase).size > 0 }
  }
}

// "Fuel is used only once": what's taxied and burned from a tank never adds up to more than its
// latest mass.
pub proof fn no_fuel_is_used_twice(lines: [[u8]], tank: [u8]) {
  claim if rules.after_lines(lines) returns entries {
    held = if rules.named(entries, tank) is some(:tank(_, mass, _)) { mass } else { 0 }
    rules.taxied_from(entries, tank) + rules.burned_from(entries, tank) <= held
  }

  if lines.last() is some(line) {
    spec earlier = lines[..lines.size - 1]
    no_fuel_is_used_twice(earlier, tank)
    if rules.after_lines(earlier) returns entries
        and grammar.entry(line) returns some(:change(name, mass)) {
      rules.only_the_named_mass_changes(entries, name, mass)
    }
  }
}

// A phase's limit, or all of its corners.
pub spec type Bound = limit(Phase) | envelope(Phase)

spec fn without(entries: [Entry], bound: Bound) -> [Entry] {
  entries.filter(entry => not is_part_of(entry, bound))
}

spec fn is_part_of(entry: Entry, bound: Bound) -> Bool {
  match entry {
    :limit(phase, _) => bound == :limit(phase)
    :corner(phase, _) => bound == :envelope(phase)
    else => false
  }
}

// "A bound only tightens". `bounded` is the flight of these records, and `plain` is theirs without
// one bound, wherever its lines stand.
pub proof fn a_bound_only_tightens(
  entries: [Entry],
  bound: Bound,
  bounded: Flight,
  bounded_findings: Findings,
  plain: Flight,
  plain_findings: Findings,
) {
  require rules.describe(entries, bounded) and bounded.has_findings(bounded_findings)
  require rules.describe(without(entries, bound), plain) and plain.has_findings(plain_findings)
  claim if bounded.stays_inside() and bounded.keeps_bounds() {
    plain.stays_inside() and plain.keeps_bounds()
  }

  claim bounded_findings.excursions == plain_findings.excursions

  only_the_bound_changes(entries, bound)
  runs_are_unique(
    bounded_findings.excursions.map(excursion => excursion.steps),
    plain_findings.excursions.map(excursion => excursion.steps),
    plain.last_step + 1,
  )
}

// Each line's record just as it's written, changes included.
spec fn as_written(lines: [[u8]]) -> [Entry] fails LineProblem {
  last = lines.last() else return []
  earlier = as_written(lines[..lines.size - 1])
  if grammar.entry(last) is some(entry) { earlier + [entry] } else { earlier }
}

spec fn last_change(written: [Entry], name: [u8]) -> Mass? {
  last = written.last() else return none
  if last is :change(changed, mass) and changed == name { return mass }
  last_change(written[..written.size - 1], name)
}

// What a crew would write with no `change` record: each load and tank has the mass of its last
// change anywhere in `changes`, or else its own, and every other record is as it was.
spec fn rewritten(written: [Entry], changes: [Entry]) -> [Entry] {
  last = written.last() else return []
  earlier = rewritten(written[..written.size - 1], changes)
  match last {
    :load(name, mass, arm) => earlier + [:load(name, last_change(changes, name) else mass, arm)]
    :tank(name, mass, arm) => earlier + [:tank(name, last_change(changes, name) else mass, arm)]
    :change(_, _) => earlier
    else => earlier + [last]
  }
}

// "The figures are exact and up to date". `main` claims that the whole report, and `no-mass` or
// `too-heavy`, come from these entries alone, so a mass that was replaced can't show anywhere.
pub proof fn only_the_latest_mass_counts(lines: [[u8]]) {
  claim if rules.after_lines(lines) returns entries {
    as_written(lines) returns written and entries == rewritten(written, written)
  }

  changes_are_written_in(lines)
}

// "A cut or hidden line gets no verdict", for a cut line. `read_flight` claims this of any input
// that gets a verdict.
pub spec fn stops_between_lines(input: [u8]) -> Bool {
  input.size == 0 or input[input.size - 1] == '\n'
}

// The same rule for a hidden line, which is claimed in the same way. An editor that ends a line at
// a CR shows the same lines as the program reads.
pub spec fn has_no_lone_cr(input: [u8]) -> Bool {
  every at, byte in input {
    if byte == '\r' { at + 1 < input.size and input[at + 1] == '\n' }
  }
}

pub proof fn accepted_lines_are_intact(lines: [[u8]]) {
  spec input = lines.flat_map(line => line)
  claim if rules.after_lines(lines) succeeds {
    stops_between_lines(input) and has_no_lone_cr(input)
  }

  if lines.last() is some(last) {
    accepted_lines_are_intact(lines[..lines.size - 1])
    a_lone_cr_is_refused(last)
  }
}
