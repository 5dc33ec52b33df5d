// What a list of records means, and when the spec refuses one (R2 to R5, R15), for the claims about
// a plan. None of this runs. It works everything out from the records, and keeps no state.
import ./envelope
import ./flight { Flight }
import ./fuel { Burn }
import ./grammar { Entry }
import ./plan { PlanProblem }
import ./polygon { Vertex }
import ./records { LineProblem }
import ./sheet { Bounds, Phase, Sheet }
import ./units { Mass }

part proofs/rules

// The vertices in file order.
pub spec fn points(entries: [Entry]) -> [Vertex] {
  entries.flat_map(entry => if entry is :point(vertex) { [vertex] } else { [] })
}

// One phase's corners in file order.
pub spec fn corners(entries: [Entry], phase: Phase) -> [Vertex] {
  entries.flat_map(entry => if entry is :corner(of, vertex) and of == phase {
    [vertex]
  } else {
    []
  })
}

// R2.
pub spec fn ramp_mass(entries: [Entry]) -> Int { entries.sum(entry => mass_of(entry)) }
pub spec fn ramp_moment(entries: [Entry]) -> Int { entries.sum(entry => moment_of(entry)) }
pub spec fn takeoff_mass(entries: [Entry]) -> Int { ramp_mass(entries) - total_taxi(entries) }
pub spec fn takeoff_moment(entries: [Entry]) -> Int { ramp_moment(entries) - taxi_moment(entries) }

pub spec fn zero_fuel_mass(entries: [Entry]) -> Int {
  entries.sum(entry => if entry is :load(_, mass, _) { mass } else { 0 })
}

pub spec fn zero_fuel_moment(entries: [Entry]) -> Int {
  entries.sum(entry => if entry is :load(_, mass, arm) { mass * arm } else { 0 })
}

spec fn mass_of(entry: Entry) -> Int {
  if entry is :load(_, mass, _) | :tank(_, mass, _) { mass } else { 0 }
}

spec fn moment_of(entry: Entry) -> Int {
  if entry is :load(_, mass, arm) | :tank(_, mass, arm) { mass * arm } else { 0 }
}

// R3: the burns in file order, each with the arm of the earlier tank that it
// names. A zero burn changes nothing, so it's left out.
pub spec fn burns(entries: [Entry]) -> [Burn] {
  last = entries.last() else return []
  earlier = entries[..entries.size - 1]
  if last is :burn(name, amount) and amount > 0 and named(earlier, name) is some(:tank(_, _, arm)) {
    return burns(earlier) + [Burn { amount, arm }]
  }

  burns(earlier)
}

pub spec fn total_burn(entries: [Entry]) -> Int {
  entries.sum(entry => if entry is :burn(_, amount) { amount } else { 0 })
}

pub spec fn burned_from(entries: [Entry], tank: [u8]) -> Int {
  entries.sum(entry => if entry is :burn(name, amount) and name == tank { amount } else { 0 })
}

pub spec fn total_taxi(entries: [Entry]) -> Int {
  entries.sum(entry => if entry is :taxi(_, amount) { amount } else { 0 })
}

pub spec fn taxied_from(entries: [Entry], tank: [u8]) -> Int {
  entries.sum(entry => if entry is :taxi(name, amount) and name == tank { amount } else { 0 })
}

// Each amount counts at the arm of the earlier tank that it names.
pub spec fn taxi_moment(entries: [Entry]) -> Int {
  last = entries.last() else return 0
  earlier = entries[..entries.size - 1]
  if last is :taxi(name, amount) and named(earlier, name) is some(:tank(_, _, arm)) {
    return taxi_moment(earlier) + amount * arm
  }

  taxi_moment(earlier)
}

pub spec fn is_load_sheet(entries: [Entry]) -> Bool {
  any entry in entries { entry is :taxi(_, _) | :limit(_, _) | :corner(_, _) }
}

pub spec fn limit_of(entries: [Entry], phase: Phase) -> Mass? {
  last = entries.last() else return none
  if last is :limit(limited, mass) and limited == phase { return mass }
  limit_of(entries[..entries.size - 1], phase)
}

// The load or tank that has this name.
pub spec fn named(entries: [Entry], name: [u8]) -> Entry? {
  last = entries.last() else return none
  if declares(last, name) { last } else { named(entries[..entries.size - 1], name) }
}

pub spec fn declares(entry: Entry, wanted: [u8]) -> Bool {
  entry is :load(name, _, _) | :tank(name, _, _) and name == wanted
}

// R15: the same records, but the load or tank that has this name has this mass.
pub spec fn with_mass(entries: [Entry], name: [u8], mass: Mass) -> [Entry] {
  last = entries.last() else return []
  earlier = entries[..entries.size - 1]
  match last {
    :load(own, _, arm) if own == name => earlier + [:load(name, mass, arm)]
    :tank(own, _, arm) if own == name => earlier + [:tank(name, mass, arm)]
    else => with_mass(earlier, name, mass) + [last]
  }
}

// The records of these lines, or the reason why the first bad one is refused.
pub spec fn after_lines(lines: [[u8]]) -> [Entry] fails LineProblem {
  last = lines.last() else return []
  after_line(after_lines(lines[..lines.size - 1]), last)
}

// The records after one more line, or the reason why that line is refused.
pub spec fn after_line(entries: [Entry], line: [u8]) -> [Entry] fails LineProblem {
  entry = grammar.entry(line) else return entries
  if refusal(entries, entry) is some(problem) { fail problem }
  after_entry(entries, entry)
}

// A change isn't kept as a record of its own, but is written into the one that it names.
pub spec fn after_entry(entries: [Entry], entry: Entry) -> [Entry] {
  if entry is :change(name, mass) { with_mass(entries, name, mass) } else { entries + [entry] }
}

// The checks of a line that depend on the lines before it.
pub spec fn refusal(earlier: [Entry], entry: Entry) -> LineProblem? {
  match entry {
    :point(_) => if points(earlier).size >= 100 { :too_many_points } else { none }
    :load(name, _, _) | :tank(name, _, _) => if named(earlier, name) is none {
      none
    } else {
      :duplicate_name
    }
    :burn(name, amount) | :taxi(name, amount) => {
      some(:tank(_, mass, _)) = named(earlier, name) else return :unknown_tank
      drawn = burned_from(earlier, name) + taxied_from(earlier, name)
      if amount > mass - drawn { :overdrawn } else { none }
    }
    :limit(phase, _) => if limit_of(earlier, phase) is none { none } else { :duplicate_limit }
    :corner(phase, _) => if corners(earlier, phase).size >= 100 { :too_many_points } else { none }
    :change(name, mass) => {
      if named(earlier, name) is none { return :unknown_name }
      if mass < burned_from(earlier, name) + taxied_from(earlier, name) { :overdrawn } else { none }
    }
  }
}

// The checks after all lines, in the spec's order.
pub spec fn final_refusal(entries: [Entry]) -> PlanProblem? {
  vertices = points(entries)
  if vertices.size == 0 { return :missing_envelope }
  if vertices.size < 3 { return :short_envelope(none) }
  if not envelope.meets_r8(vertices) { return :bad_envelope(none) }
  if corners_refusal(entries, :ramp) is some(problem) { return problem }
  if corners_refusal(entries, :takeoff) is some(problem) { return problem }
  if corners_refusal(entries, :landing) is some(problem) { return problem }
  if corners_refusal(entries, :zero_fuel) is some(problem) { return problem }
  if takeoff_mass(entries) - total_burn(entries) <= 0 { return :no_mass }
  if is_load_sheet(entries) and zero_fuel_mass(entries) == 0 { return :no_mass }
  if ramp_mass(entries) > 2_000_000_0 { return :too_heavy }
  none
}

pub spec fn corners_refusal(entries: [Entry], phase: Phase) -> PlanProblem? {
  vertices = corners(entries, phase)
  if vertices.size == 0 { return none }
  if vertices.size < 3 { return :short_envelope(phase) }
  if envelope.meets_r8(vertices) { none } else { :bad_envelope(phase) }
}

pub spec fn describe(entries: [Entry], flight: Flight) -> Bool {
  flight.envelope == points(entries)
    and flight.takeoff.mass == takeoff_mass(entries)
    and flight.takeoff.moment == takeoff_moment(entries)
    and flight.burns == burns(entries)
    and flight.last_step == total_burn(entries)
    and (flight.sheet is not none) == is_load_sheet(entries)
    and if flight.sheet is some(sheet) { describe_sheet(entries, sheet) }
}

pub spec fn describe_sheet(entries: [Entry], sheet: Sheet) -> Bool {
  sheet.ramp.mass == ramp_mass(entries)
    and sheet.ramp.moment == ramp_moment(entries)
    and sheet.zero_fuel.mass == zero_fuel_mass(entries)
    and sheet.zero_fuel.moment == zero_fuel_moment(entries)
    and describe_bounds(entries, sheet.bounds)
}

pub spec fn describe_bounds(entries: [Entry], bounds: [Bounds; 4]) -> Bool {
  every phase: Phase {
    bounds[Int(phase)].limit == limit_of(entries, phase)
      and bounds[Int(phase)].corners == corners(entries, phase)
  }
}
