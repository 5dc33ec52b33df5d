// The lemmas behind the claims in harms.stet.
part of harms

proof fn phase_is_allowed(entries: [Entry], flight: Flight, phase: Phase) {
  require rules.describe(entries, flight) and flight.keeps_bounds()
  claim if flight.sheet is some(given) {
    given.allows(phase, mass_in(entries, phase), moment_in(entries, phase))
  }

  prove fuel.burned_moment(flight.burns, 0) == 0 by { nothing_is_burned_at_takeoff(flight.burns) }
}

proof fn nothing_is_burned_at_takeoff(burns: [fuel.Burn]) {
  claim fuel.burned_moment(burns, 0) == 0

  if burns.size > 0 { nothing_is_burned_at_takeoff(burns[..burns.size - 1]) }
}

proof fn every_limit_is_kept(lines: [[u8]]) {
  claim if rules.after_lines(lines) returns entries {
    every entry in entries {
      if entry is :limit(phase, limit) { rules.limit_of(entries, phase) == limit }
    }
  }

  if lines.size > 0 { every_limit_is_kept(lines[..lines.size - 1]) }
}

// The outside steps can be cut into longest runs in only one way.
proof fn runs_are_unique(a: [Run], b: [Run], step_count: Int) {
  require runs.are_apart(a, step_count) and runs.are_apart(b, step_count)
  require every step in 0..step_count { runs.covers(a, step) == runs.covers(b, step) }
  claim a == b

  if a.size > 0 { prove runs.covers(a, a[a.size - 1].to) }
  if b.size > 0 { prove runs.covers(b, b[b.size - 1].to) }
  if a.size > 0 and b.size > 0 {
    spec x = a[a.size - 1]
    spec y = b[b.size - 1]
    last_run_is_last(a, step_count)
    prove not runs.covers(a, x.from - 1) and not runs.covers(b, y.from - 1)

    // Both end at the last outside step, and begin just after the last inside one before it.
    prove x == y
    runs_are_unique(a[..a.size - 1], b[..b.size - 1], x.from)
  }
}

proof fn last_run_is_last(all: [Run], step_count: Int) {
  require runs.are_apart(all, step_count) and all.size > 0
  claim every i in 0..all.size - 1 { all[i].to + 2 <= all[all.size - 1].from }

  if all.size > 1 { last_run_is_last(all[..all.size - 1], step_count) }
}

proof fn only_the_bound_changes(entries: [Entry], bound: Bound) {
  spec rest = without(entries, bound)
  claim rules.points(rest) == rules.points(entries)
  claim rules.burns(rest) == rules.burns(entries)
  claim rules.taxi_moment(rest) == rules.taxi_moment(entries)
  claim rules.total_taxi(rest) == rules.total_taxi(entries)
  claim rules.total_burn(rest) == rules.total_burn(entries)
  claim rules.ramp_mass(rest) == rules.ramp_mass(entries)
  claim rules.ramp_moment(rest) == rules.ramp_moment(entries)
  claim rules.zero_fuel_mass(rest) == rules.zero_fuel_mass(entries)
  claim rules.zero_fuel_moment(rest) == rules.zero_fuel_moment(entries)
  claim every phase: Phase {
    rules.limit_of(rest, phase)
      == if bound == :limit(phase) { none } else { rules.limit_of(entries, phase) }
  }

  claim every phase: Phase {
    rules.corners(rest, phase)
      == if bound == :envelope(phase) { [] } else { rules.corners(entries, phase) }
  }

  if entries.last() is some(last) {
    spec earlier = entries[..entries.size - 1]
    only_the_bound_changes(earlier, bound)
    if is_part_of(last, bound) {
      prove rest == without(earlier, bound)
    } else {
      prove rest == without(earlier, bound) + [last]
      prove rest[..rest.size - 1] == without(earlier, bound)
      if last is :burn(name, _) | :taxi(name, _) { names_are_kept(earlier, bound, name) }
    }
  }
}

proof fn names_are_kept(entries: [Entry], bound: Bound, name: [u8]) {
  claim rules.named(without(entries, bound), name) == rules.named(entries, name)

  if entries.size > 0 { names_are_kept(entries[..entries.size - 1], bound, name) }
}
