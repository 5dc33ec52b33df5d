// The lemmas behind the claims in harms.stet.
part of harms

proof fn phase_is_allowed(entries: [Entry], flight: Flight, phase: Phase) {
  require rules.describe(entries, flight) and flight.keeps_bounds()
  claim if flight.sheet is some(given) {
    given.allows(phase, mass_in(entries, phase), moment_in(entries, phase))
  }

  prove fuel.burned_moment(flight.burns, 0) == 0 by { nothing_is_burned_at_takeoff(flight.burns) }
}

proof fn nothing_is_burned_at_takeoff(burns: [fuel.Burn]) {
  claim fuel.burned_moment(burns, 0) == 0

  if burns.size > 0 { nothing_is_burned_at_takeoff(burns[..burns.size - 1]) }
}

spec fn has_every_limit(entries: [Entry]) -> Bool {
  every entry in entries {
    if entry is :limit(phase, limit) { rules.limit_of(entries, phase) == limit }
  }
}

proof fn every_limit_is_kept(lines: [[u8]]) {
  claim if rules.after_lines(lines) returns entries { has_every_limit(entries) }

  if lines.last() is some(line) {
    spec earlier = lines[..lines.size - 1]
    every_limit_is_kept(earlier)
    if rules.after_lines(earlier) returns entries
        and grammar.entry(line) returns some(entry)
        and rules.refusal(entries, entry) is none {
      a_record_keeps_limits(entries, entry)
    }
  }
}

proof fn a_record_keeps_limits(entries: [Entry], entry: Entry) {
  require has_every_limit(entries)
  require if entry is :limit(phase, _) { rules.limit_of(entries, phase) is none }
  claim has_every_limit(rules.after_entry(entries, entry))

  if entry is :change(name, mass) {
    rules.other_records_are_kept(entries, name, mass)
    a_change_adds_no_limit(entries, name, mass)
  }
}

proof fn a_change_adds_no_limit(entries: [Entry], name: [u8], mass: Mass) {
  spec changed = rules.with_mass(entries, name, mass)
  claim changed.size == entries.size
  claim every i, entry in changed {
    if entry is :limit(_, _) { entry == entries[i] }
  }

  if entries.size > 0 {
    a_change_adds_no_limit(entries[..entries.size - 1], name, mass)
  }
}

// The outside steps can be cut into longest runs in only one way.
proof fn runs_are_unique(a: [Run], b: [Run], step_count: Int) {
  require runs.are_apart(a, step_count) and runs.are_apart(b, step_count)
  require every step in 0..step_count { runs.covers(a, step) == runs.covers(b, step) }
  claim a == b

  if a.size > 0 { prove runs.covers(a, a[a.size - 1].to) }
  if b.size > 0 { prove runs.covers(b, b[b.size - 1].to) }
  if a.size > 0 and b.size > 0 {
    spec x = a[a.size - 1]
    spec y = b[b.size - 1]
    prove not runs.covers(a, x.from - 1) and not runs.covers(b, y.from - 1)

    // Both end at the last outside step, and begin just after the last inside one before it.
    prove x == y
    runs_are_unique(a[..a.size - 1], b[..b.size - 1], x.from)
  }
}

proof fn only_the_bound_changes(entries: [Entry], bound: Bound) {
  spec rest = without(entries, bound)
  claim rules.points(rest) == rules.points(entries)
  claim rules.burns(rest) == rules.burns(entries)
  claim rules.taxi_moment(rest) == rules.taxi_moment(entries)
  claim rules.total_taxi(rest) == rules.total_taxi(entries)
  claim rules.total_burn(rest) == rules.total_burn(entries)
  claim rules.ramp_mass(rest) == rules.ramp_mass(entries)
  claim rules.ramp_moment(rest) == rules.ramp_moment(entries)
  claim rules.zero_fuel_mass(rest) == rules.zero_fuel_mass(entries)
  claim rules.zero_fuel_moment(rest) == rules.zero_fuel_moment(entries)
  claim every phase: Phase {
    rules.limit_of(rest, phase)
      == if bound == :limit(phase) { none } else { rules.limit_of(entries, phase) }
  }

  claim every phase: Phase {
    rules.corners(rest, phase)
      == if bound == :envelope(phase) { [] } else { rules.corners(entries, phase) }
  }

  if entries.last() is some(last) {
    spec earlier = entries[..entries.size - 1]
    only_the_bound_changes(earlier, bound)
    if is_part_of(last, bound) {
      prove rest == without(earlier, bound)
    } else {
      prove rest == without(earlier, bound) + [last]
      prove rest[..rest.size - 1] == without(earlier, bound)
      if last is :burn(name, _) | :taxi(name, _) { names_are_kept(earlier, bound, name) }
    }
  }
}

proof fn names_are_kept(entries: [Entry], bound: Bound, name: [u8]) {
  claim rules.named(without(entries, bound), name) == rules.named(entries, name)

  if entries.size > 0 { names_are_kept(entries[..entries.size - 1], bound, name) }
}

// No name is repeated, and each change comes after the record that it names.
spec fn has_sound_names(written: [Entry]) -> Bool {
  last = written.last() else return true
  earlier = written[..written.size - 1]
  has_sound_names(earlier) and match last {
    :load(name, _, _) | :tank(name, _, _) => rules.named(earlier, name) is none
    :change(name, _) => rules.named(earlier, name) is not none
    else => true
  }
}

spec fn is_rewriting(entries: [Entry], written: [Entry]) -> Bool {
  entries == rewritten(written, written) and has_sound_names(written)
}

proof fn changes_are_written_in(lines: [[u8]]) {
  claim if rules.after_lines(lines) returns entries {
    as_written(lines) returns written and is_rewriting(entries, written)
  }

  if lines.last() is some(line) {
    spec earlier = lines[..lines.size - 1]
    changes_are_written_in(earlier)
    if rules.after_lines(earlier) returns entries
        and as_written(earlier) returns written
        and grammar.entry(line) returns some(entry)
        and rules.refusal(entries, entry) is none {
      if entry is :change(name, mass) {
        a_change_is_written_in(entries, written, name, mass)
      } else {
        another_record_is_added(entries, written, entry)
      }
    }
  }
}

proof fn a_change_is_written_in(entries: [Entry], written: [Entry], name: [u8], mass: Mass) {
  require is_rewriting(entries, written) and rules.named(entries, name) is not none
  claim is_rewriting(rules.with_mass(entries, name, mass), written + [:change(name, mass)])

  rewriting_keeps_names(written, written, name)
  one_more_change(written, written, name, mass)
}

proof fn another_record_is_added(entries: [Entry], written: [Entry], entry: Entry) {
  require is_rewriting(entries, written) and entry is not :change(_, _)
  require if entry is :load(name, _, _) | :tank(name, _, _) { rules.named(entries, name) is none }
  claim is_rewriting(entries + [entry], written + [entry])

  // The earlier records are rewritten as they were, and a new load or tank keeps its own mass.
  an_idle_record(written, written, entry)
  if entry is :load(name, _, _) | :tank(name, _, _) {
    rewriting_keeps_names(written, written, name)
    a_new_name_has_no_change(written, name)
  }
}

proof fn a_new_name_has_no_change(written: [Entry], name: [u8]) {
  require has_sound_names(written) and rules.named(written, name) is none
  claim last_change(written, name) is none

  if written.size > 0 { a_new_name_has_no_change(written[..written.size - 1], name) }
}

proof fn rewriting_keeps_names(written: [Entry], changes: [Entry], name: [u8]) {
  claim (rules.named(rewritten(written, changes), name) is none)
    == (rules.named(written, name) is none)

  if written.size > 0 {
    rewriting_keeps_names(written[..written.size - 1], changes, name)
  }
}

// A record rewrites nothing unless it's a change to a name that's there.
proof fn an_idle_record(written: [Entry], changes: [Entry], entry: Entry) {
  require if entry is :change(name, _) { rules.named(written, name) is none }
  claim rewritten(written, changes + [entry]) == rewritten(written, changes)

  if written.size > 0 { an_idle_record(written[..written.size - 1], changes, entry) }
}

proof fn one_more_change(written: [Entry], changes: [Entry], name: [u8], mass: Mass) {
  require has_sound_names(written)
  claim rewritten(written, changes + [:change(name, mass)])
    == rules.with_mass(rewritten(written, changes), name, mass)

  if written.last() is some(last) {
    spec earlier = written[..written.size - 1]
    if rules.declares(last, name) {
      an_idle_record(earlier, changes, :change(name, mass))
    } else {
      one_more_change(earlier, changes, name, mass)
    }
  }
}

proof fn a_lone_cr_is_refused(line: [u8]) {
  claim if grammar.entry(line) succeeds { has_no_lone_cr(line) }

  // One that isn't in the comment is in a field, and no kind of field may hold it.
  if line.size > 0 {
    spec before_lf = line[..line.size - 1]
    a_cr_is_in_a_field(grammar.content_of(before_lf))
    no_field_holds_a_cr(before_lf)
  }
}

proof fn a_cr_is_in_a_field(content: [u8]) {
  claim if content.has('\r') {
    any field in grammar.fields_of(content) { field.has('\r') }
  }
}

proof fn no_field_holds_a_cr(line: [u8]) {
  claim if grammar.entry_before_lf(line) succeeds {
    every field in grammar.fields_of(grammar.content_of(line)) { not field.has('\r') }
  }
}
