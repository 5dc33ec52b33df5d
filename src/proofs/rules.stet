// What a change does to the records' meaning, for the claims in plan.stet and harms.stet.
part of rules

pub proof fn other_records_are_kept(entries: [Entry], name: [u8], mass: Mass) {
  spec changed = with_mass(entries, name, mass)
  claim points(changed) == points(entries)
  claim total_burn(changed) == total_burn(entries)
  claim total_taxi(changed) == total_taxi(entries)
  claim is_load_sheet(changed) == is_load_sheet(entries)
  claim every phase: Phase { limit_of(changed, phase) == limit_of(entries, phase) }
  claim every phase: Phase { corners(changed, phase) == corners(entries, phase) }

  if entries.last() is some(last) {
    spec earlier = entries[..entries.size - 1]
    other_records_are_kept(earlier, name, mass)
    prove changed[..changed.size - 1]
      == if declares(last, name) { earlier } else { with_mass(earlier, name, mass) }
  }
}

pub proof fn draws_keep_their_arms(entries: [Entry], name: [u8], mass: Mass) {
  spec changed = with_mass(entries, name, mass)
  claim burns(changed) == burns(entries)
  claim taxi_moment(changed) == taxi_moment(entries)

  if entries.last() is some(last) {
    spec earlier = entries[..entries.size - 1]
    if not declares(last, name) {
      draws_keep_their_arms(earlier, name, mass)
      prove changed[..changed.size - 1] == with_mass(earlier, name, mass)
      if last is :burn(tank, _) | :taxi(tank, _) { arm_is_kept(earlier, name, mass, tank) }
    }
  }
}

proof fn arm_is_kept(entries: [Entry], name: [u8], mass: Mass, tank: [u8]) {
  spec found = named(with_mass(entries, name, mass), tank)
  claim if named(entries, tank) is some(:tank(_, _, arm)) {
    found is some(:tank(_, _, same)) and same == arm
  } else {
    found is not some(:tank(_, _, _))
  }
}

// The load or tank with this name gets the new mass and keeps its arm. The others are as they were,
// and so is what's been drawn from each tank.
pub proof fn only_the_named_mass_changes(entries: [Entry], name: [u8], mass: Mass) {
  spec changed = with_mass(entries, name, mass)
  claim every other: [u8] { burned_from(changed, other) == burned_from(entries, other) }
  claim every other: [u8] { taxied_from(changed, other) == taxied_from(entries, other) }
  claim every other: [u8] {
    match named(entries, other) {
      some(:load(_, _, arm)) if other == name => named(changed, other) == :load(name, mass, arm)
      some(:tank(_, _, arm)) if other == name => named(changed, other) == :tank(name, mass, arm)
      else => named(changed, other) == named(entries, other)
    }
  }

  if entries.size > 0 {
    only_the_named_mass_changes(entries[..entries.size - 1], name, mass)
  }
}

pub proof fn sums_move_by_the_difference(entries: [Entry], name: [u8], mass: Mass) {
  spec changed = with_mass(entries, name, mass)
  claim if named(entries, name) is some(:load(_, had, arm)) {
    ramp_mass(changed) == ramp_mass(entries) - had + mass
      and ramp_moment(changed) == ramp_moment(entries) - had * arm + mass * arm
      and zero_fuel_mass(changed) == zero_fuel_mass(entries) - had + mass
      and zero_fuel_moment(changed) == zero_fuel_moment(entries) - had * arm + mass * arm
  }

  claim if named(entries, name) is some(:tank(_, had, arm)) {
    ramp_mass(changed) == ramp_mass(entries) - had + mass
      and ramp_moment(changed) == ramp_moment(entries) - had * arm + mass * arm
      and zero_fuel_mass(changed) == zero_fuel_mass(entries)
      and zero_fuel_moment(changed) == zero_fuel_moment(entries)
  }

  if entries.size > 0 {
    sums_move_by_the_difference(entries[..entries.size - 1], name, mass)
  }
}
