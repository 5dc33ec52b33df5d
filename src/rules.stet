// What a list of records means, and when the spec refuses one (R2 to R5), for the claims in
// plan.stet. None of this runs. It works everything out from the records, and keeps no state.
import ./grammar { Entry }
import ./records { LineProblem }

// The vertices as (arm, mass), in file order.
pub spec fn points(entries: [Entry]) -> [(Int, Int)] {
  entries.flat_map(entry => if entry is :point(arm, mass) { [(arm, mass)] } else { [] })
}

// R2.
pub spec fn takeoff_mass(entries: [Entry]) -> Int { entries.sum(entry => mass_of(entry)) }
pub spec fn takeoff_moment(entries: [Entry]) -> Int { entries.sum(entry => moment_of(entry)) }

spec fn mass_of(entry: Entry) -> Int {
  if entry is :load(_, mass, _) | :tank(_, mass, _) { mass } else { 0 }
}

spec fn moment_of(entry: Entry) -> Int {
  if entry is :load(_, mass, arm) | :tank(_, mass, arm) { mass * arm } else { 0 }
}

// R3: the burns as (amount, arm), in file order, each with the arm of the earlier tank that it
// names. A zero burn changes nothing, so it's left out.
pub spec fn burns(entries: [Entry]) -> [(Int, Int)] {
  last = entries.last() else return []
  earlier = entries[..entries.size - 1]
  if last is :burn(name, amount) and amount > 0 and named(earlier, name) is some(:tank(_, _, arm)) {
    return burns(earlier) + [(amount, arm)]
  }

  burns(earlier)
}

pub spec fn total_burn(entries: [Entry]) -> Int {
  entries.sum(entry => if entry is :burn(_, amount) { amount } else { 0 })
}

pub spec fn burned_from(entries: [Entry], tank: [u8]) -> Int {
  entries.sum(entry => if entry is :burn(name, amount) and name == tank { amount } else { 0 })
}

// The load or tank that has this name.
pub spec fn named(entries: [Entry], name: [u8]) -> Entry? {
  last = entries.last() else return none
  if declares(last, name) { last } else { named(entries[..entries.size - 1], name) }
}

pub spec fn declares(entry: Entry, wanted: [u8]) -> Bool {
  entry is :load(name, _, _) | :tank(name, _, _) and name == wanted
}

// The records after one more line, or the reason why that line is refused.
pub spec fn after_line(entries: [Entry], line: [u8]) -> [Entry] fails LineProblem {
  entry = grammar.entry(line) else return entries
  if refusal(entries, entry) is some(problem) { fail problem }
  entries + [entry]
}

// Checks 4 and 5 of a line.
pub spec fn refusal(earlier: [Entry], entry: Entry) -> LineProblem? {
  match entry {
    :point(_, _) => if points(earlier).size >= 100 { :too_many_points } else { none }
    :load(name, _, _) | :tank(name, _, _) => if named(earlier, name) is none {
      none
    } else {
      :duplicate_name
    }
    :burn(name, amount) => {
      some(:tank(_, mass, _)) = named(earlier, name) else return :unknown_tank
      if amount > mass - burned_from(earlier, name) { :overdrawn } else { none }
    }
  }
}
