// Checks every step and phase of a flight, and gives the verdict (R6, R9, R10, R12).
import ./envelope { meets_r8 }
import ./fuel { Burn, Tracker }
import ./polygon { Vertex }
import ./runs { Run }
import ./sheet { Bounds, Phase, Sheet, Weighing }
import ./units { Mass, State, StateInRange }

// The steps run from 0 to last_step, which is the total burn.
pub type Flight {
  pub readonly envelope: List<Vertex>,
  pub readonly takeoff: StateInRange,
  pub readonly burns: List<Burn>,
  pub readonly last_step: Mass,
  pub readonly sheet: Sheet?,  // This is none unless the plan is a load sheet.
}
  claim @last_step == fuel.total(@burns) and @last_step < @takeoff.mass
  // Only a Flight can be checked, so no verdict is ever given on a bad envelope.
  claim 3 <= @envelope.size <= 100 and meets_r8(@envelope)

pub fn Flight.new(
  take envelope: List<Vertex>,
  takeoff: StateInRange,
  take burns: List<Burn>,
  take sheet: Sheet? = none,
) -> Flight {
  proved require fuel.total(burns) < takeoff.mass
  proved require 3 <= envelope.size <= 100 and meets_r8(envelope)

  last_step = burns.sum(burn => burn.amount)
  Flight { envelope, takeoff, burns, last_step, sheet }
}

pub data Excursion { steps: Run, start: State } where start.mass > 0

// The phases are in their order. A load sheet has all four, and any other plan takeoff and landing.
pub data Findings { phases: List<Weighing>, excursions: List<Excursion> }

pub fn Findings.is_inside(self) -> Bool {
  @excursions.is_empty() and @phases.all(weighing => weighing.status() is not :outside)
}

pub fn Flight.check(self) -> Findings {
  claim @has_findings(result)

  // Nobody is cleared for a flight that leaves the main envelope or breaks a phase's bounds, or
  // refused one that does neither.
  claim result.is_inside() == (@stays_inside() and @keeps_bounds())
  claim terminates
  claim never panics

  outside = runs.find_outside(@answers())
  Findings { phases: @weigh_phases(), excursions: @excursions(outside) }
}

fn Flight.weigh_phases(self) -> List<Weighing> {
  claim @has_phases(result)

  takeoff = @weigh_step(:takeoff, 0)
  landing = @weigh_step(:landing, @last_step)
  given = @sheet else return [takeoff, landing]
  [@weigh(:ramp, given.ramp, none), takeoff, landing, @weigh(:zero_fuel, given.zero_fuel, none)]
}

fn Flight.weigh_step(self, phase: Phase, step: Mass) -> Weighing {
  proved require step <= @last_step

  state = fuel.state_at(@takeoff, @burns, step)
  @weigh(phase, state, polygon.contains(@envelope, state))
}

fn Flight.weigh(self, phase: Phase, state: State, is_in_main_envelope: Bool?) -> Weighing {
  require state.mass > 0

  bounds = if @sheet is some(given) { given.bounds[Int(phase)] } else { Bounds {} }
  bounds.weigh(phase, state, is_in_main_envelope)
}

// Returns whether each step is inside.
fn Flight.answers(self) -> List<Bool> {
  claim result.size == @last_step + 1
  claim every step, answer in result { answer == @is_inside_at(step) }

  var answers = List<Bool>(), tracker = Tracker.new(@takeoff, @burns)
  for step in 0..@last_step + 1 {
    answers.push(polygon.contains(@envelope, tracker.advance_to(step)))
  }

  answers
}

fn Flight.excursions(self, outside: [Run]) -> List<Excursion> {
  proved require runs.are_apart(outside, @last_step + 1)
  claim steps_of(result) == outside
  claim every excursion in result { @is_state_at(excursion.steps.from, excursion.start) }

  var excursions = List<Excursion>(), tracker = Tracker.new(@takeoff, @burns)
  for steps in outside {
    excursions.push(Excursion { steps, start: tracker.advance_to(steps.from) })
  }

  excursions
}

// The phases are right. The excursions are exactly the longest runs of outside steps, in order, and
// each has the state at its first step.
pub spec fn Flight.has_findings(self, findings: Findings) -> Bool {
  outside = steps_of(findings.excursions)
  @has_phases(findings.phases)
    and (every step in 0..=@last_step { runs.covers(outside, step) == not @is_inside_at(step) })
    and runs.are_apart(outside, @last_step + 1)
    and (every excursion in findings.excursions {
      @is_state_at(excursion.steps.from, excursion.start)
    })
}

spec fn Flight.has_phases(self, phases: [Weighing]) -> Bool {
  wanted: [Phase] = if @sheet is none {
    [:takeoff, :landing]
  } else {
    [:ramp, :takeoff, :landing, :zero_fuel]
  }

  phases.size == wanted.size and every i, found in phases {
    found.phase == wanted[i] and @is_weighing(found) and @were_bounds_applied(found)
  }
}

// A plan that isn't a load sheet has no bounds.
spec fn Flight.were_bounds_applied(self, found: Weighing) -> Bool {
  given = @sheet else return found.limit is none and found.is_in_own_envelope is none
  given.was_applied(found)
}

// R12: the main envelope judges takeoff and landing, and no other phase.
spec fn Flight.is_weighing(self, found: Weighing) -> Bool {
  match found.phase {
    :ramp => found.state == @sheet?.ramp and found.is_in_main_envelope is none
    :takeoff => @is_state_at(0, found.state) and found.is_in_main_envelope == @is_inside_at(0)
    :landing => @is_state_at(@last_step, found.state)
      and found.is_in_main_envelope == @is_inside_at(@last_step)
    :zero_fuel => found.state == @sheet?.zero_fuel and found.is_in_main_envelope is none
  }
}

pub spec fn Flight.stays_inside(self) -> Bool {
  every step in 0..=@last_step { @is_inside_at(step) }
}

pub spec fn Flight.keeps_bounds(self) -> Bool {
  given = @sheet else return true
  given.allows(:ramp, given.ramp.mass, given.ramp.moment)
    and given.allows(:takeoff, @mass_at(0), @moment_at(0))
    and given.allows(:landing, @mass_at(@last_step), @moment_at(@last_step))
    and given.allows(:zero_fuel, given.zero_fuel.mass, given.zero_fuel.moment)
}

spec fn steps_of(excursions: [Excursion]) -> [Run] { excursions.map(excursion => excursion.steps) }

spec fn Flight.mass_at(self, step: Int) -> Int { @takeoff.mass - step }

spec fn Flight.moment_at(self, step: Int) -> Int {
  @takeoff.moment - fuel.burned_moment(@burns, step)
}

spec fn Flight.is_inside_at(self, step: Int) -> Bool {
  polygon.is_inside(@envelope, @mass_at(step), @moment_at(step))
}

spec fn Flight.is_state_at(self, step: Int, state: State) -> Bool {
  state.mass == @mass_at(step) and state.moment == @moment_at(step)
}
