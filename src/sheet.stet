// Checks the four phases of a load sheet (R12 to R14).
import ./flight { Position }
import ./units { Mass, State }

pub table Phase | word: Str {
  ramp          | "ramp"
  takeoff       | "takeoff"
  landing       | "landing"
  zero_fuel     | "zero-fuel"
}

// What a plan asks of one phase.
pub data Bounds { limit: Mass? = none }

// What a load sheet adds to a flight, whose own steps give takeoff and landing.
pub data Sheet {
  ramp: State,
  zero_fuel: State,
  bounds: [Bounds; 4],  // These are in the phases' order.
} where ramp.mass > 0 and zero_fuel.mass > 0

// A phase and its checks. Each check is none if it doesn't apply.
pub data Weighing { phase: Phase, state: State, limit: Mass?, is_in_main_envelope: Bool? }
  where state.mass > 0

pub type Status = inside | outside | unchecked

// Returns the phases in their order.
pub fn Sheet.check(self, takeoff: Position, landing: Position) -> List<Weighing> {
  [
    @weigh(:ramp, @ramp, none),
    @weigh(:takeoff, takeoff.state, takeoff.is_inside),
    @weigh(:landing, landing.state, landing.is_inside),
    @weigh(:zero_fuel, @zero_fuel, none),
  ]
}

fn Sheet.weigh(self, phase: Phase, state: State, is_in_main_envelope: Bool?) -> Weighing {
  require state.mass > 0

  bounds = @bounds[Int(phase)]
  Weighing { phase, state, limit: bounds.limit, is_in_main_envelope }
}

pub fn Weighing.meets(self, limit: Mass) -> Bool { @state.mass <= limit }

pub fn Weighing.status(self) -> Status {
  claim (result is :outside) == @fails_a_check()

  checks = [@limit.map(limit => @meets(limit)), @is_in_main_envelope]
  if checks.has(false) { return :outside }
  if checks.has(true) { :inside } else { :unchecked }
}

// The rest of this file is R13 and R14 in the spec's own terms, for the claims.

pub spec fn Sheet.allows(self, phase: Phase, mass: Int) -> Bool {
  bounds = @bounds[Int(phase)]
  if bounds.limit is some(limit) { mass <= limit }
}

pub spec fn Weighing.fails_a_check(self) -> Bool {
  (@limit is some(limit) and @state.mass > limit) or @is_in_main_envelope == false
}
