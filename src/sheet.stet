// Holds what a load sheet asks of each phase, and checks a phase against that (R13, R14).
import ./envelope
import ./polygon { Vertex }
import ./units { Mass, State }

pub table Phase | word: Str {
  ramp          | "ramp"
  takeoff       | "takeoff"
  landing       | "landing"
  zero_fuel     | "zero-fuel"
}

// What a plan asks of one phase. With no corners, the phase has no envelope of its own.
pub data Bounds { limit: Mass? = none, corners: List<Vertex> = [] }

// What a load sheet adds to a flight, whose own steps give takeoff and landing.
pub type Sheet {
  pub readonly ramp: State,
  pub readonly zero_fuel: State,
  pub readonly bounds: [Bounds; 4],  // These are in the phases' order.
}
  claim @ramp.mass > 0 and @zero_fuel.mass > 0
  claim every asked in @bounds { asked.is_valid() }

pub fn Sheet.new(ramp: State, zero_fuel: State, take bounds: [Bounds; 4]) -> Sheet {
  proved require ramp.mass > 0 and zero_fuel.mass > 0
  proved require every asked in bounds { asked.is_valid() }

  Sheet { ramp, zero_fuel, bounds }
}

// A phase and its checks. Each check is none if it doesn't apply.
pub data Weighing {
  phase: Phase,
  state: State,
  limit: Mass?,
  is_in_own_envelope: Bool?,
  is_in_main_envelope: Bool?,
} where state.mass > 0

pub type Status = inside | outside | unchecked

pub fn Bounds.weigh(self, phase: Phase, state: State, is_in_main_envelope: Bool?) -> Weighing {
  require state.mass > 0

  // No phase is ever judged by a bad envelope.
  proved require @is_valid()

  is_in_own_envelope = if @corners.is_empty() {
    none
  } else {
    some(polygon.contains(@corners, state))
  }

  Weighing { phase, state, limit: @limit, is_in_own_envelope, is_in_main_envelope }
}

pub fn Weighing.meets(self, limit: Mass) -> Bool { @state.mass <= limit }

pub fn Weighing.status(self) -> Status {
  claim (result is :outside) == @fails_a_check()

  checks = [@limit.map(limit => @meets(limit)), @is_in_own_envelope, @is_in_main_envelope]
  if checks.has(false) { return :outside }
  if checks.has(true) { :inside } else { :unchecked }
}

// The rest of this file is R13 and R14 in the spec's own terms, for the claims.

pub spec fn Bounds.is_valid(self) -> Bool {
  @corners.size == 0 or (3 <= @corners.size <= 100 and envelope.meets_r8(@corners))
}

pub spec fn Sheet.allows(self, phase: Phase, mass: Int, moment: Int) -> Bool {
  bounds = @bounds[Int(phase)]
  (if bounds.limit is some(limit) { mass <= limit })
    and if bounds.corners.size > 0 { polygon.is_inside(bounds.corners, mass, moment) }
}

// The weighing has its own phase's limit, and the answer of its own phase's envelope.
pub spec fn Sheet.was_applied(self, found: Weighing) -> Bool {
  bounds = @bounds[Int(found.phase)]
  found.limit == bounds.limit
    and if bounds.corners.size == 0 {
      found.is_in_own_envelope is none
    } else {
      found.is_in_own_envelope
        == polygon.is_inside(bounds.corners, found.state.mass, found.state.moment)
    }
}

pub spec fn Weighing.fails_a_check(self) -> Bool {
  (@limit is some(limit) and @state.mass > limit)
    or @is_in_own_envelope == false
    or @is_in_main_envelope == false
}
