// Checks the four phases of a load sheet (R12 to R14).
import ./flight { Position }
import ./units { State }

pub table Phase | word: Str {
  ramp          | "ramp"
  takeoff       | "takeoff"
  landing       | "landing"
  zero_fuel     | "zero-fuel"
}

// What a load sheet adds to a flight, whose own steps give takeoff and landing.
pub data Sheet { ramp: State, zero_fuel: State } where ramp.mass > 0 and zero_fuel.mass > 0

// A phase and its checks. Each check is none if it doesn't apply.
pub data Weighing { phase: Phase, state: State, is_in_main_envelope: Bool? } where state.mass > 0

pub type Status = inside | outside | unchecked

// Returns the phases in their order.
pub fn Sheet.check(self, takeoff: Position, landing: Position) -> List<Weighing> {
  [
    Weighing { phase: :ramp, state: @ramp, is_in_main_envelope: none },
    Weighing { phase: :takeoff, state: takeoff.state, is_in_main_envelope: takeoff.is_inside },
    Weighing { phase: :landing, state: landing.state, is_in_main_envelope: landing.is_inside },
    Weighing { phase: :zero_fuel, state: @zero_fuel, is_in_main_envelope: none },
  ]
}

pub fn Weighing.status(self) -> Status {
  is_inside = @is_in_main_envelope else return :unchecked
  if is_inside { :inside } else { :outside }
}
