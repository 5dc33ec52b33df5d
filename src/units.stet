// Masses count tenths and arms count thousandths, so that all arithmetic is exact (R1).
import ./layout

pub const max_mass = 20_000_000
pub const max_arm = 100_000_000
const max_moment = max_mass * max_arm

pub type Mass = Int where 0 <= it <= max_mass
pub type Arm = Int where -max_arm <= it <= max_arm

// An aircraft's mass and moment at one step or phase. Its CG is the exact fraction moment / mass.
pub data State { mass: Int, moment: Int }

// A state that a plan can add up to. No burn from it can make the moment overflow.
pub type StateInRange = State
  where 0 <= it.mass <= max_mass and -max_moment <= it.moment <= max_moment

// Returns moment / mass to the nearest integer, with ties away from zero (R11).
pub fn rounded_cg(moment: Int, mass: Int) -> Int {
  require mass > 0

  // P5: the result fits, and no other integer that fits is as far from zero.
  claim fits(result, moment, mass)
  claim every other: Int {
    if other != result and fits(other, moment, mass) { other.abs() < result.abs() }
  }

  claim result == layout.nearest(moment, mass)

  quotient = moment / mass
  remainder = (moment % mass).abs()
  if remainder >= mass - remainder { quotient + moment.sign() } else { quotient }
}

spec fn fits(cg: Int, moment: Int, mass: Int) -> Bool { 2 * (cg * mass - moment).abs() <= mass }

test rounded_cg {
  0, 1   => 0
  -2, 4  => -1
  2, 4   => 1
  -1, 4  => 0
  5, 2   => 3
  -5, 2  => -3
  10, 3  => 3
  -11, 3 => -4
}

pub fn mass_text(tenths: Int) -> Text {
  require tenths >= 0
  claim result.bytes == layout.mass(tenths)

  "{tenths / 10}.{tenths % 10}"
}

test mass_text {
  0          => "0.0"
  9          => "0.9"
  20_000_000 => "2000000.0"
}

pub fn margin_text(tenths: Int) -> Text {
  require tenths > Int.min_value()
  claim result.bytes == layout.margin(tenths)

  if tenths < 0 { "-{mass_text(-tenths)}" } else { mass_text(tenths) }
}

test margin_text {
  0           => "0.0"
  1           => "0.1"
  -1          => "-0.1"
  -20_000_000 => "-2000000.0"
}

pub fn arm_text(thousandths: Int) -> Text {
  claim result.bytes == layout.arm(thousandths)

  sign = if thousandths < 0 { "-" } else { "" }
  "{sign}{(thousandths / 1000).abs()}.{(thousandths % 1000).abs().zero_pad(3)}"
}

test arm_text {
  0            => "0.000"
  -1           => "-0.001"
  2600         => "2.600"
  -100_000_000 => "-100000.000"
}
