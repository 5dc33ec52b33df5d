// Draws fuel from a tank, and follows mass and moment as the burns go by (R5, R6).
import ./units { Arm, Mass, State, StateInRange, max_arm }

pub data Burn { amount: Mass, arm: Arm }
pub data Draw { is_allowed: Bool, remaining: Size }

// P4.
pub fn draw(remaining: Size, amount: Size) -> Draw {
  claim result.is_allowed == (amount <= remaining)
  claim result.remaining == if amount <= remaining { remaining - amount } else { remaining }

  if amount > remaining { return Draw { is_allowed: false, remaining } }
  Draw { is_allowed: true, remaining: remaining - amount }
}

pub spec fn total(burns: [Burn]) -> Int { burns.sum(burn => burn.amount) }

// The sum, over burns, of arm * min(amount, max(0, step - sum of earlier amounts)).
pub spec fn burned_moment(burns: [Burn], step: Int) -> Int {
  last = burns.last() else return 0
  earlier = burns[..burns.size - 1]
  burned_moment(earlier, step) + last.arm * min(last.amount, max(0, step - total(earlier)))
}

// P2.
pub fn state_at(takeoff: StateInRange, burns: [Burn], step: Mass) -> State {
  proved require step <= total(burns)
  claim result.mass == takeoff.mass - step
  claim result.moment == takeoff.moment - burned_moment(burns, step)

  var tracker = Tracker.new(takeoff, burns)
  tracker.advance_to(step)
}

// Gives the states at a rising series of steps, and passes each burn only once.
pub type Tracker {
  pub readonly takeoff: StateInRange,
  pub readonly burns: [Burn],
  pub readonly step: Mass = 0,
  passed: Size = 0,  // This many burns are behind the tracker.
  passed_mass: Mass = 0,
  passed_moment: Int = 0,
}
  claim @passed <= @burns.size and @passed_mass <= @step
  claim @passed_mass == total(@burns[..@passed])
  claim @passed_moment == whole_moment(@burns[..@passed])
  claim @passed_moment.abs() <= @passed_mass * max_arm

pub fn Tracker.new(takeoff: StateInRange, burns: [Burn]) -> Tracker { Tracker { takeoff, burns } }

pub fn Tracker.advance_to(edit self, step: Mass) -> State {
  proved require @step <= step <= total(@burns)
  claim result.mass == @takeoff.mass - step
  claim result.moment == @takeoff.moment - burned_moment(@burns, step)
  claim @step == step and @burns == old @burns and @takeoff == old @takeoff

  @step = step
  while @burns.get(@passed) is some(burn) and @passed_mass + burn.amount <= step {
    @passed += 1
    @passed_mass += burn.amount
    @passed_moment += burn.amount * burn.arm
  }

  var burned = @passed_moment
  if @burns.get(@passed) is some(burn) { burned += (step - @passed_mass) * burn.arm }

  proof splits_at(@burns, @passed, step)
  State { mass: @takeoff.mass - step, moment: @takeoff.moment - burned }
}

spec fn whole_moment(burns: [Burn]) -> Int { burns.sum(burn => burn.amount * burn.arm) }

// The burns before the current one count in full, and those after it don't count at all.
proof fn splits_at(burns: [Burn], passed: Int, step: Int) {
  require 0 <= passed <= burns.size and total(burns[..passed]) <= step
  require if passed < burns.size { step <= total(burns[..passed]) + burns[passed].amount }
  claim burned_moment(burns, step)
    == whole_moment(burns[..passed])
      + if passed < burns.size { (step - total(burns[..passed])) * burns[passed].arm } else { 0 }

  if burns.size > 0 {
    earlier = burns[..burns.size - 1]
    splits_at(earlier, min(passed, earlier.size), step)
  }
}
