test "a tank gives up to all that it holds" {
  expect draw(10, 10) == Draw { is_allowed: true, remaining: 0 }
  expect draw(10, 0) == Draw { is_allowed: true, remaining: 10 }
  expect draw(10, 11) == Draw { is_allowed: false, remaining: 10 }
}

test "each tenth leaves with the arm of its own burn" {
  takeoff = State { mass: 10, moment: 100 }
  burns = [Burn { amount: 2, arm: 5 }, Burn { amount: 0, arm: 99 }, Burn { amount: 2, arm: -1 }]
  var tracker = Tracker.new(takeoff, burns)
  for step, moment in [100, 95, 90, 91, 92] {
    expect state_at(takeoff, burns, step) == State { mass: 10 - step, moment }
    expect tracker.advance_to(step) == State { mass: 10 - step, moment }
  }
}

expect state_at(State { mass: 1, moment: -7 }, [], 0) == State { mass: 1, moment: -7 }
