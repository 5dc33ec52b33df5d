// The spec's first two examples: 800 at 2.5, with 100 of fuel at 1.5 and 100 at 3.5.
fn check_example(take burns: List<Burn>) -> Findings {
  envelope = [
    Vertex { arm: 2400, mass: 5000 },
    Vertex { arm: 2600, mass: 5000 },
    Vertex { arm: 2600, mass: 10_000 },
    Vertex { arm: 2400, mass: 10_000 },
  ]

  Flight.new(envelope, State { mass: 10_000, moment: 25_000_000 }, burns).check()
}

test "an excursion is found between a takeoff and a landing that are both inside" {
  findings = check_example([Burn { amount: 1000, arm: 1500 }, Burn { amount: 1000, arm: 3500 }])
  [takeoff, landing] = findings.phases else panic("a plain plan has two phases")
  expect takeoff.status() is :inside and landing.status() is :inside and not findings.is_inside()
  expect landing.state == State { mass: 8000, moment: 20_000_000 }
  expect findings.excursions == [
    Excursion {
      steps: Run { from: 910, to: 1111 },
      start: State { mass: 9090, moment: 23_635_000 },
    },
  ]
}

test "the same fuel stays inside if it's burned in alternating halves" {
  (forward, aft) = (Burn { amount: 500, arm: 1500 }, Burn { amount: 500, arm: 3500 })
  expect check_example([forward, aft, forward, aft]).is_inside()
}

test "with no burn, takeoff is the landing" {
  findings = check_example([])
  [takeoff, landing] = findings.phases else panic("a plain plan has two phases")
  expect landing == Weighing { ..takeoff, phase: :landing } and findings.is_inside()
}
