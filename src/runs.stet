// Finds the longest runs of consecutive outside steps (R9).

pub data Run { from: Size, to: Size }

pub spec fn covers(runs: [Run], step: Int) -> Bool {
  any run in runs { run.from <= step <= run.to }
}

// Each run ends within the steps, and at least one step lies between it and the next.
pub spec fn are_apart(runs: [Run], step_count: Int) -> Bool {
  (every run in runs { run.from <= run.to < step_count })
    and every i in 1..runs.size { runs[i].from >= runs[i - 1].to + 2 }
}

// P3.
pub fn find_outside(is_inside: [Bool]) -> List<Run> {
  claim every step, answer in is_inside { covers(result, step) == not answer }
  claim are_apart(result, is_inside.size)

  var runs = List<Run>()
  for step, answer in is_inside {
    if not answer { add_step(edit runs, step) }
  }

  runs
}

fn add_step(edit runs: List<Run>, step: Size) {
  proved require are_apart(runs, step)
  claim are_apart(runs, step + 1)
  claim every earlier in 0..step { covers(runs, earlier) == covers(old runs, earlier) }
  claim covers(runs, step)

  if edit runs.last() is some(run) and run.to + 1 == step {
    run.to = step
  } else {
    runs.push(Run { from: step, to: step })
  }
}

test find_outside {
  []                          => []
  [true, true]                => []
  [false]                     => [Run { from: 0, to: 0 }]
  [true, false, false, true]  => [Run { from: 1, to: 2 }]
  [false, true, false, false] => [Run { from: 0, to: 0 }, Run { from: 2, to: 3 }]
}
