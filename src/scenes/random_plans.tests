// Compares the answers for random plans with the model's (P6), and with each other.
import random
import server/scenarios { CommandResult, run_command }
import ./generators { insert_random_change, random_case, random_sheet }
import ./helpers { refused, with_tool }
import ./model { Case, Demand }

fn model_result(case: Case) -> CommandResult {
  stdout = case.output()
  CommandResult { exit_code: if stdout.ends_with("verdict inside\n") { 0 } else { 1 }, stdout }
}

test "P6: output agrees with the model, with the vertices reversed or rotated too" (seed: u32)
    with scenarios {
  var rng = random.new(seed)
  cases = List.filled_by(5, _ => random_case(edit rng))
  with_tool(
    () => for case in cases {
      expected = model_result(case)
      turn = seed % case.points.size
      rotated = case.points[turn..] + case.points[..turn]
      for points in [case.points, case.points.reversed(), rotated] {
        expect run_command("", input: Case { ..case, points }.input()) == expected
      }
    }
  )
}

test "P6: a load sheet agrees with the model, with its corners reversed or rotated too" (seed: u32)
    with scenarios {
  var rng = random.new(seed)
  cases = List.filled_by(5, _ => random_sheet(edit rng))
  with_tool(
    () => for case in cases {
      expected = model_result(case)
      var reversed = copy case, rotated = copy case
      for edit asked in reversed.demands { asked.corners.reverse() }
      for edit asked in rotated.demands {
        turn = seed % max(1, asked.corners.size)
        asked.corners = asked.corners[turn..] + asked.corners[..turn]
      }

      for variant in [case, reversed, rotated] {
        expect run_command("", input: variant.input()) == expected
      }
    }
  )
}

test "P6: a plan with changes anywhere agrees with the model, and so do its errors" (seed: u32)
    with scenarios {
  var rng = random.new(seed)
  with_tool(
    () => for _ in 0..10 {
      var case = if rng.below(2) == 0 { random_case(edit rng) } else { random_sheet(edit rng) }
      var lines = case.input().lines().map(line => Text(line))
      for _ in 0..1 + rng.below(4) { insert_random_change(edit rng, case, edit lines) }

      ran = run_command("", input: lines.join("\n") + "\n")
      if case.take_changes(lines) is some(error_line) {
        expect ran == refused(error_line)
      } else {
        expect ran == model_result(case)
      }
    }
  )
}

fn excursion_lines(ran: CommandResult) -> Text {
  ran.stdout.lines().filter(line => line.starts_with("excursion")).join("\n")
}

test "adding a limit or an envelope never clears a plan or changes an excursion" (seed: u32)
    with scenarios {
  var rng = random.new(seed)
  full = random_sheet(edit rng)
  with_tool(() => {
    var case = Case { ..full, demands: List.filled(4, Demand {}) }
    var earlier = run_command("", input: case.input())
    for phase, asked in full.demands {
      for demand in [Demand { limit: asked.limit }, asked] {
        case.demands[phase] = demand
        later = run_command("", input: case.input())
        expect earlier.exit_code <= later.exit_code <= 1
        expect excursion_lines(later) == excursion_lines(earlier)
        earlier = later
      }
    }
  })
}
