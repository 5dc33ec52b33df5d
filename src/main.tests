// These tests run the real main on a simulated machine.
import random
import sim
import server/scenarios { CommandResult, run_command, start_command, write_file }
import ./scenes/generators {
  insert_random_change, random_annotated_plan, random_case, random_plan, random_revision,
  random_sheet,
}
import ./scenes/helpers {
  aircraft, bag_too_heavy, envelope_lines, issued_plan, printed, refused, with_tool,
}
import ./scenes/model { Case, Demand }

test "wrong arguments, and input that can't be read" with scenarios {
  with_tool(() => {
    for arguments in ["a b", "- -", "--help", "--", "-x"] {
      expect run_command(arguments) == refused("error: usage")
    }

    for arguments in ["absent.txt", ".", "''"] {
      expect run_command(arguments) == refused("error: unreadable")
    }
  })
}

test "output that can't be written" with scenarios {
  with_tool(() => {
    write_file("a.txt", aircraft)
    process = start_command("a.txt")
    process.close_output()
    expect process.wait_for_exit(1m) == 2
    expect process.stderr() == "error: unwritable\n"
  })
}

// The remarks make a plan too long for one read.
fn long_plan(first_line: Str, last_line: Str) -> Text {
  "{envelope_lines}{first_line}\n{"# remark\n".repeat(1000)}{last_line}\n"
}

// Checks a file, and saves `later` over it just before the program's nth file operation. Returns
// none if the program ended before that.
fn check_while_saving(earlier: Str, later: Str, operation: Int) -> CommandResult? {
  write_file("a.txt", earlier)
  (ran, save) = sim.pause_at_file_operation(
    operation,
    1m,
    () => run_command("a.txt"),
    _ => write_file("a.txt", later),
  )

  if save is none { none } else { ran }
}

test "two plans that are outside aren't cleared when one is saved over the other" with scenarios {
  nose_heavy = long_plan("load plane 800 2.4", "load cargo 200 2.0")
  tail_heavy = long_plan("load plane 800 2.6", "load cargo 200 3.0")
  with_tool(() => {
    var operation = 1
    while check_while_saving(nose_heavy, tail_heavy, operation) is some(ran) {
      expect ran.stdout.ends_with("verdict outside\n") or ran == refused("error: unreadable")
      operation += 1
    }

    expect operation > 1
  })
}

test "a line that's finished during the read makes the file unreadable" with scenarios {
  with_tool(() => {
    var answers = List<CommandResult>()
    cut = "{issued_plan}change bag 25"
    while check_while_saving(cut, "{cut}0\n", answers.size + 1) is some(ran) { answers.push(ran) }

    answers.dedup()
    expect answers == [bag_too_heavy(), refused("error: unreadable")]
  })
}

fn model_result(case: Case) -> CommandResult {
  stdout = case.output()
  CommandResult { exit_code: if stdout.ends_with("verdict inside\n") { 0 } else { 1 }, stdout }
}

test "P6: output agrees with the model, with the vertices reversed or rotated too" (seed: u32)
    with scenarios {
  var rng = random.new(seed)
  cases = List.filled_by(5, _ => random_case(edit rng))
  with_tool(
    () => for case in cases {
      expected = model_result(case)
      turn = seed % case.points.size
      rotated = case.points[turn..] + case.points[..turn]
      for points in [case.points, case.points.reversed(), rotated] {
        expect run_command("", input: Case { ..case, points }.input()) == expected
      }
    }
  )
}

test "P6: a load sheet agrees with the model, with its corners reversed or rotated too" (seed: u32)
    with scenarios {
  var rng = random.new(seed)
  cases = List.filled_by(5, _ => random_sheet(edit rng))
  with_tool(
    () => for case in cases {
      expected = model_result(case)
      var reversed = copy case, rotated = copy case
      for edit asked in reversed.demands { asked.corners.reverse() }
      for edit asked in rotated.demands {
        turn = seed % max(1, asked.corners.size)
        asked.corners = asked.corners[turn..] + asked.corners[..turn]
      }

      for variant in [case, reversed, rotated] {
        expect run_command("", input: variant.input()) == expected
      }
    }
  )
}

test "P6: a plan with changes anywhere agrees with the model, and so do its errors" (seed: u32)
    with scenarios {
  var rng = random.new(seed)
  with_tool(
    () => for _ in 0..10 {
      var case = if rng.below(2) == 0 { random_case(edit rng) } else { random_sheet(edit rng) }
      var lines = case.input().lines().map(line => Text(line))
      for _ in 0..1 + rng.below(4) { insert_random_change(edit rng, case, edit lines) }

      ran = run_command("", input: lines.join("\n") + "\n")
      if case.take_changes(lines) is some(error_line) {
        expect ran == refused(error_line)
      } else {
        expect ran == model_result(case)
      }
    }
  )
}

fn excursion_lines(ran: CommandResult) -> Text {
  ran.stdout.lines().filter(line => line.starts_with("excursion")).join("\n")
}

test "adding a limit or an envelope never clears a plan or changes an excursion" (seed: u32)
    with scenarios {
  var rng = random.new(seed)
  full = random_sheet(edit rng)
  with_tool(() => {
    var case = Case { ..full, demands: List.filled(4, Demand {}) }
    var earlier = run_command("", input: case.input())
    for phase, asked in full.demands {
      for demand in [Demand { limit: asked.limit }, asked] {
        case.demands[phase] = demand
        later = run_command("", input: case.input())
        expect earlier.exit_code <= later.exit_code <= 1
        expect excursion_lines(later) == excursion_lines(earlier)
        earlier = later
      }
    }
  })
}

test "whenever a file is saved, the answer is about one whole version of it, or it's unreadable" (
  seed: u32,
) with scenarios {
  var rng = random.new(seed)
  earlier = random_plan(edit rng)
  later = random_revision(edit rng, earlier)
  with_tool(() => {
    right_answers = [
      run_command("", input: earlier),
      run_command("", input: later),
      refused("error: unreadable"),
    ]

    var operation = 1
    while check_while_saving(earlier, later, operation) is some(ran) {
      expect right_answers.has(ran)
      operation += 1
    }

    expect operation > 1
  })
}

fn expect_report_or_refusal(input: [u8]) {
  ran = run_command("", input: input)
  if ran.exit_code == 2 {
    expect ran.stdout == "" and ran.stderr.starts_with("error") and ran.stderr.count("\n") == 1
  } else {
    expect ran.exit_code == 0 or ran.exit_code == 1
    expect ran.stderr == ""
    expect ran.stdout.ends_with(["verdict inside\n", "verdict outside\n"][ran.exit_code])
  }
}

test "P7: any bytes get a report or one error line" (input: List<u8>) with scenarios {
  with_tool(() => {
    expect_report_or_refusal(input)
    expect_report_or_refusal(concat([input, "\n"]))
  })
}

// Cuts a plan short at one place, and changes the byte there. Each kind of plan has its own test,
// since one test of all three is given only about a third as many runs for each.
fn expect_damage_is_handled(valid: Str, position: u16, byte: u8) {
  at = position % valid.size
  expect_report_or_refusal(valid.bytes[..at])
  expect_report_or_refusal(concat([valid.bytes[..at], "\n"]))
  for replacement in [byte, '9', '-', '.', ' ', '\n'] {
    expect_report_or_refusal(concat([valid.bytes[..at], [replacement], valid.bytes[at + 1..]]))
  }
}

test "P7: a damaged plain plan gets a report or one error line" (position: u16, byte: u8)
    with scenarios {
  valid = "{aircraft}load tail 0.5 -1.125\r\nburn fwd 10\nburn aft 9.9\n"
  with_tool(() => expect_damage_is_handled(valid, position, byte))
}

test "P7: a damaged load sheet gets a report or one error line" (position: u16, byte: u8)
    with scenarios {
  valid = "{aircraft}taxi fwd 0.5\nburn fwd 10\nlimit zero-fuel 800\n"
    + "corner ramp 2 0\ncorner ramp 3 0\ncorner ramp 2.5 1000\n"
  with_tool(() => expect_damage_is_handled(valid, position, byte))
}

test "P7: a damaged plan with changes gets a report or one error line" (position: u16, byte: u8)
    with scenarios {
  valid = "{aircraft}taxi fwd 5\nburn fwd 10\nchange fwd 15\nchange plane 790.5\nchange aft 0\n"
  with_tool(() => expect_damage_is_handled(valid, position, byte))
}
