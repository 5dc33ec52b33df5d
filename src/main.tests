// These tests run the real main on a simulated machine.
import random
import sim
import server/scenarios { CommandResult, run_command, start_command, write_file }
import ./scenes/generators {
  insert_random_change, random_annotated_plan, random_case, random_plan, random_revision,
  random_sheet,
}
import ./scenes/helpers {
  aircraft, bag_too_heavy, envelope_lines, issued_plan, printed, refused, with_tool,
}
import ./scenes/model { Case, Demand }

test "an excursion between a takeoff and a landing that are inside" with scenarios {
  with_tool(() => {
    expect run_command("", input: "{aircraft}burn fwd 100\nburn aft 100\n") == printed(1, [
      "takeoff 1000.0 2.500 inside",
      "landing 800.0 2.500 inside",
      "excursion 91.0 111.1 909.0 2.600",
      "verdict outside",
    ])
  })
}

test "alternating burns stay inside, in a file with CR LF and comments" with scenarios {
  input = "# alternating burns\n\n{aircraft}burn fwd 50\nburn aft 50\nburn fwd 50\nburn aft 50\n"
  with_tool(() => {
    write_file("a.txt", input.replace("\n", "\r\n"))
    expect run_command("a.txt")
      == printed(0, ["takeoff 1000.0 2.500 inside", "landing 800.0 2.500 inside", "verdict inside"])
  })
}

test "a takeoff above the envelope, read from -" with scenarios {
  input = "point 2 500\npoint 3 500\npoint 3 990\npoint 2 990\n"
    + "load plane 980 2.5\ntank main 20 2.5\nburn main 15\n"
  with_tool(() => {
    expect run_command("-", input: input) == printed(1, [
      "takeoff 1000.0 2.500 outside",
      "landing 985.0 2.500 inside",
      "excursion 0.0 9.9 1000.0 2.500",
      "verdict outside",
    ])
  })
}

test "a CG's tie is rounded away from zero, however the last line ends" with scenarios {
  input = "point -1 0\npoint 1 0\npoint 0 10\nload a 2 -0.001\nload b 2 0{each("\n", "\r\n")}"
  with_tool(() => {
    expect run_command("", input: input)
      == printed(0, ["takeoff 4.0 -0.001 inside", "landing 4.0 -0.001 inside", "verdict inside"])
  })
}

test "a flight that enters by the tip of a notch" with scenarios {
  input =
    "point 0 0\npoint 4 0\npoint 4 10\npoint 2 5\npoint 0 10\nload x 4 2\ntank t 2 2\nburn t 2\n"
  with_tool(() => {
    expect run_command("", input: input) == printed(1, [
      "takeoff 6.0 2.000 outside",
      "landing 4.0 2.000 inside",
      "excursion 0.0 0.9 6.0 2.000",
      "verdict outside",
    ])
  })
}

test "taxi fuel is gone before takeoff, wherever its lines stand" with scenarios {
  input = "{envelope_lines}load plane 800 2.5\ntank fwd 110 1.5\ntank aft 105 3.5\n"
    + "burn fwd 100\ntaxi aft 5\nburn aft 100\ntaxi fwd 10\n"
  with_tool(() => {
    expect run_command("", input: input) == printed(1, [
      "ramp 1015.0 2.495 unchecked",
      "takeoff 1000.0 2.500 inside",
      "landing 800.0 2.500 inside",
      "zero-fuel 800.0 2.500 unchecked",
      "excursion 91.0 111.1 909.0 2.600",
      "verdict outside",
    ])
  })
}

test "even a zero taxi makes a load sheet" with scenarios {
  with_tool(() => {
    expect run_command("", input: "{aircraft}taxi aft 0\n") == printed(0, [
      "ramp 1000.0 2.500 unchecked",
      "takeoff 1000.0 2.500 inside",
      "landing 1000.0 2.500 inside",
      "zero-fuel 800.0 2.500 unchecked",
      "verdict inside",
    ])
  })
}

test "a load within its taxi allowance is inside, even exactly at its limits" with scenarios {
  input = "point 35 1500\npoint 35 1950\npoint 41 2550\npoint 47.3 2550\npoint 47.3 1500\n"
    + "limit ramp 2558\nlimit takeoff 2550\n"
    + "load empty 1642 38.1\nload front 340 37\nload rear 310 73\nload bags 56 95\n"
    + "tank wings 210 48\ntaxi wings 8\nburn wings 150\n"
  with_tool(() => {
    expect run_command("", input: input) == printed(0, [
      "ramp 2558.0 44.242 inside",
      "takeoff 2550.0 44.230 inside",
      "landing 2400.0 43.994 inside",
      "zero-fuel 2348.0 43.906 unchecked",
      "limit ramp 2558.0 0.0 inside",
      "limit takeoff 2550.0 0.0 inside",
      "verdict inside",
    ])
  })
}

test "a jet over its landing and zero-fuel limits is outside, with no excursion" with scenarios {
  input = "point 16 36000\npoint 16 63000\npoint 16.4 79000\npoint 17.1 79000\npoint 17.1 36000\n"
    + "limit zero-fuel 62700\nlimit landing 66300\nlimit takeoff 79000\n"
    + "load empty 42000 16.7\nload cabin 16000 16.5\nload holds 5000 17.2\n"
    + "tank center 4200 15.4\ntank wings 7800 17.8\n"
    + "taxi center 200\nburn center 4000\nburn wings 3600\n"
  with_tool(() => {
    expect run_command("", input: input) == printed(1, [
      "ramp 75000.0 16.732 unchecked",
      "takeoff 74800.0 16.736 inside",
      "landing 67200.0 16.758 outside",
      "zero-fuel 63000.0 16.689 outside",
      "limit takeoff 79000.0 4200.0 inside",
      "limit landing 66300.0 -900.0 outside",
      "limit zero-fuel 62700.0 -300.0 outside",
      "verdict outside",
    ])
  })
}

test "a tenth over any one limit is outside" with scenarios {
  (phase, mass, tenth_less) = each(
    ("ramp", "1000", "999.9"),
    ("takeoff", "990", "989.9"),
    ("landing", "970", "969.9"),
    ("zero-fuel", "800", "799.9"),
  )

  plan = "{aircraft}taxi fwd 10\nburn aft 20\nlimit {phase}"
  with_tool(() => {
    expect run_command("", input: "{plan} {mass}\n").exit_code == 0

    over = run_command("", input: "{plan} {tenth_less}\n")
    expect over.exit_code == 1
    expect over.stdout.ends_with("limit {phase} {tenth_less} -0.1 outside\nverdict outside\n")
  })
}

test "each phase has its own envelope, whose corners may be mixed with others" with scenarios {
  input = "point 2.4 850\npoint 2.7 850\npoint 2.7 1000\npoint 2.4 1000\n"
    + "load plane 800 2.5\ntank fwd 100 1.5\ntank aft 100 3.5\nburn fwd 91\n"
    + "corner zero-fuel 2.5 800\ncorner landing 2.4 500\ncorner zero-fuel 2.6 700\n"
    + "corner landing 2.6 500\ncorner landing 2.6 1000\ncorner zero-fuel 2.4 700\n"
    + "corner landing 2.4 1000\nlimit landing 950\nlimit ramp 999.9\n"
  with_tool(() => {
    expect run_command("", input: input) == printed(1, [
      "ramp 1000.0 2.500 outside",
      "takeoff 1000.0 2.500 inside",
      "landing 909.0 2.600 outside",
      "zero-fuel 800.0 2.500 inside",
      "limit ramp 999.9 -0.1 outside",
      "limit landing 950.0 41.0 inside",
      "envelope landing outside",
      "envelope zero-fuel inside",
      "verdict outside",
    ])
  })
}

test "a phase's own limit and envelope don't excuse it from the main envelope" with scenarios {
  input = "point 2 500\npoint 3 500\npoint 3 990\npoint 2 990\n"
    + "load plane 980 2.5\ntank main 20 2.5\nburn main 15\n"
    + "corner takeoff 2 500\ncorner takeoff 3 500\ncorner takeoff 3 1100\ncorner takeoff 2 1100\n"
    + "limit takeoff 1100\n"
  with_tool(() => {
    expect run_command("", input: input) == printed(1, [
      "ramp 1000.0 2.500 unchecked",
      "takeoff 1000.0 2.500 outside",
      "landing 985.0 2.500 inside",
      "zero-fuel 980.0 2.500 unchecked",
      "excursion 0.0 9.9 1000.0 2.500",
      "limit takeoff 1100.0 100.0 inside",
      "envelope takeoff inside",
      "verdict outside",
    ])
  })
}

test "a change under the plan moves every figure, and prints no line of its own" with scenarios {
  input = "{envelope_lines}load plane 800 2.5\nload bags 20 4.5\ntank main 100 2.5\n"
    + "burn main 100\nchange bags 45\n"
  with_tool(() => {
    expect run_command("", input: input) == printed(1, [
      "takeoff 945.0 2.595 inside",
      "landing 845.0 2.607 outside",
      "excursion 45.1 100.0 899.9 2.600",
      "verdict outside",
    ])
  })
}

test "a name's last change counts, even to zero" with scenarios {
  input = "{envelope_lines}load plane 800 2.5\nload pax 80 3.9\nchange pax 95.5\n"
    + "load bags 20 4.5\nchange bags 0\nchange pax 40\n"
  with_tool(() => {
    expect run_command("", input: input)
      == printed(0, ["takeoff 840.0 2.567 inside", "landing 840.0 2.567 inside", "verdict inside"])
  })
}

test "a later burn may use the fuel that a change adds" with scenarios {
  input = "{envelope_lines}load plane 800 2.5\ntank main 100 2\n"
    + "burn main 60\nchange main 150\nburn main 70\n"
  with_tool(() => {
    expect run_command("", input: input)
      == printed(0, ["takeoff 950.0 2.421 inside", "landing 820.0 2.488 inside", "verdict inside"])
  })
}

test "fuel that's left at landing is followed only if further burn lines take it" with scenarios {
  issued = "{envelope_lines}load plane 800 2.5\nload bag 50 4.5\ntank t 100 1.8\nburn t 100\n"
  with_tool(() => {
    expect run_command("", input: issued).exit_code == 1
    expect run_command("", input: "{issued}change t 150\n")
      == printed(0, ["takeoff 1000.0 2.495 inside", "landing 900.0 2.572 inside", "verdict inside"])
    expect run_command("", input: "{issued}change t 150\nburn t 50\n") == printed(1, [
      "takeoff 1000.0 2.495 inside",
      "landing 850.0 2.618 outside",
      "excursion 131.3 150.0 868.7 2.600",
      "verdict outside",
    ])
  })
}

test "ramp or zero-fuel with only a limit is judged on mass alone" with scenarios {
  input = "{envelope_lines}load plane 800 2.5\nload bag 50 4.5\ntank t 150 1.8\nburn t 100\n"
    + "tank tail 100 4.5\ntaxi tail 100\nlimit ramp 1100\nlimit zero-fuel 900\n"
  with_tool(() => {
    expect run_command("", input: input) == printed(0, [
      "ramp 1100.0 2.677 inside",
      "takeoff 1000.0 2.495 inside",
      "landing 900.0 2.572 inside",
      "zero-fuel 850.0 2.618 inside",
      "limit ramp 1100.0 0.0 inside",
      "limit zero-fuel 900.0 50.0 inside",
      "verdict inside",
    ])
  })
}

test "changes bring a load sheet within its limits" with scenarios {
  input = "{envelope_lines}load plane 800 2.5\nload pax 80 2.5\ntank main 140 2\n"
    + "taxi main 5\nburn main 70\nlimit ramp 1005\nlimit zero-fuel 870\n"
    + "change main 125\nchange pax 70\n"
  with_tool(() => {
    expect run_command("", input: input) == printed(0, [
      "ramp 995.0 2.437 inside",
      "takeoff 990.0 2.439 inside",
      "landing 920.0 2.473 inside",
      "zero-fuel 870.0 2.500 inside",
      "limit ramp 1005.0 10.0 inside",
      "limit zero-fuel 870.0 0.0 inside",
      "verdict inside",
    ])
  })
}

test "a plan that was too heavy as it was issued gets a report once it's changed" with scenarios {
  input = "{envelope_lines}load plane 800 2.5\nload cargo 2000000 2.5\nchange cargo 200\n"
  with_tool(() => {
    expect run_command("", input: input) == printed(0, [
      "takeoff 1000.0 2.500 inside",
      "landing 1000.0 2.500 inside",
      "verdict inside",
    ])
  })
}

test "a change that's cut off isn't believed" with scenarios {
  with_tool(() => {
    expect run_command("", input: "{issued_plan}change bag 250\n") == bag_too_heavy()
    expect run_command("", input: "{issued_plan}change bag 25")
      == refused("error line 7: unended-line")
  })
}

test "a plan isn't cleared while its last comment would swallow an added line" with scenarios {
  with_tool(() => {
    write_file("plan.txt", "{envelope_lines}load plane 800 2.5\nload bag 10 2.5 # hold")
    expect run_command("plan.txt") == refused("error line 6: unended-line")
  })
}

fn expect_refusal_by_pipe_and_file(input: Str, error_line: Str) {
  expect run_command("", input: input) == refused(error_line)
  write_file("a.txt", input)
  expect run_command("a.txt") == refused(error_line)
}

test "the last line needs its LF whatever it holds" with scenarios {
  last_line = each(" ", "\t", "\r", "#", "nonsense", "change bag 25\r", "late # bag\rchange bag 25")
  with_tool(() => {
    expect_refusal_by_pipe_and_file(last_line, "error line 1: unended-line")
    expect_refusal_by_pipe_and_file("{issued_plan}{last_line}", "error line 7: unended-line")
    expect_refusal_by_pipe_and_file("{issued_plan}\n{last_line}", "error line 8: unended-line")
  })
}

test "a lone CR doesn't hide a change in a comment" with scenarios {
  whole = "{envelope_lines}load plane 800 2.5\nload bag 10 2.5 # hold\n# late\nchange bag 250 #\n"
  with_tool(() => {
    expect run_command("", input: whole.replace("\n", "\r\n")) == bag_too_heavy()
    expect run_command("", input: "{issued_plan}# late\rchange bag 250\n")
      == refused("error line 7: bad-comment")
  })
}

const bad_inputs: List<(Text, Text)> = [
  ("\u{feff}point 0 0\n", "error line 1: unknown-record"),
  ("load a 1\n", "error line 1: missing-field"),
  ("\n\r\nload a 1 1 1\nnonsense", "error line 3: extra-field"),
  ("load a! 1 1\n", "error line 1: bad-name"),
  ("limit cruise 1\n", "error line 1: bad-phase"),
  ("# note\nload a 1.25 2\n", "error line 2: bad-number"),
  ("load a 1 2\r\r\n", "error line 1: bad-number"),
  ("point 0 2000000.1\n", "error line 1: range"),
  ("point 0 0\n".repeat(101), "error line 101: too-many-points"),
  ("load a 1 1\ntank a 1 1\n", "error line 2: duplicate-name"),
  ("limit landing 900\nlimit takeoff 900\nlimit landing 900\n", "error line 3: duplicate-limit"),
  ("load a 1 1\nburn a 1\n", "error line 2: unknown-tank"),
  ("tank t 10 1\nburn t 6\nburn t 4.1\n", "error line 3: overdrawn"),
  ("tank t 10 1\nburn t 6\ntaxi t 4\ntaxi t 0.1\n", "error line 4: overdrawn"),
  (
    "{envelope_lines}load plane 800 2.5\nchange bags 10\nload bags 20 4.5\n",
    "error line 6: unknown-name",
  ),
  ("{envelope_lines}load plane 800 2.5\nchange nobody -5\n", "error line 6: bad-number"),
  ("{aircraft}burn fwd 80\nchange fwd 79.9\nchange fwd 100\n", "error line 9: overdrawn"),
  ("{issued_plan}change bags 20\nchange bag 25", "error line 7: unknown-name"),
  ("{issued_plan}change bags 20\n# late\rchange bag 250\n", "error line 7: unknown-name"),
  ("{envelope_lines}load plane 800 2.5\nlod bag 10 2.5 # hold\r\r\n", "error line 6: bad-comment"),
  ("# late\rchange bag 250\nchange bag 25", "error line 1: bad-comment"),
  ("", "error: missing-envelope"),
  ("point 0 0\npoint 1 1\n", "error: short-envelope"),
  ("point 0 0\npoint 2 2\npoint 2 0\npoint 0 2\nload a 1 1\n", "error: bad-envelope"),
  ("{aircraft}corner zero-fuel 1 1\n", "error: short-envelope zero-fuel"),
  (
    "{envelope_lines}corner zero-fuel 1 1\n"
      + "corner landing 0 0\ncorner landing 2 2\ncorner landing 2 0\ncorner landing 0 2\n",
    "error: bad-envelope landing",
  ),
  ("point 0 0\npoint 2 0\npoint 1 5\ntank t 3 1\nburn t 3\n", "error: no-mass"),
  (
    "{envelope_lines}load plane 800 2.5\ntank main 100 2.5\nlimit ramp 1000\nchange plane 0\n",
    "error: no-mass",
  ),
  ("{aircraft}load cargo 1999000.1 0\n", "error: too-heavy"),
]

test "bad input gets one error line and no report" with scenarios {
  with_tool(() => {
    for (input, line) in bad_inputs { expect run_command("", input: input) == refused(line) }
  })
}

test "wrong arguments, and input that can't be read" with scenarios {
  with_tool(() => {
    for arguments in ["a b", "- -", "--help", "--", "-x"] {
      expect run_command(arguments) == refused("error: usage")
    }

    for arguments in ["absent.txt", ".", "''"] {
      expect run_command(arguments) == refused("error: unreadable")
    }
  })
}

test "output that can't be written" with scenarios {
  with_tool(() => {
    write_file("a.txt", aircraft)
    process = start_command("a.txt")
    process.close_output()
    expect process.wait_for_exit(1m) == 2
    expect process.stderr() == "error: unwritable\n"
  })
}

// The remarks make a plan too long for one read.
fn long_plan(first_line: Str, last_line: Str) -> Text {
  "{envelope_lines}{first_line}\n{"# remark\n".repeat(1000)}{last_line}\n"
}

// Checks a file, and saves `later` over it just before the program's nth file operation. Returns
// none if the program ended before that.
fn check_while_saving(earlier: Str, later: Str, operation: Int) -> CommandResult? {
  write_file("a.txt", earlier)
  (ran, save) = sim.pause_at_file_operation(
    operation,
    1m,
    () => run_command("a.txt"),
    _ => write_file("a.txt", later),
  )

  if save is none { none } else { ran }
}

test "two plans that are outside aren't cleared when one is saved over the other" with scenarios {
  nose_heavy = long_plan("load plane 800 2.4", "load cargo 200 2.0")
  tail_heavy = long_plan("load plane 800 2.6", "load cargo 200 3.0")
  with_tool(() => {
    var operation = 1
    while check_while_saving(nose_heavy, tail_heavy, operation) is some(ran) {
      expect ran.stdout.ends_with("verdict outside\n") or ran == refused("error: unreadable")
      operation += 1
    }

    expect operation > 1
  })
}

test "a line that's finished during the read makes the file unreadable" with scenarios {
  with_tool(() => {
    var answers = List<CommandResult>()
    cut = "{issued_plan}change bag 25"
    while check_while_saving(cut, "{cut}0\n", answers.size + 1) is some(ran) { answers.push(ran) }

    answers.dedup()
    expect answers == [bag_too_heavy(), refused("error: unreadable")]
  })
}

fn model_result(case: Case) -> CommandResult {
  stdout = case.output()
  CommandResult { exit_code: if stdout.ends_with("verdict inside\n") { 0 } else { 1 }, stdout }
}

test "P6: output agrees with the model, with the vertices reversed or rotated too" (seed: u32)
    with scenarios {
  var rng = random.new(seed)
  cases = List.filled_by(5, _ => random_case(edit rng))
  with_tool(
    () => for case in cases {
      expected = model_result(case)
      turn = seed % case.points.size
      rotated = case.points[turn..] + case.points[..turn]
      for points in [case.points, case.points.reversed(), rotated] {
        expect run_command("", input: Case { ..case, points }.input()) == expected
      }
    }
  )
}

test "P6: a load sheet agrees with the model, with its corners reversed or rotated too" (seed: u32)
    with scenarios {
  var rng = random.new(seed)
  cases = List.filled_by(5, _ => random_sheet(edit rng))
  with_tool(
    () => for case in cases {
      expected = model_result(case)
      var reversed = copy case, rotated = copy case
      for edit asked in reversed.demands { asked.corners.reverse() }
      for edit asked in rotated.demands {
        turn = seed % max(1, asked.corners.size)
        asked.corners = asked.corners[turn..] + asked.corners[..turn]
      }

      for variant in [case, reversed, rotated] {
        expect run_command("", input: variant.input()) == expected
      }
    }
  )
}

test "P6: a plan with changes anywhere agrees with the model, and so do its errors" (seed: u32)
    with scenarios {
  var rng = random.new(seed)
  with_tool(
    () => for _ in 0..10 {
      var case = if rng.below(2) == 0 { random_case(edit rng) } else { random_sheet(edit rng) }
      var lines = case.input().lines().map(line => Text(line))
      for _ in 0..1 + rng.below(4) { insert_random_change(edit rng, case, edit lines) }

      ran = run_command("", input: lines.join("\n") + "\n")
      if case.take_changes(lines) is some(error_line) {
        expect ran == refused(error_line)
      } else {
        expect ran == model_result(case)
      }
    }
  )
}

fn excursion_lines(ran: CommandResult) -> Text {
  ran.stdout.lines().filter(line => line.starts_with("excursion")).join("\n")
}

test "adding a limit or an envelope never clears a plan or changes an excursion" (seed: u32)
    with scenarios {
  var rng = random.new(seed)
  full = random_sheet(edit rng)
  with_tool(() => {
    var case = Case { ..full, demands: List.filled(4, Demand {}) }
    var earlier = run_command("", input: case.input())
    for phase, asked in full.demands {
      for demand in [Demand { limit: asked.limit }, asked] {
        case.demands[phase] = demand
        later = run_command("", input: case.input())
        expect earlier.exit_code <= later.exit_code <= 1
        expect excursion_lines(later) == excursion_lines(earlier)
        earlier = later
      }
    }
  })
}

test "whenever a file is saved, the answer is about one whole version of it, or it's unreadable" (
  seed: u32,
) with scenarios {
  var rng = random.new(seed)
  earlier = random_plan(edit rng)
  later = random_revision(edit rng, earlier)
  with_tool(() => {
    right_answers = [
      run_command("", input: earlier),
      run_command("", input: later),
      refused("error: unreadable"),
    ]

    var operation = 1
    while check_while_saving(earlier, later, operation) is some(ran) {
      expect right_answers.has(ran)
      operation += 1
    }

    expect operation > 1
  })
}

test "a plan that stops anywhere within a line is refused at that line" (seed: u32) with scenarios {
  var rng = random.new(seed)
  plan = random_annotated_plan(edit rng)
  with_tool(() => {
    expect run_command("", input: plan).exit_code <= 1
    for _ in 0..10 {
      cut = plan.first_bytes(1 + rng.below(plan.size))
      if cut.ends_with("\n") { continue }
      expect_refusal_by_pipe_and_file(cut, "error line {cut.count("\n") + 1}: unended-line")
    }
  })
}

test "a lone CR anywhere in a plan is refused at its line" (seed: u32) with scenarios {
  var rng = random.new(seed)
  plan = random_annotated_plan(edit rng)
  with_tool(
    () => for _ in 0..10 {
      head = plan.first_bytes(rng.below(plan.size))
      tail = plan.last_bytes(plan.size - head.size)
      if tail.starts_with("\n") { continue }

      ran = run_command("", input: "{head}\r{tail}")
      place = "error line {head.count("\n") + 1}:"
      if (head.cut_last('\n').1 else head).has('#') {
        expect ran == refused("{place} bad-comment")
      } else {
        // Outside a comment, it's like any other byte that no field may hold.
        expect ran.exit_code == 2 and ran.stderr.starts_with(place)
        expect ran == run_command("", input: "{head}!{tail}")
      }
    }
  )
}

fn expect_report_or_refusal(input: [u8]) {
  ran = run_command("", input: input)
  if ran.exit_code == 2 {
    expect ran.stdout == "" and ran.stderr.starts_with("error") and ran.stderr.count("\n") == 1
  } else {
    expect ran.exit_code == 0 or ran.exit_code == 1
    expect ran.stderr == ""
    expect ran.stdout.ends_with(["verdict inside\n", "verdict outside\n"][ran.exit_code])
  }
}

test "P7: any bytes get a report or one error line" (input: List<u8>) with scenarios {
  with_tool(() => {
    expect_report_or_refusal(input)
    expect_report_or_refusal(concat([input, "\n"]))
  })
}

// Cuts a plan short at one place, and changes the byte there. Each kind of plan has its own test,
// since one test of all three is given only about a third as many runs for each.
fn expect_damage_is_handled(valid: Str, position: u16, byte: u8) {
  at = position % valid.size
  expect_report_or_refusal(valid.bytes[..at])
  expect_report_or_refusal(concat([valid.bytes[..at], "\n"]))
  for replacement in [byte, '9', '-', '.', ' ', '\n'] {
    expect_report_or_refusal(concat([valid.bytes[..at], [replacement], valid.bytes[at + 1..]]))
  }
}

test "P7: a damaged plain plan gets a report or one error line" (position: u16, byte: u8)
    with scenarios {
  valid = "{aircraft}load tail 0.5 -1.125\r\nburn fwd 10\nburn aft 9.9\n"
  with_tool(() => expect_damage_is_handled(valid, position, byte))
}

test "P7: a damaged load sheet gets a report or one error line" (position: u16, byte: u8)
    with scenarios {
  valid = "{aircraft}taxi fwd 0.5\nburn fwd 10\nlimit zero-fuel 800\n"
    + "corner ramp 2 0\ncorner ramp 3 0\ncorner ramp 2.5 1000\n"
  with_tool(() => expect_damage_is_handled(valid, position, byte))
}

test "P7: a damaged plan with changes gets a report or one error line" (position: u16, byte: u8)
    with scenarios {
  valid = "{aircraft}taxi fwd 5\nburn fwd 10\nchange fwd 15\nchange plane 790.5\nchange aft 0\n"
  with_tool(() => expect_damage_is_handled(valid, position, byte))
}
