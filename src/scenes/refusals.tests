// Bad input, and the error line that it gets.
import random
import server/scenarios { run_command, write_file }
import ./generators { random_annotated_plan }
import ./helpers { aircraft, bag_too_heavy, envelope_lines, issued_plan, refused, with_tool }

fn expect_refusal_by_pipe_and_file(input: Str, error_line: Str) {
  expect run_command("", input: input) == refused(error_line)
  write_file("a.txt", input)
  expect run_command("a.txt") == refused(error_line)
}

const bad_inputs: List<(Text, Text)> = [
  ("\u{feff}point 0 0\n", "error line 1: unknown-record"),
  ("load a 1\n", "error line 1: missing-field"),
  ("\n\r\nload a 1 1 1\nnonsense", "error line 3: extra-field"),
  ("load a! 1 1\n", "error line 1: bad-name"),
  ("limit cruise 1\n", "error line 1: bad-phase"),
  ("{envelope_lines}corner cruise 100000.001 x\n", "error line 5: bad-phase"),
  ("# note\nload a 1.25 2\n", "error line 2: bad-number"),
  ("load a 1 2\r\r\n", "error line 1: bad-number"),
  ("point 0 2000000.1\n", "error line 1: range"),
  ("point 0 0\n".repeat(101), "error line 101: too-many-points"),
  ("load a 1 1\ntank a 1 1\n", "error line 2: duplicate-name"),
  (
    "{envelope_lines}load bag 10 2.5\nchange bag 0\ntank bag 10 2.5\n",
    "error line 7: duplicate-name",
  ),
  ("limit landing 900\nlimit takeoff 900\nlimit landing 900\n", "error line 3: duplicate-limit"),
  ("load a 1 1\nburn a 1\n", "error line 2: unknown-tank"),
  (
    "{envelope_lines}load plane 800 2.5\ntank Plane 100 2.5\ntaxi plane 0\n",
    "error line 7: unknown-tank",
  ),
  ("tank t 10 1\nburn t 6\nburn t 4.1\n", "error line 3: overdrawn"),
  ("tank t 10 1\nburn t 6\ntaxi t 4\ntaxi t 0.1\n", "error line 4: overdrawn"),
  (
    "{envelope_lines}load plane 800 2.5\nchange bags 10\nload bags 20 4.5\n",
    "error line 6: unknown-name",
  ),
  ("{envelope_lines}load plane 800 2.5\nchange nobody -5\n", "error line 6: bad-number"),
  ("{aircraft}burn fwd 80\nchange fwd 79.9\nchange fwd 100\n", "error line 9: overdrawn"),
  (
    "{envelope_lines}load plane 800 2.5\ntank t 150 3\ntaxi t 20\nburn t 80\n"
      + "change t 99.9\nchange t 150\n",
    "error line 9: overdrawn",
  ),
  ("{issued_plan}change bags 20\nchange bag 25", "error line 7: unknown-name"),
  ("{issued_plan}change bags 20\n# late\rchange bag 250\n", "error line 7: unknown-name"),
  ("{envelope_lines}load plane 800 2.5\nlod bag 10 2.5 # hold\r\r\n", "error line 6: bad-comment"),
  ("# late\rchange bag 250\nchange bag 25", "error line 1: bad-comment"),
  ("", "error: missing-envelope"),
  ("point 0 0\npoint 1 1\n", "error: short-envelope"),
  ("point 0 0\npoint 2 2\npoint 2 0\npoint 0 2\nload a 1 1\n", "error: bad-envelope"),
  ("{aircraft}corner zero-fuel 1 1\n", "error: short-envelope zero-fuel"),
  (
    "{envelope_lines}corner zero-fuel 1 1\n"
      + "corner landing 0 0\ncorner landing 2 2\ncorner landing 2 0\ncorner landing 0 2\n",
    "error: bad-envelope landing",
  ),
  ("point 0 0\npoint 2 0\npoint 1 5\ntank t 3 1\nburn t 3\n", "error: no-mass"),
  (
    "{envelope_lines}load plane 800 2.5\ntank main 100 2.5\nlimit ramp 1000\nchange plane 0\n",
    "error: no-mass",
  ),
  ("{aircraft}load cargo 1999000.1 0\n", "error: too-heavy"),
  ("{envelope_lines}load plane 1999900 2.5\ntank t 100.1 2.5\ntaxi t 10\n", "error: too-heavy"),
]

test "bad input gets one error line and no report" with scenarios {
  with_tool(() => {
    for (input, line) in bad_inputs { expect run_command("", input: input) == refused(line) }
  })
}

test "a change that's cut off isn't believed" with scenarios {
  with_tool(() => {
    expect run_command("", input: "{issued_plan}change bag 250\n") == bag_too_heavy()
    expect run_command("", input: "{issued_plan}change bag 25")
      == refused("error line 7: unended-line")
  })
}

test "a plan isn't cleared while its last comment would swallow an added line" with scenarios {
  with_tool(() => {
    write_file("plan.txt", "{envelope_lines}load plane 800 2.5\nload bag 10 2.5 # hold")
    expect run_command("plan.txt") == refused("error line 6: unended-line")
  })
}

test "the last line needs its LF whatever it holds" with scenarios {
  last_line = each(" ", "\t", "\r", "#", "nonsense", "change bag 25\r", "late # bag\rchange bag 25")
  with_tool(() => {
    expect_refusal_by_pipe_and_file(last_line, "error line 1: unended-line")
    expect_refusal_by_pipe_and_file("{issued_plan}{last_line}", "error line 7: unended-line")
    expect_refusal_by_pipe_and_file("{issued_plan}\n{last_line}", "error line 8: unended-line")
  })
}

test "a lone CR doesn't hide a change in a comment" with scenarios {
  whole = "{envelope_lines}load plane 800 2.5\nload bag 10 2.5 # hold\n# late\nchange bag 250 #\n"
  with_tool(() => {
    expect run_command("", input: whole.replace("\n", "\r\n")) == bag_too_heavy()
    expect run_command("", input: "{issued_plan}# late\rchange bag 250\n")
      == refused("error line 7: bad-comment")
  })
}

test "a plan that stops anywhere within a line is refused at that line" (seed: u32) with scenarios {
  var rng = random.new(seed)
  plan = random_annotated_plan(edit rng)
  with_tool(() => {
    expect run_command("", input: plan).exit_code <= 1
    for _ in 0..10 {
      cut = plan.first_bytes(1 + rng.below(plan.size))
      if cut.ends_with("\n") { continue }
      expect_refusal_by_pipe_and_file(cut, "error line {cut.count("\n") + 1}: unended-line")
    }
  })
}

test "a lone CR anywhere in a plan is refused at its line" (seed: u32) with scenarios {
  var rng = random.new(seed)
  plan = random_annotated_plan(edit rng)
  with_tool(
    () => for _ in 0..10 {
      head = plan.first_bytes(rng.below(plan.size))
      tail = plan.last_bytes(plan.size - head.size)
      if tail.starts_with("\n") { continue }

      ran = run_command("", input: "{head}\r{tail}")
      place = "error line {head.count("\n") + 1}:"
      if (head.cut_last('\n').1 else head).has('#') {
        expect ran == refused("{place} bad-comment")
      } else {
        // Outside a comment, it's like any other byte that no field may hold.
        expect ran.exit_code == 2 and ran.stderr.starts_with(place)
        expect ran == run_command("", input: "{head}!{tail}")
      }
    }
  )
}
