// These tests run the real main on a simulated machine.
import server/scenarios { CommandResult, run_command, start_command, write_file }

fn with_tool(scene: fn()) { scenarios.run(main, autostart: false, scene) }

fn printed(exit_code: u8, lines: [Str]) -> CommandResult {
  CommandResult { exit_code, stdout: lines.join("\n") + "\n" }
}

fn refused(line: Str) -> CommandResult { CommandResult { exit_code: 2, stderr: "{line}\n" } }

const aircraft = """
  point 2.4 500
  point 2.6 500
  point 2.6 1000
  point 2.4 1000
  load plane 800 2.5 # empty
  tank fwd 100 1.5
  tank aft 100 3.5

  """

test "an excursion between a takeoff and a landing that are inside" with scenarios {
  with_tool(() => {
    expect run_command("", input: "{aircraft}burn fwd 100\nburn aft 100\n") == printed(1, [
      "takeoff 1000.0 2.500 inside",
      "landing 800.0 2.500 inside",
      "excursion 91.0 111.1 909.0 2.600",
      "verdict outside",
    ])
  })
}

test "alternating burns stay inside, in a file with CR LF and comments" with scenarios {
  input = "# alternating burns\n\n{aircraft}burn fwd 50\nburn aft 50\nburn fwd 50\nburn aft 50\n"
  with_tool(() => {
    write_file("a.txt", input.replace("\n", "\r\n"))
    expect run_command("a.txt")
      == printed(0, ["takeoff 1000.0 2.500 inside", "landing 800.0 2.500 inside", "verdict inside"])
  })
}

test "a takeoff above the envelope, read from -" with scenarios {
  input = "point 2 500\npoint 3 500\npoint 3 990\npoint 2 990\n"
    + "load plane 980 2.5\ntank main 20 2.5\nburn main 15\n"
  with_tool(() => {
    expect run_command("-", input: input) == printed(1, [
      "takeoff 1000.0 2.500 outside",
      "landing 985.0 2.500 inside",
      "excursion 0.0 9.9 1000.0 2.500",
      "verdict outside",
    ])
  })
}

test "a CG's tie is rounded away from zero, however the last line ends" with scenarios {
  input = "point -1 0\npoint 1 0\npoint 0 10\nload a 2 -0.001\nload b 2 0{each("\n", "", "\r")}"
  with_tool(() => {
    expect run_command("", input: input)
      == printed(0, ["takeoff 4.0 -0.001 inside", "landing 4.0 -0.001 inside", "verdict inside"])
  })
}

test "a flight that enters by the tip of a notch" with scenarios {
  input =
    "point 0 0\npoint 4 0\npoint 4 10\npoint 2 5\npoint 0 10\nload x 4 2\ntank t 2 2\nburn t 2\n"
  with_tool(() => {
    expect run_command("", input: input) == printed(1, [
      "takeoff 6.0 2.000 outside",
      "landing 4.0 2.000 inside",
      "excursion 0.0 0.9 6.0 2.000",
      "verdict outside",
    ])
  })
}

const bad_inputs: List<(Text, Text)> = [
  ("\u{feff}point 0 0\n", "error line 1: unknown-record"),
  ("load a 1\n", "error line 1: missing-field"),
  ("\n\r\nload a 1 1 1\nnonsense", "error line 3: extra-field"),
  ("load a! 1 1\n", "error line 1: bad-name"),
  ("# note\nload a 1.25 2\n", "error line 2: bad-number"),
  ("load a 1 2\r\r\n", "error line 1: bad-number"),
  ("point 0 2000000.1", "error line 1: range"),
  ("point 0 0\n".repeat(101), "error line 101: too-many-points"),
  ("load a 1 1\ntank a 1 1\n", "error line 2: duplicate-name"),
  ("load a 1 1\nburn a 1\n", "error line 2: unknown-tank"),
  ("tank t 10 1\nburn t 6\nburn t 4.1\n", "error line 3: overdrawn"),
  ("", "error: missing-envelope"),
  ("point 0 0\npoint 1 1\n", "error: short-envelope"),
  ("point 0 0\npoint 2 2\npoint 2 0\npoint 0 2\nload a 1 1\n", "error: bad-envelope"),
  ("point 0 0\npoint 2 0\npoint 1 5\ntank t 3 1\nburn t 3\n", "error: no-mass"),
  ("{aircraft}load cargo 1999000.1 0\n", "error: too-heavy"),
]

test "bad input gets one error line and no report" with scenarios {
  with_tool(() => {
    for (input, line) in bad_inputs { expect run_command("", input: input) == refused(line) }
  })
}

test "wrong arguments, and input that can't be read" with scenarios {
  with_tool(() => {
    for arguments in ["a b", "- -", "--help", "--", "-x"] {
      expect run_command(arguments) == refused("error: usage")
    }

    for arguments in ["absent.txt", ".", "''"] {
      expect run_command(arguments) == refused("error: unreadable")
    }
  })
}

test "output that can't be written" with scenarios {
  with_tool(() => {
    write_file("a.txt", aircraft)
    process = start_command("a.txt")
    process.close_output()
    expect process.wait_for_exit(1m) == 2
    expect process.stderr() == "error: unwritable\n"
  })
}
