// Worked examples of plain plans, load sheets and changes, with the reports that they get.
import server/scenarios { run_command, write_file }
import ./helpers { aircraft, envelope_lines, printed, with_tool }

test "an excursion between a takeoff and a landing that are inside" with scenarios {
  with_tool(() => {
    expect run_command("", input: "{aircraft}burn fwd 100\nburn aft 100\n") == printed(1, [
      "takeoff 1000.0 2.500 inside",
      "landing 800.0 2.500 inside",
      "excursion 91.0 111.1 909.0 2.600",
      "verdict outside",
    ])
  })
}

test "alternating burns stay inside, in a file with CR LF and comments" with scenarios {
  input = "# alternating burns\n\n{aircraft}burn fwd 50\nburn aft 50\nburn fwd 50\nburn aft 50\n"
  with_tool(() => {
    write_file("a.txt", input.replace("\n", "\r\n"))
    expect run_command("a.txt")
      == printed(0, ["takeoff 1000.0 2.500 inside", "landing 800.0 2.500 inside", "verdict inside"])
  })
}

test "a takeoff above the envelope, read from -" with scenarios {
  input = "point 2 500\npoint 3 500\npoint 3 990\npoint 2 990\n"
    + "load plane 980 2.5\ntank main 20 2.5\nburn main 15\n"
  with_tool(() => {
    expect run_command("-", input: input) == printed(1, [
      "takeoff 1000.0 2.500 outside",
      "landing 985.0 2.500 inside",
      "excursion 0.0 9.9 1000.0 2.500",
      "verdict outside",
    ])
  })
}

test "a CG's tie is rounded away from zero, however the last line ends" with scenarios {
  input = "point -1 0\npoint 1 0\npoint 0 10\nload a 2 -0.001\nload b 2 0{each("\n", "\r\n")}"
  with_tool(() => {
    expect run_command("", input: input)
      == printed(0, ["takeoff 4.0 -0.001 inside", "landing 4.0 -0.001 inside", "verdict inside"])
  })
}

test "a flight that enters by the tip of a notch" with scenarios {
  input =
    "point 0 0\npoint 4 0\npoint 4 10\npoint 2 5\npoint 0 10\nload x 4 2\ntank t 2 2\nburn t 2\n"
  with_tool(() => {
    expect run_command("", input: input) == printed(1, [
      "takeoff 6.0 2.000 outside",
      "landing 4.0 2.000 inside",
      "excursion 0.0 0.9 6.0 2.000",
      "verdict outside",
    ])
  })
}

test "a flight may leave by both sides in turn, and each stretch is reported" with scenarios {
  input = "{envelope_lines}load plane 0800.0 2.5\n\ttank\tfwd  100 0.5\ntank aft 100 4.5\n"
    + "burn fwd 50\nburn fwd 0\nburn aft 100\nburn fwd 50\n"
  with_tool(() => {
    expect run_command("", input: input) == printed(1, [
      "takeoff 1000.0 2.500 inside",
      "landing 800.0 2.500 inside",
      "excursion 47.7 52.6 952.3 2.600",
      "excursion 142.9 157.8 857.1 2.400",
      "verdict outside",
    ])
  })
}

test "taxi fuel is gone before takeoff, wherever its lines stand" with scenarios {
  input = "{envelope_lines}load plane 800 2.5\ntank fwd 110 1.5\ntank aft 105 3.5\n"
    + "burn fwd 100\ntaxi aft 5\nburn aft 100\ntaxi fwd 10\n"
  with_tool(() => {
    expect run_command("", input: input) == printed(1, [
      "ramp 1015.0 2.495 unchecked",
      "takeoff 1000.0 2.500 inside",
      "landing 800.0 2.500 inside",
      "zero-fuel 800.0 2.500 unchecked",
      "excursion 91.0 111.1 909.0 2.600",
      "verdict outside",
    ])
  })
}

test "even a zero taxi makes a load sheet" with scenarios {
  with_tool(() => {
    expect run_command("", input: "{aircraft}taxi aft 0\n") == printed(0, [
      "ramp 1000.0 2.500 unchecked",
      "takeoff 1000.0 2.500 inside",
      "landing 1000.0 2.500 inside",
      "zero-fuel 800.0 2.500 unchecked",
      "verdict inside",
    ])
  })
}

test "a load within its taxi allowance is inside, even exactly at its limits" with scenarios {
  input = "point 35 1500\npoint 35 1950\npoint 41 2550\npoint 47.3 2550\npoint 47.3 1500\n"
    + "limit ramp 2558\nlimit takeoff 2550\n"
    + "load empty 1642 38.1\nload front 340 37\nload rear 310 73\nload bags 56 95\n"
    + "tank wings 210 48\ntaxi wings 8\nburn wings 150\n"
  with_tool(() => {
    expect run_command("", input: input) == printed(0, [
      "ramp 2558.0 44.242 inside",
      "takeoff 2550.0 44.230 inside",
      "landing 2400.0 43.994 inside",
      "zero-fuel 2348.0 43.906 unchecked",
      "limit ramp 2558.0 0.0 inside",
      "limit takeoff 2550.0 0.0 inside",
      "verdict inside",
    ])
  })
}

test "a jet over its landing and zero-fuel limits is outside, with no excursion" with scenarios {
  input = "point 16 36000\npoint 16 63000\npoint 16.4 79000\npoint 17.1 79000\npoint 17.1 36000\n"
    + "limit zero-fuel 62700\nlimit landing 66300\nlimit takeoff 79000\n"
    + "load empty 42000 16.7\nload cabin 16000 16.5\nload holds 5000 17.2\n"
    + "tank center 4200 15.4\ntank wings 7800 17.8\n"
    + "taxi center 200\nburn center 4000\nburn wings 3600\n"
  with_tool(() => {
    expect run_command("", input: input) == printed(1, [
      "ramp 75000.0 16.732 unchecked",
      "takeoff 74800.0 16.736 inside",
      "landing 67200.0 16.758 outside",
      "zero-fuel 63000.0 16.689 outside",
      "limit takeoff 79000.0 4200.0 inside",
      "limit landing 66300.0 -900.0 outside",
      "limit zero-fuel 62700.0 -300.0 outside",
      "verdict outside",
    ])
  })
}

test "a tenth over any one limit is outside" with scenarios {
  (phase, mass, tenth_less) = each(
    ("ramp", "1000", "999.9"),
    ("takeoff", "990", "989.9"),
    ("landing", "970", "969.9"),
    ("zero-fuel", "800", "799.9"),
  )

  plan = "{aircraft}taxi fwd 10\nburn aft 20\nlimit {phase}"
  with_tool(() => {
    expect run_command("", input: "{plan} {mass}\n").exit_code == 0

    over = run_command("", input: "{plan} {tenth_less}\n")
    expect over.exit_code == 1
    expect over.stdout.ends_with("limit {phase} {tenth_less} -0.1 outside\nverdict outside\n")
  })
}

test "each phase has its own envelope, whose corners may be mixed with others" with scenarios {
  input = "point 2.4 850\npoint 2.7 850\npoint 2.7 1000\npoint 2.4 1000\n"
    + "load plane 800 2.5\ntank fwd 100 1.5\ntank aft 100 3.5\nburn fwd 91\n"
    + "corner zero-fuel 2.5 800\ncorner landing 2.4 500\ncorner zero-fuel 2.6 700\n"
    + "corner landing 2.6 500\ncorner landing 2.6 1000\ncorner zero-fuel 2.4 700\n"
    + "corner landing 2.4 1000\nlimit landing 950\nlimit ramp 999.9\n"
  with_tool(() => {
    expect run_command("", input: input) == printed(1, [
      "ramp 1000.0 2.500 outside",
      "takeoff 1000.0 2.500 inside",
      "landing 909.0 2.600 outside",
      "zero-fuel 800.0 2.500 inside",
      "limit ramp 999.9 -0.1 outside",
      "limit landing 950.0 41.0 inside",
      "envelope landing outside",
      "envelope zero-fuel inside",
      "verdict outside",
    ])
  })
}

test "a phase's own limit and envelope don't excuse it from the main envelope" with scenarios {
  input = "point 2 500\npoint 3 500\npoint 3 990\npoint 2 990\n"
    + "load plane 980 2.5\ntank main 20 2.5\nburn main 15\n"
    + "corner takeoff 2 500\ncorner takeoff 3 500\ncorner takeoff 3 1100\ncorner takeoff 2 1100\n"
    + "limit takeoff 1100\n"
  with_tool(() => {
    expect run_command("", input: input) == printed(1, [
      "ramp 1000.0 2.500 unchecked",
      "takeoff 1000.0 2.500 outside",
      "landing 985.0 2.500 inside",
      "zero-fuel 980.0 2.500 unchecked",
      "excursion 0.0 9.9 1000.0 2.500",
      "limit takeoff 1100.0 100.0 inside",
      "envelope takeoff inside",
      "verdict outside",
    ])
  })
}

test "a change under the plan moves every figure, and prints no line of its own" with scenarios {
  input = "{envelope_lines}load plane 800 2.5\nload bags 20 4.5\ntank main 100 2.5\n"
    + "burn main 100\nchange bags 45\n"
  with_tool(() => {
    expect run_command("", input: input) == printed(1, [
      "takeoff 945.0 2.595 inside",
      "landing 845.0 2.607 outside",
      "excursion 45.1 100.0 899.9 2.600",
      "verdict outside",
    ])
  })
}

test "a name's last change counts, even to zero" with scenarios {
  input = "{envelope_lines}load plane 800 2.5\nload pax 80 3.9\nchange pax 95.5\n"
    + "load bags 20 4.5\nchange bags 0\nchange pax 40\n"
  with_tool(() => {
    expect run_command("", input: input)
      == printed(0, ["takeoff 840.0 2.567 inside", "landing 840.0 2.567 inside", "verdict inside"])
  })
}

test "a later burn may use the fuel that a change adds" with scenarios {
  input = "{envelope_lines}load plane 800 2.5\ntank main 100 2\n"
    + "burn main 60\nchange main 150\nburn main 70\n"
  with_tool(() => {
    expect run_command("", input: input)
      == printed(0, ["takeoff 950.0 2.421 inside", "landing 820.0 2.488 inside", "verdict inside"])
  })
}

test "fuel that's left at landing is followed only if further burn lines take it" with scenarios {
  issued = "{envelope_lines}load plane 800 2.5\nload bag 50 4.5\ntank t 100 1.8\nburn t 100\n"
  with_tool(() => {
    expect run_command("", input: issued).exit_code == 1
    expect run_command("", input: "{issued}change t 150\n")
      == printed(0, ["takeoff 1000.0 2.495 inside", "landing 900.0 2.572 inside", "verdict inside"])
    expect run_command("", input: "{issued}change t 150\nburn t 50\n") == printed(1, [
      "takeoff 1000.0 2.495 inside",
      "landing 850.0 2.618 outside",
      "excursion 131.3 150.0 868.7 2.600",
      "verdict outside",
    ])
  })
}

test "ramp or zero-fuel with only a limit is judged on mass alone" with scenarios {
  input = "{envelope_lines}load plane 800 2.5\nload bag 50 4.5\ntank t 150 1.8\nburn t 100\n"
    + "tank tail 100 4.5\ntaxi tail 100\nlimit ramp 1100\nlimit zero-fuel 900\n"
  with_tool(() => {
    expect run_command("", input: input) == printed(0, [
      "ramp 1100.0 2.677 inside",
      "takeoff 1000.0 2.495 inside",
      "landing 900.0 2.572 inside",
      "zero-fuel 850.0 2.618 inside",
      "limit ramp 1100.0 0.0 inside",
      "limit zero-fuel 900.0 50.0 inside",
      "verdict inside",
    ])
  })
}

test "changes bring a load sheet within its limits" with scenarios {
  input = "{envelope_lines}load plane 800 2.5\nload pax 80 2.5\ntank main 140 2\n"
    + "taxi main 5\nburn main 70\nlimit ramp 1005\nlimit zero-fuel 870\n"
    + "change main 125\nchange pax 70\n"
  with_tool(() => {
    expect run_command("", input: input) == printed(0, [
      "ramp 995.0 2.437 inside",
      "takeoff 990.0 2.439 inside",
      "landing 920.0 2.473 inside",
      "zero-fuel 870.0 2.500 inside",
      "limit ramp 1005.0 10.0 inside",
      "limit zero-fuel 870.0 0.0 inside",
      "verdict inside",
    ])
  })
}

test "a tank that's changed to just what it gives up is judged so at the ramp" with scenarios {
  input = "{envelope_lines}load plane 800 2.5\ntank t 150 3\ntaxi t 20\nburn t 80\n"
    + "corner ramp 2.4 500\ncorner ramp 2.55 500\ncorner ramp 2.55 1000\ncorner ramp 2.4 1000\n"
    + "change t 100\n"
  with_tool(() => {
    expect run_command("", input: input) == printed(1, [
      "ramp 900.0 2.556 outside",
      "takeoff 880.0 2.545 inside",
      "landing 800.0 2.500 inside",
      "zero-fuel 800.0 2.500 unchecked",
      "envelope ramp outside",
      "verdict outside",
    ])
  })
}

test "a plan that was too heavy as it was issued gets a report once it's changed" with scenarios {
  input = "{envelope_lines}load plane 800 2.5\nload cargo 2000000 2.5\nchange cargo 200\n"
  with_tool(() => {
    expect run_command("", input: input) == printed(0, [
      "takeoff 1000.0 2.500 inside",
      "landing 1000.0 2.500 inside",
      "verdict inside",
    ])
  })
}
