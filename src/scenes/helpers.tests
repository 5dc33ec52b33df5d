// What the tests in this folder share. They all run the real main on a simulated machine.
import server/scenarios { CommandResult }
import ../main

pub fn with_tool(scene: fn()) { scenarios.run(main.main, autostart: false, scene) }

pub fn printed(exit_code: u8, lines: [Str]) -> CommandResult {
  CommandResult { exit_code, stdout: lines.join("\n") + "\n" }
}

pub fn refused(line: Str) -> CommandResult { CommandResult { exit_code: 2, stderr: "{line}\n" } }

pub const envelope_lines = "point 2.4 500\npoint 2.6 500\npoint 2.6 1000\npoint 2.4 1000\n"

pub const aircraft =
  "{envelope_lines}load plane 800 2.5 # empty\ntank fwd 100 1.5\ntank aft 100 3.5\n"

pub const issued_plan = "{envelope_lines}load plane 800 2.5\nload bag 10 2.5\n"

// The answer for `issued_plan` after `change bag 250`.
pub fn bag_too_heavy() -> CommandResult {
  printed(1, [
    "takeoff 1050.0 2.500 outside",
    "landing 1050.0 2.500 outside",
    "excursion 0.0 0.0 1050.0 2.500",
    "verdict outside",
  ])
}
