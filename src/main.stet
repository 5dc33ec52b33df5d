// wbcheck [FILE]
//
// Follows an aircraft's mass and CG from takeoff to landing, and reports each stretch outside its
// envelope, and each phase of a load sheet that breaks its limit or its own envelope. This is the
// only module that writes anything, and input.stet is the only one that reads the plan.
must only panic explicitly

import io
import system
import ./flight { Findings, Flight }
import ./input { InputProblem, read_input, was_read }
import ./layout
import ./report

// A flight can have millions of excursions, so the report goes out in pieces of about this size.
const piece_bytes = 1 << 16

type Failure = usage | bad_input(InputProblem) | unwritable

// Returns none for standard input.
fn input_path() -> Path? {
  claim any Env.args() returned arguments {
    is_dash = arguments.size == 1 and arguments[0] == "-"
    is_misuse =
      arguments.size > 1 or (arguments.size == 1 and arguments[0].starts_with("-") and not is_dash)
    if is_misuse {
      fails :usage
    } else {
      succeeds and (result is none) == (arguments.size == 0 or is_dash)
    }
  }

  match Env.args() {
    [] => none
    [argument] if argument == "-" => none
    [argument] if not argument.starts_with("-") => "{argument}"
    else => fail Failure.usage
  }
}

fn print_report(findings: Findings) {
  claim if succeeds { io.printed() == layout.report(findings) }
  claim never panics

  var piece = report.opening(findings)
  for at, excursion in findings.excursions {
    invariant io.printed() is some(printed)
      and printed + piece.bytes
        == layout.opening(findings) + layout.excursion_lines(findings.excursions[..at])

    report.add_excursion(edit piece, excursion)
    if piece.size >= piece_bytes {
      io.write_stdout(piece)
      piece.clear()
    }
  }

  piece.add(report.closing(findings))
  io.write_stdout(piece)
}

// Returns whether the whole flight is inside.
fn run() -> Bool {
  path = input_path()
  planned = read_input(path) catch problem { fail Failure.bad_input(problem) }
  findings = planned.check()
  print_report(findings) catch _ { fail Failure.unwritable }
  findings.is_inside()
}

fn message(failure: Failure) -> Text {
  match failure {
    :usage => "error: usage"
    :bad_input(:unreadable) => "error: unreadable"
    :bad_input(:bad_line(number, problem)) => "error line {number}: {problem.word}"
    :bad_input(:bad_plan(problem)) => "error: {problem.words()}"
    :unwritable => "error: unwritable"
  }
}

fn main() -> u8 uses Env.args, files.read, Stdin, Stdout, Log {
  claim result <= 2

  // The arguments are always judged, and the input is the one that they name.
  claim before read_input(path) { last input_path returned named and named == path }

  // The input is read once, and nothing else is read.
  claim read_input.calls.size <= 1
  claim never uses files except [read_input]
  claim never uses Stdin except [read_input]

  // Exit 0 or 1 comes with the whole, right report on the input, and 0 means that no step and
  // no phase is outside.
  claim if result != 2 {
    any read_input(_) returned flight {
      was_read(flight)
        and (result == 0) == (flight.stays_inside() and flight.keeps_bounds())
        and any Flight.check(_) returned findings {
          flight.has_findings(findings) and io.printed() == layout.report(findings)
        }
    }
  }

  // Exit 2 always has a cause, and bad input gets no report.
  claim (result == 2) == (input_path failed _ or read_input failed _ or io.write_stdout failed _)
  claim if input_path failed _ or read_input failed _ { io.printed() == [] }
  claim io.report.calls.size == if result == 2 { 1 } else { 0 }

  is_inside = run() catch failure { return io.report(2, system.unquoted_line(message(failure))) }
  if is_inside { 0 } else { 1 }
}
