// A file that's saved while the program is reading it.
import random
import sim
import server/scenarios { CommandResult, run_command, write_file }
import ./generators { random_plan, random_revision }
import ./helpers { bag_too_heavy, envelope_lines, issued_plan, refused, with_tool }

// The remarks make a plan too long for one read.
fn long_plan(first_line: Str, last_line: Str) -> Text {
  "{envelope_lines}{first_line}\n{"# remark\n".repeat(1000)}{last_line}\n"
}

// Checks a file, and saves `later` over it just before the program's nth file operation. Returns
// none if the program ended before that.
fn check_while_saving(earlier: Str, later: Str, operation: Int) -> CommandResult? {
  write_file("a.txt", earlier)
  (ran, save) = sim.pause_at_file_operation(
    operation,
    1m,
    () => run_command("a.txt"),
    _ => write_file("a.txt", later),
  )

  if save is none { none } else { ran }
}

test "two plans that are outside aren't cleared when one is saved over the other" with scenarios {
  nose_heavy = long_plan("load plane 800 2.4", "load cargo 200 2.0")
  tail_heavy = long_plan("load plane 800 2.6", "load cargo 200 3.0")
  with_tool(() => {
    var operation = 1
    while check_while_saving(nose_heavy, tail_heavy, operation) is some(ran) {
      expect ran.stdout.ends_with("verdict outside\n") or ran == refused("error: unreadable")
      operation += 1
    }

    expect operation > 1
  })
}

test "a line that's finished during the read makes the file unreadable" with scenarios {
  with_tool(() => {
    var answers = List<CommandResult>()
    cut = "{issued_plan}change bag 25"
    while check_while_saving(cut, "{cut}0\n", answers.size + 1) is some(ran) { answers.push(ran) }

    answers.dedup()
    expect answers == [bag_too_heavy(), refused("error: unreadable")]
  })
}

test "whenever a file is saved, the answer is about one whole version of it, or it's unreadable" (
  seed: u32,
) with scenarios {
  var rng = random.new(seed)
  earlier = random_plan(edit rng)
  later = random_revision(edit rng, earlier)
  with_tool(() => {
    right_answers = [
      run_command("", input: earlier),
      run_command("", input: later),
      refused("error: unreadable"),
    ]

    var operation = 1
    while check_while_saving(earlier, later, operation) is some(ran) {
      expect right_answers.has(ran)
      operation += 1
    }

    expect operation > 1
  })
}
