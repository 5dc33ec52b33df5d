// P7: whatever the input holds, the program ends with a report or one error line.
import server/scenarios { run_command }
import ./helpers { aircraft, with_tool }

fn expect_report_or_refusal(input: [u8]) {
  ran = run_command("", input: input)
  if ran.exit_code == 2 {
    expect ran.stdout == "" and ran.stderr.starts_with("error") and ran.stderr.count("\n") == 1
  } else {
    expect ran.exit_code == 0 or ran.exit_code == 1
    expect ran.stderr == ""
    expect ran.stdout.ends_with(["verdict inside\n", "verdict outside\n"][ran.exit_code])
  }
}

test "P7: any bytes get a report or one error line" (input: List<u8>) with scenarios {
  with_tool(() => {
    expect_report_or_refusal(input)
    expect_report_or_refusal(concat([input, "\n"]))
  })
}

// Cuts a plan short at one place, and changes the byte there. Each kind of plan has its own test,
// since one test of all three is given only about a third as many runs for each.
fn expect_damage_is_handled(valid: Str, position: u16, byte: u8) {
  at = position % valid.size
  expect_report_or_refusal(valid.bytes[..at])
  expect_report_or_refusal(concat([valid.bytes[..at], "\n"]))
  for replacement in [byte, '9', '-', '.', ' ', '\n'] {
    expect_report_or_refusal(concat([valid.bytes[..at], [replacement], valid.bytes[at + 1..]]))
  }
}

test "P7: a damaged plain plan gets a report or one error line" (position: u16, byte: u8)
    with scenarios {
  valid = "{aircraft}load tail 0.5 -1.125\r\nburn fwd 10\nburn aft 9.9\n"
  with_tool(() => expect_damage_is_handled(valid, position, byte))
}

test "P7: a damaged load sheet gets a report or one error line" (position: u16, byte: u8)
    with scenarios {
  valid = "{aircraft}taxi fwd 0.5\nburn fwd 10\nlimit zero-fuel 800\n"
    + "corner ramp 2 0\ncorner ramp 3 0\ncorner ramp 2.5 1000\n"
  with_tool(() => expect_damage_is_handled(valid, position, byte))
}

test "P7: a damaged plan with changes gets a report or one error line" (position: u16, byte: u8)
    with scenarios {
  valid = "{aircraft}taxi fwd 5\nburn fwd 10\nchange fwd 15\nchange plane 790.5\nchange aft 0\n"
  with_tool(() => expect_damage_is_handled(valid, position, byte))
}
