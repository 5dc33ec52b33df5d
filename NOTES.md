# Notes

## Open questions
None.

## Rules that must always hold
- **The verdict is right.** I'm never told "inside" if the aircraft leaves the main envelope at any
  step, or if any phase breaks its limit or its own envelope, even by less than the report can show.
  I'm never told "outside" unless a step or a phase is outside.
- **Every excursion is reported.** Each stretch outside the main envelope is reported once, from its
  first step to its last.
- **The figures are exact and up to date.** Every figure and state in the report comes from every
  load and tank aboard, each at its latest mass. The mass and CG that I read are the exact ones for
  that step or phase, with the CG rounded only to print.
- **Fuel is used only once.** No burn or taxi takes fuel that its tank doesn't hold. Taxi fuel is
  aboard at the ramp, is gone at takeoff, and can't be burned again.
- **A bound only tightens.** Adding a limit or a phase's envelope never turns an "outside" verdict
  into "inside", and never changes an excursion. This is about plans that get a report: if the loads
  total zero, adding one gives `no-mass`.
- **A bad envelope gets no verdict.** One that crosses or touches itself is refused, whether it's
  the main envelope or a phase's own.
- **A cut or hidden line gets no verdict.** I never get a verdict on a plan that stops partway
  through a line, or where a lone CR hides text in a comment.
- **Bad input is refused cleanly.** It gets one error line, exit code 2 and no report. No input
  crashes the program, except by running it out of memory.

## Other rules
- A folder, or an empty argument, is `unreadable`.
- A byte-order mark is part of the first field, so it gives `error line 1: unknown-record`.
- Lines are judged as they arrive, so a bad line wins over a read that fails after it.
- A file whose size or modification time changes while it's being read is `unreadable` even if it
  has a bad line.
- A pipe whose reader has gone gives `unwritable`.
