# Notes

## Open questions
None.

## Rules that must always hold
1. I'm never told "inside" if the aircraft leaves the main envelope at any step, even by less than
   the printed CG can show, and never told "outside" unless a step or a phase is outside.
2. Every stretch outside the main envelope is reported once, from its first step to its last.
3. The mass and CG that I read are the exact ones for that step or phase, with the CG rounded only
   to print.
4. Every load and tank counts, and no burn or taxi takes fuel that its tank doesn't hold.
5. An envelope that crosses or touches itself is refused, and never gets a verdict. That goes for a
   phase's own envelope too.
6. Bad input gets one error line, exit code 2 and no report. No input crashes the program, except by
   running it out of memory.
7. I'm never told "inside" while any phase breaks its limit or its own envelope, by however little.
8. Adding a limit or a phase's envelope never turns an "outside" verdict into "inside", and never
   changes an excursion. This is about plans that get a report: if the loads total zero, adding one
   gives `no-mass`.
9. Taxi fuel counts exactly once: it's aboard at the ramp, gone at takeoff, and can't be burned
   again.
10. Every figure and state in the report comes from each load's and tank's latest mass.
11. A plan without `change` lines gets exactly the answer that it got before there were changes,
    unless rule 12 or 13 refuses it.
12. I never get a verdict on a plan that stops partway through a line.
13. I never get a verdict on a plan where a lone CR hides text in a comment.

## Other rules
- There's no `--help` or `--`. Like any other argument that starts with `-`, they give `usage`.
- A folder, or an empty argument, is `unreadable`.
- A byte-order mark is part of the first field, so it gives `error line 1: unknown-record`.
- Lines are judged as they arrive, so a bad line wins over a read that fails after it.
- A file whose size or modification time changes while it's being read is `unreadable`, whatever its
  lines held. That goes for `wbcheck < FILE` too.
- A pipe whose reader has gone gives `unwritable`.
- A phase's second limit is `duplicate-limit` even if it's the same as the first.
