# Notes

## Open questions
- Should a file that starts with a byte-order mark be accepted? The spec makes input plain bytes, so
  the mark is part of the first field, and the answer is `error line 1: unknown-record`.
- Which comes first when a read fails partway through the input? The spec lists `unreadable` under
  "before reading". Lines are judged as they arrive, so a bad line before the failed read wins.
- Is `unreadable` the right answer for a file that's saved while it's being read? The spec doesn't
  say. Reading it again would give an answer more often.
- What should happen when the input doesn't fit in memory? The spec sets no limit on its size, and
  P7 allows only exit 0, 1 or 2. Today it exits with 102 or is killed by the system, which breaks
  rule 6.
- Should a plan have to end with a marker? The spec has none. So a plan that's cut short, by a
  pipe's writer that dies or a save that's half done, can get `inside` for the lines that are there.

## Rules that must always hold
1. I'm never told "inside" if the aircraft leaves the envelope at any step, even by less than the
   printed CG can show, and never told "outside" if it doesn't.
2. Every stretch outside the envelope is reported once, from its first step to its last.
3. The mass and CG that I read are the exact ones for that step, with the CG rounded only to print.
4. Every load and tank counts, and no burn takes fuel that its tank doesn't hold.
5. An envelope that crosses or touches itself is refused, and never gets a verdict.
6. Bad input gets one error line, exit code 2 and no report. No input crashes the program.

## Other rules
- There's no `--help` or `--`. Like any other argument that starts with `-`, they give `usage`.
- A folder, or an empty argument, is `unreadable`.
- A file whose size or modification time changes while it's being read is `unreadable`, whatever its
  lines held. That goes for `wbcheck < FILE` too.
- A pipe whose reader has gone gives `unwritable`.
