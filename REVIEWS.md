# Reviews
Each review describes the program as it was then. The owner has since ruled on the bug and on cases
1 to 8, and SPEC.md and README.md say what holds today.

## 2027-01-06, after last-minute changes
**No bug found.**

### What was tried
- 40,000 random plans, by file and by pipe, against a new exact model written from SPEC.md. They had
  changes anywhere, load sheets, concave and bad outlines, extreme numbers and damaged bytes. Every
  report, error line and exit code agreed, and every error about a plan's content came up.
- Odd file names, links, terminals, sockets, non-blocking pipes, a connection that's reset, a plan
  given twice, and the report piped back in.
- A file that's edited, added to, emptied, replaced or deleted while it's read.
- 20 million steps through 100 vertices (11.5 s), 10 million excursions (4.6 s, 770 MB), 3 million
  changed tanks, 5 million changes to one tank, and a line of 400 MB.

### For the owner to decide
The program does what SPEC.md, NOTES.md or README.md says in each of these, but the first four can
clear a flight that's outside. Cases 2 to 5 use the four `point` lines of README.md's example.

1. **With a large unit of mass, an excursion can fall between two steps (R6).** This plan, in
   tonnes, gets `verdict inside`. With each mass times 1000, it gets
   `excursion 31.1 68.7 968.9 2.529` and `verdict outside`. Should the path between steps be
   checked, or SPEC.md ask for a small unit? README.md now warns of it.

       point 2 0.5
       point 3 0.5
       point 3 1.2
       point 2.6 1.2
       point 2.55 0.8
       point 2.5 1.2
       point 2 1.2
       load a 0.9 2.6
       tank t 0.1 1.6
       burn t 0.1

2. **A plan that's cut short loses its changes first,** since they're usually last. After
   `load plane 800 2.5` and `load bag 10 2.5`, the line `change bag 250` gives 1050.0 and `outside`.
   Cut to `change bag 25`, it gives 825.0 and `inside`. Should a plan have an end marker?
3. **A lone CR doesn't end a comment,** though some editors show it as a new line. After the same
   two loads, `# late`, a CR and `change bag 250` give 810.0 and `inside`, and nothing says that the
   change was ignored. Should a CR within a comment be refused?
4. **Some saves during a read are missed.** A file had `load plane 800 2.5`, 60 MB of blank lines,
   and `load cargo 200 1.0`. While it was read, the first arm became 4.5 and then the second 3.0.
   All three versions are outside. An ordinary save gives `unreadable`. But the verdict was `inside`
   when the writer put the file's time back or wrote through a memory map already in use, and with
   `wbcheck <> FILE`. A plan of ordinary size leaves very little time for this. Is that enough?
5. **A mistyped change can't always be corrected underneath.** After `load plane 800 2.5`,
   `tank t 100 2.5` and `burn t 80`, the line `change t 9` is `overdrawn` even if `change t 90`
   follows. That's the safe side of the open question in NOTES.md.

## 2027-01-06, a second review, where the first didn't look
**One minor bug, in how a failure is reported.** It gives no wrong verdict.

### Bug: some failures print two lines on standard error
SPEC.md says that every failure prints one line there, and that `unreadable` is for input that's
absent or can't be read. In each case below, the program exits 2 and prints another line before
`error: unreadable`. All three are rare. They were seen in both `stet build`'s program and a release.
`plan` is any valid plan.

- **A link that's pointed at another plan just as the check starts.** Copy `plan` to `v0` and `v1`.
  Run `wbcheck current` many times, while a Python loop over `i` does
  `os.symlink(f"v{i % 2}", "next"); os.replace("next", "current")`. The right answer is the report,
  since the link always leads to a whole plan, and `cat current` never failed. At worst it's
  `error: unreadable` alone. In 636 of 2,000 runs, the first line was
  ``Limits: denied a read of "current", since a symbolic link leads it to "…/v0", which package.stet
  doesn't list. To allow it, add that place to `may read` ``, or the same for `v1`. With a pause of
  1 ms between swaps, none of 2,000 runs failed.
- **A working folder whose path is over 4 KB.** In bash, run
  `n=$(printf %0200d 0); for i in $(seq 21); do mkdir $n; cd $n; done`, copy `plan` there, and run
  `wbcheck plan`. The right answer is the report, which `wbcheck < plan` gives. The first line was
  `Limits: denied a read of "plan", because the working folder has no path, so no relative name can
  be checked. Start the program in another folder`.
- **No file descriptor to spare,** as in `(ulimit -n 3; wbcheck plan)`. The right answer is
  `error: unreadable` alone. The first line was
  `The system's limit on open files has been reached. Raise ulimit -n. (said once)`.

### What else was tried
All of these were right.
- Every sequence of up to five lines out of ten burns, taxis and changes (111,111 plans), against an
  exact model. Every byte but LF at every place in a `change` line (7,650 plans).
- 10,000 plans built to miss a sloping edge by less than 10^-17, on either side, at great masses.
- NOTES.md's rule 11: 10,000 plans without changes, against a build from before that ticket.
- Signals during the read, the check and the report. Slow and non-blocking readers, an output file
  that hits its size limit, a writer that pauses for a minute, and running out of memory (exit 102).
- `..` after a link, chains and loops of links, a deleted working folder, a deleted file that's
  still open, locked and leased files, and file times far in the past and future.
- A million names that are nearly alike (1 s), and a 200 MB line through a 4 KB pipe (1.8 s).

### For the owner to decide
The program does what SPEC.md or README.md says in each of these, but each can clear a flight that a
crew wouldn't want cleared. They use the four `point` lines of README.md's example.

6. **A change that's appended can vanish into a comment.** A plan has `load plane 800 2.5`, and ends
   with `load bag 10 2.5 # hold` and no LF. After `echo 'change bag 250' >> plan`, it gives 810.0 and
   `inside`. With the LF it gives 1050.0 and `outside`, and with no comment the joined line is
   `extra-field`. Should README.md warn of it, or a last LF be required?
7. **Fuel that a change adds is never burned, so it acts as ballast (R15).** `load plane 800 2.5`,
   `load bag 50 4.5`, `tank t 100 1.8` and `burn t 100` give `outside`. Adding `change t 150` gives
   `inside`, though burning 31.3 of the extra fuel goes outside. Adding `limit zero-fuel 900` then
   prints `zero-fuel 850.0 2.618 inside`, for a CG that nothing judged and that's aft of the main
   envelope (R12, R14). Should fuel left at landing be followed, or that line show what was judged?
8. **A save that's paused halfway is missed, even in a small file.** `load plane 800 4.5` and
   `load cargo 200 3.0` were overwritten in place with arms 2.5 and 1.0, a line at a time. Both
   versions are outside, but a check between the two writes gave `inside`. Also, case 4 gives
   `inside` after an ordinary save with `cat FILE | wbcheck` and `{ read x; wbcheck; } < FILE`.
   Should README.md ask that plans be saved by renaming a new file?
