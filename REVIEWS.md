# Reviews

## 2027-01-06, after last-minute changes
**No bug found.**

### What was tried
- 40,000 random plans, by file and by pipe, against a new exact model written from SPEC.md. They had
  changes anywhere, load sheets, concave and bad outlines, extreme numbers and damaged bytes. Every
  report, error line and exit code agreed, and every error about a plan's content came up.
- Odd file names, links, terminals, sockets, non-blocking pipes, a connection that's reset, a plan
  given twice, and the report piped back in.
- A file that's edited, added to, emptied, replaced or deleted while it's read.
- 20 million steps through 100 vertices (11.5 s), 10 million excursions (4.6 s, 770 MB), 3 million
  changed tanks, 5 million changes to one tank, and a line of 400 MB.

### For the owner to decide
The program does what SPEC.md, NOTES.md or README.md says in each of these, but the first four can
clear a flight that's outside. Cases 2 to 5 use the four `point` lines of README.md's example.

1. **With a large unit of mass, an excursion can fall between two steps (R6).** This plan, in
   tonnes, gets `verdict inside`. With each mass times 1000, it gets
   `excursion 31.1 68.7 968.9 2.529` and `verdict outside`. Should the path between steps be
   checked, or SPEC.md ask for a small unit? README.md now warns of it.

       point 2 0.5
       point 3 0.5
       point 3 1.2
       point 2.6 1.2
       point 2.55 0.8
       point 2.5 1.2
       point 2 1.2
       load a 0.9 2.6
       tank t 0.1 1.6
       burn t 0.1

2. **A plan that's cut short loses its changes first,** since they're usually last. After
   `load plane 800 2.5` and `load bag 10 2.5`, the line `change bag 250` gives 1050.0 and `outside`.
   Cut to `change bag 25`, it gives 825.0 and `inside`. Should a plan have an end marker?
3. **A lone CR doesn't end a comment,** though some editors show it as a new line. After the same
   two loads, `# late`, a CR and `change bag 250` give 810.0 and `inside`, and nothing says that the
   change was ignored. Should a CR within a comment be refused?
4. **Some saves during a read are missed.** A file had `load plane 800 2.5`, 60 MB of blank lines,
   and `load cargo 200 1.0`. While it was read, the first arm became 4.5 and then the second 3.0.
   All three versions are outside. An ordinary save gives `unreadable`. But the verdict was `inside`
   when the writer put the file's time back or wrote through a memory map already in use, and with
   `wbcheck <> FILE`. A plan of ordinary size leaves very little time for this. Is that enough?
5. **A mistyped change can't always be corrected underneath.** After `load plane 800 2.5`,
   `tank t 100 2.5` and `burn t 80`, the line `change t 9` is `overdrawn` even if `change t 90`
   follows. That's the safe side of the open question in NOTES.md.
