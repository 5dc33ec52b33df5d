# wbcheck

Checks an aircraft's weight and balance before a flight. It follows mass and center of gravity (CG)
from takeoff to landing as fuel burns tank by tank, and reports each stretch outside the envelope,
even when takeoff and landing are both inside. It also checks the ramp, takeoff, landing and
zero-fuel phases against any limits and envelopes that you give them. SPEC.md has the input format,
the limits and the errors.

**The flight is checked in steps of 0.1 of fuel burned, and not between them.** So use a small unit
of mass, such as kilograms or pounds. In tonnes a step is 100 kg, and a shorter stretch outside the
envelope can be missed.

**Every line has to end with LF, the last one too.** A plan that stops partway through a line is
refused with `unended-line`. That has two limits:
- **A cut just after an LF goes unnoticed.** There's no end marker. If a pipe's writer dies or a
  save stops there, the later loads, burns, limits and changes are lost, and the lines that are
  left may get `inside`.
- **So does text that's already joined to a comment.** If a plan ends in a comment with no LF, a
  line that's appended to it becomes part of that comment. Check a plan before you add to it.

A line may also end with CR LF, but not with a CR alone, though some editors show that as a new
line. A comment with such a CR in it is refused with `bad-comment`.

## Running it
`wbcheck [FILE]` reads FILE, or standard input if there's none or it's `-`.

    stet build -o tmp/wbcheck
    tmp/wbcheck <<END
    point 2.4 500        # the envelope's vertices: ARM MASS
    point 2.6 500
    point 2.6 1000
    point 2.4 1000
    load plane 800 2.5   # NAME MASS ARM
    tank fwd 100 1.5
    tank aft 100 3.5
    burn fwd 100         # burns happen in this order
    burn aft 100
    END

This prints:

    takeoff 1000.0 2.500 inside
    landing 800.0 2.500 inside
    excursion 91.0 111.1 909.0 2.600
    verdict outside

So the aircraft is outside from 91.0 to 111.1 of fuel burned, starting at mass 909.0 and CG 2.600.
The exit code is 0 for `inside`, 1 for `outside`, and 2 for an error.

A plan with any `taxi`, `limit` or `corner` line is a load sheet, and gets a line for each phase. A
tank's mass is its fuel at the ramp. Say that the plan above burns only 90 from `aft`, and adds:

    taxi aft 10                # burned before takeoff
    limit landing 805          # PHASE MASS
    corner zero-fuel 2.4 700   # a phase's own envelope: PHASE ARM MASS
    corner zero-fuel 2.6 700
    corner zero-fuel 2.5 900

It then prints:

    ramp 1000.0 2.500 unchecked
    takeoff 990.0 2.490 inside
    landing 800.0 2.500 inside
    zero-fuel 800.0 2.500 inside
    excursion 99.1 101.1 890.9 2.600
    limit landing 805.0 5.0 inside
    envelope zero-fuel inside
    verdict outside

A phase is `unchecked` if nothing applies to it. The main envelope judges every step from takeoff to
landing, and never ramp, taxiing or zero-fuel. **So ramp or zero-fuel with only a limit is judged on
mass alone.** Its line can say `inside` beside a CG that nothing judged. To have that CG checked,
give the phase `corner` lines.

For a last-minute change, leave the plan as it was issued and write the new mass underneath:

    change plane 780   # NAME MASS: a load's mass, or a tank's fuel at the ramp
    change aft 120

The arm stays the same, a name's last change counts, and the report is for the latest masses. Taxi
and burn lines keep their amounts. So a change that gives a tank less than the lines above it have
drawn is `overdrawn`, even if a later change would put the fuel back. Rewrite the change or those
lines.

**Fuel that's left at landing isn't followed, so it acts as ballast.** The check stops at the last
`burn`, and a flight that's `inside` may leave the envelope if it burns more. That goes for fuel
that a change adds, too. With the four `point` lines above, this plan is `outside` without its
change, and `inside` with it:

    load plane 800 2.5
    load bag 50 4.5
    tank t 100 1.8
    burn t 100
    change t 150

To check the fuel that's left, copy the plan and end the copy with further `burn` lines, in the
order that the tanks would be used. Here `burn t 50` gives `excursion 131.3 150.0 868.7 2.600`, so
burning 31.3 more than planned goes outside. Check the plan itself as well, since the copy lands
lighter, and may pass a landing limit or envelope that the plan breaks.

An error is one line on standard error, with three exceptions, in which Stet's runtime won't or
can't open FILE and first prints a line of its own:
- FILE is a link that's being switched to another plan just as the check starts.
- FILE is a relative name, and the working folder's path is over 4 KB.
- No file descriptor is free, as after `ulimit -n 3`.

Each still gives exit 2 and no report, and `error: unreadable` is the last line on standard error,
so a script should read that one. The first two come from the check that the program reads only the
file that you named, and `wbcheck < FILE` gets the report in both.

Time grows with the fuel burned times the number of vertices. The longest flight allowed has 20
million steps. It takes about 0.3 s with 4 vertices, and 2 s with 100 whose edges are short. Through
a saw of 98 edges that each span the whole flight, it has taken from 8 s to 11 s in different runs.
With a `burn` line for every step and 4 million excursions, it took 2 s more and 500 MB. A phase's
own envelope is tested only once, and adds no time that shows. These are measurements, and not
limits.

## What's proved
The proofs run from the bytes that are read to the report that's printed and the exit code. R and P
numbers are SPEC.md's rules and promises.

The answer:
- Exit 0 or 1 comes with the whole, right report on the lines that were read. It's 0 exactly when no
  step and no phase is outside (src/main.stet).
- Exit 2 comes only from bad arguments, bad input, a failed read or write, or a file that changed
  while it was read. Bad input prints nothing on standard output (src/main.stet).
- Each run of steps outside the main envelope is reported once, from its first step to its last,
  with the mass and CG at its start (P3, src/runs.stet and src/flight.stet).
- Inside or outside is decided on the exact CG, and an edge or a vertex counts as inside (P1,
  src/polygon.stet).
- Each phase is judged by its own limit and envelope. Only takeoff and landing are also judged by
  the main envelope (R12 to R14, src/sheet.stet and src/flight.stet).
- The verdict is never `inside` while a phase is over its limit or outside its own envelope
  (src/harms.stet).
- Adding a limit, or an envelope for a phase that had none, never turns `outside` into `inside`. If
  both plans get a report, their excursions are the same (src/harms.stet).
- The report is laid out as the spec says. Only the CG is rounded: to the nearest thousandth, with
  ties away from zero (P5, src/units.stet, src/report.stet and src/layout.stet).

Masses and fuel:
- Ramp is the sum of every load and tank. Takeoff is ramp less the taxi fuel, and zero-fuel is the
  loads alone. Burns happen in the order written, and fuel leaves at its own tank's arm (R2 and R3,
  src/plan.stet).
- The mass and moment at each step are exact (P2, src/fuel.stet).
- Only each load's and tank's latest mass counts in the report, and for `no-mass` and `too-heavy`
  (R15, src/harms.stet).
- A taxi or a burn is allowed exactly when its tank holds enough at that line (P4, src/fuel.stet and
  src/plan.stet). In a plan that gets a report, what's taxied and burned from a tank never adds up
  to more than its latest mass (src/harms.stet).

The input:
- The arguments are judged before anything is read. The input is read once, and it's standard input
  only when no file is named (src/main.stet).
- The input is cut into lines at each LF, and a verdict rests on every byte of it. There's none for
  a plan that stops partway through a line, or that has a CR anywhere but just before an LF
  (src/main.stet and src/harms.stet).
- Each line is read as the spec says, and a number is exactly the value written (src/records.stet).
- A plan is refused exactly when the spec says so. The fault that's found is the first in the spec's
  order, with the right line number (src/plan.stet and src/main.stet). Printing it is only tested.
- An outline of 3 to 100 vertices is accepted exactly when it doesn't cross or touch itself, and no
  verdict is given on any other (R8, src/envelope.stet, src/flight.stet and src/sheet.stet).

Crashes:
- Judging a line, judging the whole plan and checking the flight always finish. None of them can
  panic, and nor can printing the report.
- In this program's own code, nothing overflows and no index is out of range. The one exception is
  the count of lines, which is checked at run time against 2^63.

The compiler also checks that the program uses nothing but its arguments, files that it reads and
the standard streams. Which files it may read is checked at run time (package.stet).

### Where the proofs stop
- They compare the code with the spec as it's written out in src/grammar.stet (a line),
  src/rules.stet (the records), src/layout.stet (the report) and the spec functions of
  src/envelope.stet, src/polygon.stet, src/fuel.stet, src/runs.stet, src/flight.stet,
  src/sheet.stet, src/harms.stet and src/main.stet. A misreading of SPEC.md there would be proved
  too. The tests, which use none of those, are the check on that.
- They assume the claims of Stet's standard library, and take the bytes as its reader gives them.
  What they say of those bytes is for an input that stays the same while it's read.
- They're about runs that end. Memory grows with the names, burns, excursions and the longest line.
  A line takes about twice its size, even if it's a comment, and a load about 125 bytes. If memory
  runs out, the program exits with 102 or is killed by the system, which is the one exception to P7.

## What's only tested
- That the file's name is passed on as it's written.
- That a file that's saved during a check gets the answer for one whole version, or `unreadable`.
  A save is noticed by the file's size and time, so one that changes neither during the check is
  missed. Nothing is noticed through a pipe, or on a standard input that's partly read or writable.
- The text of an error line: that it shows the fault that was found, with its word, line number and
  any phase. Every word has a test.
- That the whole output agrees with a model that uses exact fractions, for plain plans and load
  sheets, also with the vertices reversed and rotated, or with changes put in anywhere (P6).
- That the whole program ends on arbitrary or damaged input, with a report or one error line (P7).
- Real files, pipes and closed streams, the three errors that take two lines, and very large inputs,
  by the scripts in test/. They check the answers and not the time.
