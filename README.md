# wbcheck

Checks an aircraft's weight and balance before a flight. It follows mass and center of gravity (CG)
from takeoff to landing as fuel burns tank by tank, and reports each stretch outside the envelope,
even when takeoff and landing are both inside. It also checks the ramp, takeoff, landing and
zero-fuel phases against any limits and envelopes that you give them. SPEC.md has the input format,
the limits and the errors.

**A plan that's cut short is checked as it stands.** There's no end marker. If a pipe's writer dies
or a save is half done, the missing loads, burns and limits go unnoticed, and the lines that are
there may get `inside`.

## Running it
`wbcheck [FILE]` reads FILE, or standard input if there's none or it's `-`.

    stet build -o tmp/wbcheck
    tmp/wbcheck <<END
    point 2.4 500        # the envelope's vertices: ARM MASS
    point 2.6 500
    point 2.6 1000
    point 2.4 1000
    load plane 800 2.5   # NAME MASS ARM
    tank fwd 100 1.5
    tank aft 100 3.5
    burn fwd 100         # burns happen in this order
    burn aft 100
    END

This prints:

    takeoff 1000.0 2.500 inside
    landing 800.0 2.500 inside
    excursion 91.0 111.1 909.0 2.600
    verdict outside

So the aircraft is outside from 91.0 to 111.1 of fuel burned, starting at mass 909.0 and CG 2.600.
The exit code is 0 for `inside`, 1 for `outside`, and 2 for an error.

A plan with any `taxi`, `limit` or `corner` line is a load sheet, and gets a line for each phase. A
tank's mass is its fuel at the ramp. Say that the plan above burns only 90 from `aft`, and adds:

    taxi aft 10                # burned before takeoff
    limit landing 805          # PHASE MASS
    corner zero-fuel 2.4 700   # a phase's own envelope: PHASE ARM MASS
    corner zero-fuel 2.6 700
    corner zero-fuel 2.5 900

It then prints:

    ramp 1000.0 2.500 unchecked
    takeoff 990.0 2.490 inside
    landing 800.0 2.500 inside
    zero-fuel 800.0 2.500 inside
    excursion 99.1 101.1 890.9 2.600
    limit landing 805.0 5.0 inside
    envelope zero-fuel inside
    verdict outside

A phase is `unchecked` if nothing applies to it. The main envelope judges every step from takeoff to
landing, and never ramp, taxiing or zero-fuel.

For a last-minute change, leave the plan as it was issued and write the new mass underneath:

    change plane 780   # NAME MASS: a load's mass, or a tank's fuel at the ramp
    change aft 120

The arm stays the same, a name's last change counts, and the report is for the latest masses. Taxi
and burn lines keep their amounts. So a change that gives a tank less than the lines above it have
drawn is `overdrawn`, and those lines have to be rewritten.

Time grows with the fuel burned times the number of vertices. The longest flight allowed has 20
million steps. It takes about 0.3 s with 4 vertices, and 2 s with 100 whose edges are short. Through
a saw of 98 edges that each span the whole flight, it has taken from 8 s to 11 s in different runs.
With a `burn` line for every step and 4 million excursions, it took 2 s more and 500 MB. A phase's
own envelope is tested only once, and adds no time that shows. These are measurements, and not
limits.

## What's proved
The proofs run from the lines that are read to the bytes that are printed and the exit code
(`main` in src/main.stet). Exit 0 or 1 comes with the whole, right report on those lines, and 0
means exactly that no step and no phase is outside. Exit 2 comes when the arguments or the input are
bad, or a read or a write fails. Its only other cause is a file that changes while it's read. Bad
input prints nothing on standard output.

- The arguments are judged before anything is read. The input is read once, and it's standard input
  only when no file is named (src/main.stet).
- A line is split into fields and read as the spec says, or gets the spec's first error. A number is
  exactly the value written (src/records.stet).
- An accepted line adds its own record and nothing else, or if it's a change, replaces one mass and
  nothing else. Ramp is the sum over every load and tank, takeoff is ramp less each taxi at its own
  tank's arm, and zero-fuel is the loads alone. The burns keep their order, each with its amount and
  its own tank's arm. Zero burns are left out (R2 to R5 and R15, src/plan.stet).
- Once every line is accepted, the report, `no-mass` and `too-heavy` are those of the plan with each
  load's and tank's last change written into its own line, and the `change` lines left out
  (src/harms.stet).
- A plan is refused exactly when the spec says so, for the first reason in the spec's order, and a
  bad line is given its own number (src/plan.stet, and `read_flight` in src/main.stet).
- An outline is accepted exactly when it meets R8 (src/envelope.stet), and a verdict is only ever
  given on outlines that do (`Flight` in src/flight.stet, and `Sheet` in src/sheet.stet).
- The inside test follows R7 exactly, edges and vertices included (P1, src/polygon.stet).
- The mass and moment at each step are exact (P2), and a draw is allowed exactly when the tank holds
  enough (P4, both in src/fuel.stet).
- The run finder gives exactly the longest runs of outside steps (P3, src/runs.stet). So the
  excursions are exactly the stretches that are outside, each with the exact state at its start, and
  the takeoff and landing states are right (src/flight.stet).
- Each phase is judged by its own limit and envelope, and only takeoff and landing by the main
  envelope too (R12 to R14, src/sheet.stet and src/flight.stet).
- The verdict is never `inside` while any `limit` line is exceeded, or a phase is outside the
  outline of its `corner` lines (src/harms.stet).
- If two plans, with their changes made, differ only by a limit or a phase's whole envelope, and
  both get a report, their excursions are the same. The one that has it is never `inside` when the
  other is `outside` (src/harms.stet).
- What's taxied and burned from a tank never adds up to more than its latest mass
  (src/harms.stet).
- A CG is rounded to the nearest thousandth, with ties away from zero (P5, src/units.stet).
- The report is laid out as the spec says, and each printed number has just the value that's meant
  (src/report.stet and src/layout.stet).
- Taking a line, finishing the plan and checking the flight each come to an end. None of them can
  panic, and nor can printing the report.
- In this program's own code, nothing overflows and no index is out of range. The one exception is
  the count of lines, which is checked at run time against 2^63.

The compiler also checks that the program uses nothing but its arguments, files that it reads and
the standard streams. Which files it may read is checked at run time (package.stet).

### Where the proofs stop
- They compare the code with the spec as it's written out in src/grammar.stet (a line),
  src/rules.stet (the records), src/layout.stet (the report) and the spec functions of
  src/envelope.stet, src/polygon.stet, src/fuel.stet, src/runs.stet, src/flight.stet,
  src/sheet.stet, src/harms.stet and src/main.stet. A misreading of SPEC.md there would be proved
  too. The tests, which use none of those, are the check on that.
- They assume the claims of Stet's standard library, and take the lines as its reader gives them.
- They're about runs that end. Memory grows with the names, burns, excursions and the longest line.
  A line takes about twice its size, even if it's a comment, and a load about 125 bytes. If memory
  runs out, the program exits with 102 or is killed by the system, which is the one exception to P7.

## What's only tested
- That the file's name is passed on as it's written, and cutting the file's bytes into lines.
- That a file that's saved during a check gets the answer for one whole version, or `unreadable`.
  A save is noticed by the file's size and time, so one that changes neither during the check is
  missed. Nothing is noticed through a pipe, or on a standard input that's partly read or writable.
- The text of an error line: the spelling of its word and any phase, and that it shows the failure
  that was found. Every word has a test.
- That the whole output agrees with a model that uses exact fractions, for plain plans and load
  sheets, also with the vertices reversed and rotated, or with changes put in anywhere (P6).
- That the whole program ends on arbitrary or damaged input, with a report or one error line (P7).
- Real files, pipes and closed streams, and very large inputs, by the scripts in test/. They check
  the answers and not the time.
