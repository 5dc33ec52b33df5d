# wbcheck

wbcheck checks an aircraft's weight and balance before a flight. You give it a plan, which lists the
loads, the fuel, and the envelope of masses and centers of gravity (CG) that the aircraft has to
stay within. It follows mass and CG from takeoff to landing as fuel burns tank by tank, and reports
each stretch outside the envelope, even when takeoff and landing are both inside.

Before you rely on a verdict, read [When `inside` can be unsafe](#when-inside-can-be-unsafe).

## Checking a flight
Build the program in the project's top folder:

    stet build -o tmp/wbcheck

`wbcheck [FILE]` reads a plan from FILE, or from standard input if you give no FILE or `-`. Each
line of a plan is one record, and `#` starts a comment. An arm is a position along the aircraft. The
units are your own, so long as you use the same ones throughout.

    tmp/wbcheck <<END
    point 2.4 500        # the envelope's vertices, in order: ARM MASS
    point 2.6 500
    point 2.6 1000
    point 2.4 1000
    load plane 800 2.5   # NAME MASS ARM
    tank fwd 100 1.5     # NAME MASS ARM
    tank aft 100 3.5
    burn fwd 100         # NAME MASS, in the order that the fuel is burned
    burn aft 100
    END

This prints:

    takeoff 1000.0 2.500 inside
    landing 800.0 2.500 inside
    excursion 91.0 111.1 909.0 2.600
    verdict outside

The first two lines give the mass and CG at takeoff and at landing. The third says that the aircraft
is outside from 91.0 to 111.1 of fuel burned, starting at mass 909.0 and CG 2.600. The exit code is
0 for `inside`, 1 for `outside`, and 2 for an error. [SPEC.md](SPEC.md) has the whole input format.

### Checking a load sheet
You can also give the ramp, takeoff, landing and zero-fuel phases their own mass limits and
envelopes. A plan with any `taxi`, `limit` or `corner` line is a load sheet, and its report has a
line for each phase. A tank's mass is its fuel at the ramp.

    tmp/wbcheck <<END
    point 2.4 500
    point 2.6 500
    point 2.6 1000
    point 2.4 1000
    load plane 800 2.5
    tank fwd 100 1.5
    tank aft 100 3.5
    taxi aft 10                # fuel that's burned before takeoff: NAME MASS
    burn fwd 100
    burn aft 90
    limit landing 805          # a phase's greatest mass: PHASE MASS
    corner zero-fuel 2.4 700   # a phase's own envelope: PHASE ARM MASS
    corner zero-fuel 2.6 700
    corner zero-fuel 2.5 900
    END

This prints:

    ramp 1000.0 2.500 unchecked
    takeoff 990.0 2.490 inside
    landing 800.0 2.500 inside
    zero-fuel 800.0 2.500 inside
    excursion 99.1 101.1 890.9 2.600
    limit landing 805.0 5.0 inside
    envelope zero-fuel inside
    verdict outside

The `limit` line says that the aircraft lands 5.0 under its limit. A phase is `unchecked` if nothing
applies to it. The main envelope, which the `point` lines draw, judges every step from takeoff to
landing, and never ramp, taxiing or zero-fuel.

### Making a last-minute change
Leave the plan as it was issued, and write the new mass underneath:

    tmp/wbcheck <<END
    point 2.4 500
    point 2.6 500
    point 2.6 1000
    point 2.4 1000
    load plane 800 2.5
    load bags 20 4.5
    tank main 100 2.5
    burn main 100
    change bags 45   # a load's new mass, or a tank's new fuel at the ramp: NAME MASS
    END

This prints:

    takeoff 945.0 2.595 inside
    landing 845.0 2.607 outside
    excursion 45.1 100.0 899.9 2.600
    verdict outside

The arm stays the same, a name's last change counts, and the report is for the latest masses. Taxi
and burn lines keep their amounts. So a change that gives a tank less than the lines above it have
drawn is refused as `overdrawn`, even if a later change would put the fuel back. Rewrite the change
or those lines.

## When `inside` can be unsafe
### Nothing is checked between steps
The flight is checked in steps of 0.1 of fuel burned. So use a small unit of mass, such as kilograms
or pounds. In tonnes a step is 100 kg, and a shorter stretch outside the envelope can be missed.

### A limit doesn't check the CG
Ramp or zero-fuel with only a limit is judged on mass alone. Its line can say `inside` beside a CG
that nothing judged. To have that CG checked, give the phase `corner` lines.

### Fuel that's left at landing acts as ballast
The check stops at the last `burn`, and a flight that's `inside` may leave the envelope if it burns
more. That goes for fuel that a change adds, too. To check the fuel that's left, copy the plan and
end the copy with further `burn` lines, in the order that the tanks would be used.

This is such a copy. The plan is `outside` as it was issued, and `inside` with its change.

    tmp/wbcheck <<END
    point 2.4 500
    point 2.6 500
    point 2.6 1000
    point 2.4 1000
    load plane 800 2.5
    load bag 50 4.5
    tank t 100 1.8
    burn t 100
    change t 150
    burn t 50   # only the copy has this line
    END

This prints:

    takeoff 1000.0 2.495 inside
    landing 850.0 2.618 outside
    excursion 131.3 150.0 868.7 2.600
    verdict outside

So burning 31.3 more than planned goes outside. Check the plan itself as well, since the copy lands
lighter, and may pass a landing limit or envelope that the plan breaks.

### A plan that's cut between lines looks whole
A plan that stops partway through a line is refused. But there's no end marker, so a cut just after
a line feed (LF) goes unnoticed. If a pipe's writer dies or a save stops there, the later loads,
burns, limits and changes are lost, and the lines that are left may get `inside`.

### A line that's joined to a comment is ignored
If a plan ends in a comment with no LF, a line that's appended to it becomes part of that comment.
Check a plan before you add to it, while the missing LF can still be noticed.

### A save during a check can be missed
A file whose size or modification time changes while it's being read is refused as `unreadable`,
with `wbcheck < FILE` too. A save that changes neither during the check is missed, and the verdict
may then be for a mix of two versions. No save is noticed through a pipe, or on a standard input
that's partly read or writable. So finish saving a plan before you check it.

## Errors
An error gives exit code 2 and one line on standard error, such as `error line 9: overdrawn`.
SPEC.md lists them all.

Every line of a plan has to end with LF, the last one too, or it's refused with `unended-line`. A
line may also end with CR LF, but not with a carriage return (CR) alone, though some editors show
that as a new line. A comment with such a CR in it is refused with `bad-comment`.

In three rare cases, Stet's runtime won't or can't open FILE, and first prints a line of its own:
- FILE is a link that's being switched to another plan just as the check starts.
- FILE is a relative name, and the working folder's path is over 4 KB.
- No file descriptor is free, as after `ulimit -n 3`.

Each still gives exit 2 and no report, and `error: unreadable` is the last line on standard error,
so a script should read that one. The first two come from the check that the program reads only the
file that you named, and `wbcheck < FILE` gets the report in both.

## Limits, time and memory
Each mass, and the total at the ramp, can be up to 2000000.0. An arm can be from -100000.000 to
100000.000, and an envelope has 3 to 100 vertices. A plan can be of any length.

Time grows with the fuel burned times the number of vertices. The longest flight allowed has 20
million steps. It takes about 0.3 s with 4 vertices, and 2 s with 100 whose edges are short. Through
a saw of 98 edges that each span the whole flight, it has taken from 8 s to 11 s in different runs.
With a `burn` line for every step and 4 million excursions, it took 2 s more and 500 MB. A phase's
own envelope is tested only once, and adds no time that shows. These are measurements, and not
limits.

Memory grows with the names, burns, excursions and the longest line. A line takes about twice its
size, even if it's a comment, and a load about 125 bytes. If memory runs out, the program exits with
102 or is killed by the system.

## What's proved
`stet prove` checks the proofs, which run from the bytes that are read to the report that's printed
and the exit code. R and P numbers are SPEC.md's rules and promises.

### The answer
- Exit 0 or 1 comes with the whole, right report on the lines that were read. It's 0 exactly when no
  step and no phase is outside (src/main.stet).
- Exit 2 comes only from bad arguments, bad input, a failed read or write, or a file that changed
  while it was read. Bad input prints nothing on standard output (src/main.stet and
  src/input.stet).
- Each run of steps outside the main envelope is reported once, from its first step to its last,
  with the mass and CG at its start (P3, src/runs.stet and src/flight.stet).
- Inside or outside is decided on the exact CG, and an edge or a vertex counts as inside (P1,
  src/polygon.stet).
- Each phase is judged by its own limit and envelope. Only takeoff and landing are also judged by
  the main envelope (R12 to R14, src/sheet.stet and src/flight.stet).
- The verdict is never `inside` while a phase is over its limit or outside its own envelope
  (src/harms.stet).
- Adding a limit, or an envelope for a phase that had none, never turns `outside` into `inside`. If
  both plans get a report, their excursions are the same (src/harms.stet).
- The report is laid out as the spec says. Only the CG is rounded: to the nearest thousandth, with
  ties away from zero (P5, src/units.stet, src/report.stet and src/layout.stet).

### Masses and fuel
- Ramp is the sum of every load and tank. Takeoff is ramp less the taxi fuel, and zero-fuel is the
  loads alone. Burns happen in the order written, and fuel leaves at its own tank's arm (R2 and R3,
  src/plan.stet).
- The mass and moment at each step are exact (P2, src/fuel.stet).
- Only each load's and tank's latest mass counts in the report, and for `no-mass` and `too-heavy`
  (R15, src/harms.stet).
- A taxi or a burn is allowed exactly when its tank holds enough at that line (P4, src/fuel.stet and
  src/plan.stet). In a plan that gets a report, what's taxied and burned from a tank never adds up
  to more than its latest mass (src/harms.stet).

### The input
- The arguments are judged before anything is read. The input is read once, and it's standard input
  only when no file is named (src/main.stet and src/input.stet).
- The input is cut into lines at each LF, and a verdict rests on every byte of it. There's none for
  a plan that stops partway through a line, or that has a CR anywhere but just before an LF
  (src/input.stet and src/harms.stet).
- Each line is read as the spec says, and a number is exactly the value written (src/records.stet).
- A plan is refused exactly when the spec says so. The fault that's found is the first in the spec's
  order, with the right line number (src/plan.stet and src/input.stet). Printing it is only tested.
- An outline of 3 to 100 vertices is accepted exactly when it doesn't cross or touch itself, and no
  verdict is given on any other (R8, src/envelope.stet, src/flight.stet and src/sheet.stet).

### Crashes
- Judging a line, judging the whole plan and checking the flight always finish. None of them can
  panic, and nor can printing the report.
- In this program's own code, nothing overflows and no index is out of range. The one exception is
  the count of lines, which is checked at run time against 2^63.

The compiler also checks that the program uses nothing but its arguments, files that it reads and
the standard streams. Which files it may read is checked at run time (package.stet).

### Where the proofs stop
- They compare the code with the spec as it's written out in src/grammar.stet (a line),
  src/rules.stet (the records), src/layout.stet (the report) and the spec functions of
  src/envelope.stet, src/polygon.stet, src/fuel.stet, src/runs.stet, src/flight.stet,
  src/sheet.stet, src/harms.stet and src/input.stet. A misreading of SPEC.md there would be proved
  too. The tests, which use none of those, are the check on that.
- They assume the claims of Stet's standard library, and take the bytes as its reader gives them.
  What they say of those bytes is for an input that stays the same while it's read.
- They're about runs that end, and don't rule out running out of memory, which is the one exception
  to P7.

## What's only tested
`stet test --scripts` runs the tests. Most of those that run the whole program are in src/scenes.
- The file's name is passed on as it's written (test/run.sh).
- A file whose size or time is changed by a save during a check gets the answer for one whole
  version, or `unreadable` (src/scenes/saves.tests).
- An error line shows the fault that was found, with its word, line number and any phase. Every word
  has a test (src/scenes/refusals.tests and src/main.tests).
- The whole output agrees with a model that uses exact fractions. That's tried on plain plans and
  load sheets, also with the vertices reversed and rotated, or with changes put in anywhere (P6,
  src/scenes/random_plans.tests).
- The whole program ends on arbitrary or damaged input, with a report or one error line (P7,
  src/scenes/damage.tests).
- The scripts in test/ try real files, pipes and closed streams, the three errors that take two
  lines, and very large inputs. They check the answers and not the time, and one needs python3.
