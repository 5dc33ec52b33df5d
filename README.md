# wbcheck

Checks an aircraft's weight and balance before a flight. It follows mass and center of gravity (CG)
from takeoff to landing as fuel burns tank by tank, and reports each stretch outside the envelope,
even when takeoff and landing are both inside. It doesn't check taxi fuel, landing-mass or zero-fuel
limits. SPEC.md has the input format, the limits and the errors.

## Running it
`wbcheck [FILE]` reads FILE, or standard input if there's none or it's `-`.

    stet build -o tmp/wbcheck
    tmp/wbcheck <<END
    point 2.4 500        # the envelope's vertices: ARM MASS
    point 2.6 500
    point 2.6 1000
    point 2.4 1000
    load plane 800 2.5   # NAME MASS ARM
    tank fwd 100 1.5
    tank aft 100 3.5
    burn fwd 100         # burns happen in this order
    burn aft 100
    END

This prints:

    takeoff 1000.0 2.500 inside
    landing 800.0 2.500 inside
    excursion 91.0 111.1 909.0 2.600
    verdict outside

So the aircraft is outside from 91.0 to 111.1 of fuel burned, starting at mass 909.0 and CG 2.600.
The exit code is 0 for `inside`, 1 for `outside`, and 2 for an error.

Time grows with the fuel burned times the number of vertices. The longest flight allowed takes about
0.3 s with 4 vertices, 2 s with 100, and 8 s if nearly all 100 edges span the whole flight.

## What's proved
- The inside test follows R7 exactly, edges and vertices included (P1, src/polygon.stet).
- The mass and moment at each step are exact (P2), and a draw is allowed exactly when the tank holds
  enough (P4, both in src/fuel.stet).
- The run finder gives exactly the longest runs of outside steps (P3, src/runs.stet).
- A CG is rounded to the nearest thousandth, with ties away from zero (P5, src/units.stet).
- Those parts work together (src/flight.stet). Given an envelope, a takeoff state and the burns, the
  excursions are exactly the stretches that are outside, each with the exact state at its start.
  The takeoff and landing states are right, and the verdict is `inside` exactly when every step is.
- Takeoff mass and moment are the sums over all the loads and tanks that were recorded, and the total
  burn equals what the tanks have lost (src/plan.stet).
- In this program's own code, nothing overflows and no index is out of range. The one exception is
  the count of lines, which is checked at run time against 2^63.

## What's only tested
- Reading lines and recording them, which includes giving each burn its tank's arm, and choosing
  which error to report.
- Refusing a bad envelope (R8). It's compared with a second method on every outline of up to five
  vertices on a 3 by 3 grid, and on generated larger ones.
- Printing the report, and the exit codes. The whole output is compared with a model that uses exact
  fractions, also with the vertices reversed and rotated (P6).
- That arbitrary or damaged input ends with a report or one error line (P7).
- Real files and pipes, and very large inputs, by the scripts in test/.
