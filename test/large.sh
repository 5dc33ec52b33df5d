#!/bin/sh
# Runs the built program, $PROGRAM, on the longest flight, and on very large inputs and reports.
set -eu

# Takes the exit code to expect. The file `in` has the input, and `expected` has the output.
check() {
  code=0
  "$PROGRAM" in > out || code=$?
  [ "$code" = "$1" ] || { echo "expected exit code $1, but got $code"; exit 1; }
  cmp expected out
}

# The most steps, with the most vertices, and arms at their limit. The right side is a saw whose
# teeth reach the aircraft's arm at every 40000 of mass, and the flight is outside between them.
awk 'BEGIN {
  for (i = 0; i <= 97; i++) print "point", (i % 2 ? 99999 : 100000), 2000000 - 20000 * i
  print "point -100000 0\npoint -100000 2000000"
  print "load a 0.1 100000\ntank t 1999999.9 100000\nburn t 1999999.9"
}' > in
awk 'BEGIN {
  print "takeoff 2000000.0 100000.000 inside\nlanding 0.1 100000.000 outside"
  for (at = 0; at <= 1920000; at += 40000) {
    to = at == 1920000 ? 1999999 : at + 39999
    printf "excursion %d.1 %d.9 %d.9 100000.000\n", at, to, 1999999 - at
  }
  print "verdict outside"
}' > expected
check 1

# The slowest kind of flight: the most steps, through a saw with 98 edges that each span them all.
# The CG stays under the tip of a tooth, so only takeoff touches an edge.
awk 'BEGIN {
  print "point -100000 0"
  for (i = 0; i <= 96; i++) print "point", 2000 * (i - 49), (i % 2 ? 2000000 : 0.1)
  print "point 96000 2000000\npoint 100000 0"
  print "load a 0.1 0\ntank t 1999999.9 0\nburn t 1999999.9"
}' > in
printf 'takeoff 2000000.0 0.000 inside\nlanding 0.1 0.000 inside\nverdict inside\n' > expected
check 0

# A million burns, which take the CG just over the right edge and back each time.
awk 'BEGIN {
  print "point -1 0\npoint 0 0\npoint 0 200000\npoint -1 200000"
  print "load a 1 0\ntank fwd 50000 -0.001\ntank aft 50000 0.001"
  for (i = 0; i < 500000; i++) print "burn fwd 0.1\nburn aft 0.1"
}' > in
awk 'BEGIN {
  print "takeoff 100001.0 0.000 inside\nlanding 1.0 0.000 inside"
  for (k = 1; k < 1000000; k += 2)
    printf "excursion %.1f %.1f %.1f 0.000\n", k / 10, k / 10, 100001 - k / 10
  print "verdict outside"
}' > expected
check 1

# Half a million loads, and a line of 40 MB that's mostly leading zeros and a comment.
{
  printf 'point -1 0\npoint 1 0\npoint 0 2000000\nload long '
  head -c 20000000 /dev/zero | tr '\0' 0
  printf '1 0 #'
  head -c 20000000 /dev/zero
  echo
  awk 'BEGIN { for (i = 0; i < 500000; i++) printf "load l%d 0.1 0\n", i }'
} > in
printf 'takeoff 50001.0 0.000 inside\nlanding 50001.0 0.000 inside\nverdict inside\n' > expected
check 0

# The largest load sheet: the greatest ramp mass at the greatest arm, a million taxi lines after a
# burn of all the other fuel, and five envelopes of 100 vertices. Each envelope's right side is at
# the aircraft's arm, except that zero-fuel's is a thousandth short of it.
awk 'function outline(record, right) {
  for (i = 0; i <= 97; i++) print record, right, 2000000 - 20000 * i
  print record, right, 0
  print record, -100000, 2000000
}
BEGIN {
  outline("point", 100000)
  outline("corner ramp", 100000)
  outline("corner takeoff", 100000)
  outline("corner landing", 100000)
  outline("corner zero-fuel", "99999.999")
  print "limit ramp 2000000\nlimit takeoff 0\nlimit landing 2000000\nlimit zero-fuel 0.1"
  print "load a 0.1 100000\ntank t 1999999.9 100000\nburn t 1899999.9"
  for (i = 0; i < 1000000; i++) print "taxi t 0.1"
}' > in
cat > expected <<'END'
ramp 2000000.0 100000.000 inside
takeoff 1900000.0 100000.000 outside
landing 0.1 100000.000 inside
zero-fuel 0.1 100000.000 outside
limit ramp 2000000.0 0.0 inside
limit takeoff 0.0 -1900000.0 outside
limit landing 2000000.0 1999999.9 inside
limit zero-fuel 0.1 0.0 inside
envelope ramp inside
envelope takeoff inside
envelope landing inside
envelope zero-fuel outside
verdict outside
END
check 1

# Half a million loads that are far too heavy as they're issued, and a million and a half changes,
# which end at the greatest ramp mass. The tank gets just what each burn takes as it goes.
awk 'BEGIN {
  print "point 0 0\npoint 100000 0\npoint 100000 2000000\npoint 0 2000000"
  print "tank t 1 100000\ntaxi t 1"
  for (i = 1; i <= 500000; i++) print "load l" i, 2000000, 100000
  for (i = 1; i <= 500000; i++) print "change l" i, "0\nchange t", i + 1, "\nburn t 1"
  for (i = 500000; i >= 1; i--) print "change l" i, 2
  print "change t 1000000"
}' > in
cat > expected <<'END'
ramp 2000000.0 100000.000 unchecked
takeoff 1999999.0 100000.000 inside
landing 1499999.0 100000.000 inside
zero-fuel 1000000.0 100000.000 unchecked
verdict inside
END
check 0
