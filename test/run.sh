#!/bin/sh
# Tries the built program, $PROGRAM, on real files, pipes and devices. It runs in an empty folder.
set -eu

# Takes the exit code, standard output and standard error to expect, and then a shell command.
check() {
  code=0
  sh -c "$4" > out 2> err || code=$?
  if [ "$code" != "$1" ] || [ "$(cat out)" != "$2" ] || [ "$(cat err)" != "$3" ]; then
    echo "$4: exited with $code, and printed:"
    cat out err
    exit 1
  fi
}

printf 'point -1 0\npoint 1 0\npoint 0 10\nload a 2 -0.001\nload b 2 0\n' > in
report='takeoff 4.0 -0.001 inside
landing 4.0 -0.001 inside
verdict inside'

check 0 "$report" '' '"$PROGRAM" in'
check 0 "$report" '' '"$PROGRAM" "$PWD/in"'
check 0 "$report" '' '"$PROGRAM" - < in'
check 0 "$report" '' 'cat in | "$PROGRAM"'
check 0 "$report" '' 'cat in | "$PROGRAM" /dev/stdin'
check 0 "$report" '' 'ln -s in link && "$PROGRAM" link'
check 0 "$report" '' 'mkfifo pipe; timeout 20 cp in pipe & "$PROGRAM" pipe'
check 0 "$report" '' 'mkfifo slow; { sleep 0.2; cat in; } > slow & "$PROGRAM" < slow'
check 0 "$report" '' '{ sleep 0.2; timeout 20 cp in slow; } & "$PROGRAM" slow'

check 2 '' 'error: usage' '"$PROGRAM" in in'
check 2 '' 'error: usage' '"$PROGRAM" --help'
check 2 '' 'error: unreadable' '"$PROGRAM" missing'
check 2 '' 'error: unreadable' '"$PROGRAM" ""'
check 2 '' 'error: unreadable' '"$PROGRAM" .'
check 2 '' 'error: unreadable' '"$PROGRAM" < .'
check 2 '' 'error: unwritable' '"$PROGRAM" in > /dev/full'
check 2 '' 'error: unreadable' '"$PROGRAM" <&-'
check 2 '' 'error: unwritable' '"$PROGRAM" in >&-'
check 2 '' '' '"$PROGRAM" missing 2> /dev/full'

# Lines of many lengths end all over the reader's buffer, and only the very last one takes more than
# the tank holds.
awk 'BEGIN {
  printf "tank t 10000 0\r\n"
  for (i = 0; i <= 100000; i++) printf "burn t %" (3 + i % 89) "s\r\n", "0.1"
}' > long
check 2 '' 'error line 100002: overdrawn' '"$PROGRAM" long'
check 2 '' 'error line 100002: overdrawn' 'cat long | "$PROGRAM"'

head -c $(($(wc -c < long) - 1)) long > cut
check 2 '' 'error line 100002: unended-line' '"$PROGRAM" cut'
check 2 '' 'error line 100002: unended-line' '"$PROGRAM" < cut'
check 2 '' 'error line 100002: unended-line' 'cat cut | "$PROGRAM"'

# This report is larger than a pipe holds, so its reader is gone before it's all written.
awk 'BEGIN {
  print "point -1 0\npoint 0 0\npoint 0 20000\npoint -1 20000"
  print "load a 1 0\ntank fwd 5000 -0.001\ntank aft 5000 0.001"
  for (i = 0; i < 50000; i++) print "burn fwd 0.1\nburn aft 0.1"
}' > wavering
check 2 '' 'error: unwritable' '{ "$PROGRAM" wavering; echo $? > code; } | true; exit $(cat code)'

# Takes a file, an offset and the byte to put there.
overwrite() { printf %s "$3" | dd of="$1" bs=1 seek="$2" conv=notrunc 2> /dev/null; }

# The plan is edited in place while it's being read, and is outside before, between and after the
# two edits. Only its old first load with its new last one would be inside.
for redirect in '' '<'; do
  {
    printf 'load plane 800 2.5\npoint 2.4 500\npoint 2.6 500\npoint 2.6 1000\npoint 2.4 1000\n'
    head -c 60000000 /dev/zero | tr '\0' '\n'
    printf 'load cargo 200 1.0\n'
  } > edited
  sh -c "\"\$PROGRAM\" $redirect edited; echo \$?" > out 2>&1 &
  sleep 0.2
  overwrite edited 15 4
  overwrite edited $(($(wc -c < edited) - 4)) 3
  wait
  case $(tail -n 2 out | tr '\n' ' ') in
    'verdict outside 1 ' | 'error: unreadable 2 ') ;;
    *) echo "$redirect edited, while it was being edited, printed:"; cat out; exit 1 ;;
  esac
done
