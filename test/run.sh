#!/bin/sh
# Tries the built program, $PROGRAM, on real files, pipes and devices. It runs in an empty folder.
set -eu

# Takes the exit code, standard output and standard error to expect, and then a shell command.
check() {
  code=0
  sh -c "$4" > out 2> err || code=$?
  if [ "$code" != "$1" ] || [ "$(cat out)" != "$2" ] || [ "$(cat err)" != "$3" ]; then
    echo "$4: exited with $code, and printed:"
    cat out err
    exit 1
  fi
}

printf 'point -1 0\npoint 1 0\npoint 0 10\nload a 2 -0.001\nload b 2 0\n' > in
report='takeoff 4.0 -0.001 inside
landing 4.0 -0.001 inside
verdict inside'

check 0 "$report" '' '"$PROGRAM" in'
check 0 "$report" '' '"$PROGRAM" "$PWD/in"'
check 0 "$report" '' '"$PROGRAM" - < in'
check 0 "$report" '' 'cat in | "$PROGRAM"'
check 0 "$report" '' 'cat in | "$PROGRAM" /dev/stdin'
check 0 "$report" '' 'ln -s in link && "$PROGRAM" link'
check 0 "$report" '' 'mkfifo pipe; timeout 20 cp in pipe & "$PROGRAM" pipe'

check 2 '' 'error: usage' '"$PROGRAM" in in'
check 2 '' 'error: usage' '"$PROGRAM" --help'
check 2 '' 'error: unreadable' '"$PROGRAM" missing'
check 2 '' 'error: unreadable' '"$PROGRAM" ""'
check 2 '' 'error: unreadable' '"$PROGRAM" .'
check 2 '' 'error: unreadable' '"$PROGRAM" < .'
check 2 '' 'error: unwritable' '"$PROGRAM" in > /dev/full'
