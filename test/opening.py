#!/usr/bin/env python3
# Tries the built program, $PROGRAM, in the three cases where SPEC.md lets another line come before
# `error: unreadable`. It runs in an empty folder.
import os
import subprocess
from concurrent.futures import ThreadPoolExecutor
from pathlib import Path


def run(command):
    ran = subprocess.run(command, shell=True, capture_output=True, text=True, timeout=60)
    return ran.returncode, ran.stdout, ran.stderr


def write_plan(name, mass):
    Path(name).write_text(f"point -1 0\npoint 1 0\npoint 0 10\nload a {mass} 0\n")


def report(mass):
    return 0, f"takeoff {mass}.0 0.000 inside\nlanding {mass}.0 0.000 inside\nverdict inside\n", ""


def check_unreadable(ran):
    code, output, errors = ran
    assert (code, output, errors.splitlines()[-1:]) == (2, "", ["error: unreadable"]), ran


write_plan("v1", 1)
write_plan("v2", 2)

# No file descriptor is free.
check_unreadable(run('ulimit -n 3; "$PROGRAM" v1'))

# A link is being switched between two plans. Standard input always gets one of them.
os.symlink("v1", "current")
with ThreadPoolExecutor(1) as checker:
    named = [checker.submit(run, '"$PROGRAM" current') for _ in range(100)]
    redirected = [checker.submit(run, '"$PROGRAM" < current') for _ in range(100)]
    while not redirected[-1].done():
        for version in "v1", "v2":
            os.symlink(version, "next")
            os.replace("next", "current")

for check in named:
    if check.result() not in (report(1), report(2)):
        check_unreadable(check.result())

for check in redirected:
    assert check.result() in (report(1), report(2)), check.result()

# The working folder's path is over 4 KB. A full name that's shorter works, as does standard input.
top = os.getcwd()
folder = "d" * 200
try:
    for _ in range(21):
        os.mkdir(folder)
        os.chdir(folder)

    write_plan("plan", 3)
    check_unreadable(run('"$PROGRAM" plan'))
    assert run('"$PROGRAM" < plan') == report(3)
    assert run(f'"$PROGRAM" "{top}/v1"') == report(1)
finally:
    os.chdir(top)
    subprocess.run(["rm", "-r", folder], check=True)
