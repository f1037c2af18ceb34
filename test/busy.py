#!/usr/bin/env python3
"""Checks that time limits are kept, and fairly, while finished runs are slow to deal with."""
import fcntl, os, subprocess, time

with open("plan", "w") as file:
    file.write("A1 125 1\n")

# Seed 1 is too slow, and seed 2 ends in time while the program is busy. The rest print nothing.
simulator = "case $0 in 1) sleep 4;; 2) sleep 0.5;; *) exit;; esac; echo A1 125 1"

# In place of a slow disk, each failed run's message has to wait for a pipe that holds one write.
messages, errors = os.pipe2(os.O_DIRECT)
fcntl.fcntl(errors, fcntl.F_SETPIPE_SZ, 4096)
study = subprocess.Popen(
    [os.environ["PROGRAM"], "run", "--plan", "plan", "--journal", "runs", "--jobs", "60",
     "--max-runs", "60", "--timeout", "2s", "sh", "-c", simulator, "{seed}"],
    stdout=subprocess.PIPE, stderr=errors, text=True)
os.close(errors)
started = time.monotonic()
while os.read(messages, 4096):
    time.sleep(0.1)

report = study.communicate()[0]
assert time.monotonic() - started > 5, "the pipe didn't keep the program busy"
assert "  seed 1: ran out of time\n" in report, report
assert "Runs: 1 counted, 59 failed." in report, report
