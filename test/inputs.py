#!/usr/bin/env python3
"""Checks input files on a real disk, including one that takes a while to read."""
import os, signal, subprocess, time


def start(journal, options, simulator):
    return subprocess.Popen(
        [os.environ["PROGRAM"], "run", "--plan", "plan", "--journal", journal, *options.split(),
         "sh", "-c", f"case $0 in {simulator} esac; echo A1 125 $0", "{seed}"],
        stdout=subprocess.PIPE, stderr=subprocess.PIPE, text=True)


def finish(study):
    return "".join(study.communicate()), study.returncode


def write(name, text):
    with open(name, "w") as file:
        file.write(text)


# Contents decide: a new date or a fresh copy is no change, but an edit that keeps the date is.
write("hall", "1 s")
os.symlink("hall", "link")
write("plan", "input-file link\nA1 125 0.01\n")
text, code = finish(start("dates", "", """
    1) touch -d 2001-01-01 hall;;
    2) cp -p hall copy; mv copy hall;;
    3) printf '2 s' > hall; touch -d 2001-01-01 hall;;"""))
assert code == 2 and "link has changed" in text, text
assert open("dates").read().count('"seed"') == 2

# A pipe is refused, and not waited for.
os.mkfifo("pipe")
write("plan", "input-file pipe\nA1 125 0.01\n")
text, code = finish(start("piped", "", ""))
assert code == 2 and "can't read the input file pipe" in text and not os.path.exists("piped"), text

# This takes over a second to read, but no room on the disk.
os.truncate("hall", 2 << 30)
write("plan", "input-file hall\nA1 125 0.01\n")

# Seed 2 passes its time limit while the hall is being read for seed 1.
text, code = finish(start("limit", "--jobs 2 --max-runs 2 --timeout 300ms", "2) sleep 1;;"))
assert code == 1 and "  seed 2: ran out of time\n" in text, text

# A signal that comes during the reading isn't taken for trouble with the file.
study = start("signaled", "", "1) echo > pipe;;")
open("pipe").read()
time.sleep(0.2)
study.terminate()
text, code = finish(study)
assert code == -signal.SIGTERM and "Runs: 0 counted, 0 failed." in text, text
