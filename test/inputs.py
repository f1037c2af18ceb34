#!/usr/bin/env python3
"""Checks input files on a real disk, including one that takes a while to read."""
import os, signal, subprocess, time


def start(journal, options, simulator):
    return subprocess.Popen(
        [os.environ["PROGRAM"], "run", "--plan", "plan", "--journal", journal, *options.split(),
         "sh", "-c", f"case $0 in {simulator} esac; echo A1 125 $0", "{seed}"],
        stdout=subprocess.PIPE, stderr=subprocess.PIPE, text=True)


def finish(study):
    return "".join(study.communicate()), study.returncode


def write(name, text):
    with open(name, "w") as file:
        file.write(text)


# Contents decide: a new date or a fresh copy is no change, but an edit that keeps the date is.
write("hall", "1 s")
os.symlink("hall", "link")
write("plan", "input-file link\nA1 125 0.01\n")
text, code = finish(start("dates", "", """
    1) touch -d 2001-01-01 hall;;
    2) cp -p hall copy; mv copy hall;;
    3) printf '2 s' > hall; touch -d 2001-01-01 hall;;"""))
assert code == 2 and "link has changed" in text, text
assert open("dates").read().count('"seed"') == 2

# A pipe is refused, and not waited for.
os.mkfifo("pipe")
write("plan", "input-file pipe\nA1 125 0.01\n")
text, code = finish(start("piped", "", ""))
assert code == 2 and "can't read the input file pipe" in text and not os.path.exists("piped"), text

# This takes over a second to read, but no room on the disk.
os.truncate("hall", 2 << 30)
write("plan", "input-file hall\nA1 125 0.01\n")

# Seed 2 passes its time limit while the hall is being read for seed 1.
text, code = finish(start("limit", "--jobs 2 --max-runs 2 --timeout 300ms", "2) sleep 1;;"))
assert code == 1 and "  seed 2: ran out of time\n" in text, text

# A signal that comes during the reading isn't taken for trouble with the file.
study = start("signaled", "", "1) echo > pipe;;")
open("pipe").read()
time.sleep(0.2)
study.terminate()
text, code = finish(study)
assert code == -signal.SIGTERM and "Runs: 0 counted, 0 failed." in text, text


def report(stdout=subprocess.PIPE):
    return subprocess.run([os.environ["PROGRAM"], "report", "--plan", "plan", "--journal", "old"],
                          stdout=stdout, stderr=subprocess.PIPE, text=True, timeout=60)


# Whatever has taken a file's place, `report` gives its table and warns of just that file.
changes = {
    "a-device": lambda name: os.symlink("/dev/zero", name),
    "b-folder": os.mkdir,
    "c-loop": lambda name: os.symlink(name, name),
    "d-nowhere": lambda name: os.symlink("nowhere", name),
    "e-pipe": os.mkfifo,
}
names = [*changes, "f-same", "g-edited"]
for name in names:
    write(name, "1 s")
write("plan", "".join(f"input-file {name}\n" for name in names) + "A1 125 0.01\n")
finish(start("old", "--max-runs 2", ""))
untouched = report()
assert untouched.returncode == 1 and untouched.stderr == "", untouched

for name, change in changes.items():
    os.remove(name)
    change(name)
os.utime("f-same", (0, 0))
write("g-edited", "2 s")
warnings = "".join(
    f"Warning: can't read {name}, so it may have changed since this study began.\n" for name in changes
) + "Warning: g-edited has changed since this study began, so this table is for its old contents.\n"
result = report()
assert (result.returncode, result.stdout, result.stderr) == (1, untouched.stdout, warnings), result

# Part of a table may have been seen even if writing it fails, as with `| head`.
result = report(stdout=open("/dev/full", "w"))
assert result.returncode == 2 and result.stderr.startswith(warnings), result
