#!/usr/bin/env python3
"""Checks that a shutdown which reaches the simulator first leaves its run unfinished."""
import itertools, os, signal, subprocess, time

with open("plan", "w") as file:
    file.write("A1 125 1\n")

journals = (f"runs-{number}" for number in itertools.count())


def shut_down(exit_code, is_suspended):
    """Returns the report, or None if this script was itself too slow with the second signal."""
    simulator = f"trap 'echo A1 125 1; kill $!; exit {exit_code}' TERM; sleep 100 & echo $$ > pid; wait"
    study = subprocess.Popen(
        [os.environ["PROGRAM"], "run", "--plan", "plan", "--journal", next(journals),
         "sh", "-c", simulator, "{seed}"], stdout=subprocess.PIPE, text=True)
    with open("pid") as pipe:
        pid = int(pipe.read())

    started = time.monotonic()
    os.kill(pid, signal.SIGTERM)
    time.sleep(0.02)
    if is_suspended:
        study.send_signal(signal.SIGSTOP)
        os.waitpid(study.pid, os.WUNTRACED)
    study.terminate()
    was_in_time = time.monotonic() - started < 0.1
    if is_suspended:
        time.sleep(0.2)
        study.send_signal(signal.SIGCONT)

    report = study.communicate()[0]
    assert study.returncode == -signal.SIGTERM, study.returncode
    return report if was_in_time else None


os.mkfifo("pid")
for exit_code, is_suspended, _ in itertools.product((0, 1), (False, True), range(3)):
    report = next(filter(None, (shut_down(exit_code, is_suspended) for _ in range(20))))
    assert "Runs: 0 counted, 0 failed." in report, (exit_code, is_suspended, report)
