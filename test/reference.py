#!/usr/bin/env python3
"""Kills a large study again and again, and checks its table against Python's statistics.

Then it does the same while the failed seeds are retried. Both times, --csv has to match the table.
"""
import csv, math, os, random, re, signal, statistics, subprocess, time

SEATS, BANDS, RUNS = 2000, (63, 125, 250, 500, 1000, 2000, 4000, 8000), 140
NAMES = [(f"S{seat}", str(band)) for seat in range(SEATS) for band in BANDS]
# 95%, by the number of runs. Every seventh run fails at first.
T_FACTORS = {121: 1.979930405, 140: 1.977177724}

# The simulator just prints what's been prepared for its seed.
samples = {name: [] for name in NAMES}
failed = [seed for seed in range(1, RUNS) if seed % 7 == 0]


def prepare(seed, fails):
    rng = random.Random(seed)
    values = {name: rng.gauss(2, 0.1 + index / len(NAMES)) for index, name in enumerate(NAMES)}
    if fails:
        del values[rng.choice(NAMES)]
    else:
        for name, value in values.items():
            samples[name].append(value)
    with open(f"output-{seed}", "w") as file:
        file.writelines(f"{seat} {band} {value!r}\n" for (seat, band), value in values.items())


for seed in range(1, RUNS + 1):
    prepare(seed, fails=seed in failed)

with open("plan", "w") as file:
    file.writelines(f"{seat} {band} 0.1\n" for seat, band in NAMES)

command = [os.environ["PROGRAM"], "run", "--plan", "plan", "--journal", "runs", "--jobs", "4",
           "--max-runs", str(RUNS), "sh", "-c", "sleep 0.0$(($0 % 9)); cat output-$0", "{seed}"]


def journal_size():
    return os.path.getsize("runs") if os.path.exists("runs") else 0


def hear_signals():
    """Undoes nohup or a shell's &, in case this test was started that way."""
    for kind in (signal.SIGINT, signal.SIGHUP):
        signal.signal(kind, signal.SIG_DFL)


def interrupt_and_finish(command, bytes_between):
    for kind in (signal.SIGKILL, signal.SIGINT, signal.SIGKILL, signal.SIGTERM, signal.SIGHUP):
        goal = journal_size() + bytes_between
        study = subprocess.Popen(command, stdout=subprocess.DEVNULL, stderr=subprocess.DEVNULL,
                                 preexec_fn=hear_signals)
        while journal_size() < goal and study.poll() is None:
            time.sleep(0.005)
        study.send_signal(kind)
        assert study.wait() == -kind, (kind, study.returncode)

    result = subprocess.run(command, capture_output=True, text=True)
    assert result.returncode == 1, result.stderr
    return result.stdout


def check_rounded(text, exact):
    places = len(text.partition(".")[2])
    assert abs(float(text) - exact) <= 0.5001 * 10**-places, (text, exact)


def check_table(report):
    rows = [line.split() for line in report.splitlines()[1:len(NAMES) + 1]]
    assert sorted((row[0], row[1]) for row in rows) == sorted(NAMES)
    for seat, band, mean, margin, _, needed, verdict, *_ in rows:
        values = samples[seat, band]
        exact_mean = statistics.fmean(values)
        variance = math.fsum((value - exact_mean) ** 2 for value in values) / (len(values) - 1)
        exact_margin = T_FACTORS[len(values)] * math.sqrt(variance / len(values))
        check_rounded(mean, exact_mean)
        check_rounded(margin, exact_margin)
        assert (verdict == "ok") == (exact_margin <= 0.1) == (int(needed) <= len(values))

    work = [int(row[5]) for row in rows]
    assert work == sorted(work, reverse=True)


def check_csv(report):
    result = subprocess.run([command[0], "report", "--plan", "plan", "--journal", "runs", "--csv"],
                            capture_output=True, text=True)
    assert result.returncode == 1, result.stderr
    table, _, rest = report.partition("\n\n")
    rows = list(csv.reader(result.stdout.splitlines()))
    assert rows[1:] == [re.split("  +", line)[:7] for line in table.splitlines()[1:]]
    rest = rest.replace(", marked with !.\n", ".\n")
    assert [line for line in result.stderr.splitlines() if "--csv" not in line] == rest.splitlines()


report = interrupt_and_finish(command, 3_000_000)
assert "Runs: 121 counted, 19 failed." in report, report[-2000:]
assert [int(seed) for seed in re.findall(r"seed (\d+): no value", report)] == failed
check_table(report)
check_csv(report)

# A seed that had succeeded would now fail if it were run again.
for seed in range(1, RUNS + 1):
    os.remove(f"output-{seed}")
for seed in failed:
    prepare(seed, fails=False)

# One job at a time leaves retries for each interruption.
command[command.index("--jobs") + 1] = "1"
report = interrupt_and_finish(command[:2] + ["--retry", "all"] + command[2:], 200_000)
recovered = ", ".join(str(seed) for seed in failed)
assert f"Runs: 140 counted, 0 failed.\nRecovered: seeds {recovered}.\n" in report, report[-2000:]
check_table(report)
check_csv(report)
