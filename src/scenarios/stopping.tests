// When a study stops: once it's precise, or when its budget of runs or of time ends.
import server/scenarios { CommandResult, write_file }
import ../study
import ./machine {
  Fate, Jobs, Length, ends_after, last_scripted_seed, prints, run, saved_study, script_fate,
  seeds_started, show, slow_seed, with_simulator, with_timed_simulator,
}

with scenarios

test "a study stops as soon as it's precise" {
  with_simulator(() => {
    result = run()
    expect result.exit_code == 0 and seeds_started() == "1 2 3 4 5 6 7"
    expect result.stdout == """
      Seat  Band    Mean     +/-  Tolerance  Runs needed  Interval
      A1    125    0.571   0.494        0.5            7  ok
      A1    250   2.0400  0.0200        0.5            2  ok

      Runs: 7 counted, 0 failed.
      Most work: A1 125.
      Precise: every interval is within its tolerance at 95% confidence.

      """
    expect show() == CommandResult { stdout: result.stdout }
  })
}

test "a study whose runs all give the same value stops at its minimum, with a warning" {
  with_simulator(() => {
    write_file("plan", "min-runs 2\nA 125 5\n")
    prints(1, "A 125 2")
    prints(2, "A 125 2.0")
    result = run()
    expect result.exit_code == 0 and result.stdout == """
      Seat  Band  Mean  +/-  Tolerance  Runs needed  Interval
      A     125      2    0          5            2  ok

      Warning: every run gave the same values. Check that the simulator uses its seed.

      Runs: 2 counted, 0 failed.
      Most work: A 125.
      Precise: every interval is within its tolerance at 95% confidence.

      """
  })
}

test "with several jobs, quick runs can't end a study without a slow one" {
  with_simulator(() => {
    prints(2, "A1 125 100\nA1 250 2", after: 5m)
    result = run("--jobs 3 --max-runs 12")
    expect result.exit_code == 1 and result.stdout.contains("Runs: 12 counted")
  })
}

test "runs that are no longer needed are stopped, and aren't failures" {
  with_simulator(() => {
    for seed in 8..=last_scripted_seed { slow_seed(seed, 5m) }
    expect run("--jobs 3").stdout.contains("Runs: 7 counted, 0 failed.")
    expect seeds_started() == "1 2 3 4 5 6 7 8 9" and Exec.signals.has(:term)
  })
}

test "a study goes on if a run that ended alongside the last one widens an interval again" {
  with_simulator(() => {
    prints(8, "A1 125 3\nA1 250 2", after: 10s)
    result = run("--jobs 8")
    expect result.exit_code == 0 and result.stdout.contains("Runs: 16 counted, 0 failed.")
  })
}

test "a study stops at its budget, and a larger one resumes it with fresh seeds" {
  with_simulator(() => {
    for _ in 0..2 {
      result = run("--max-runs 5")
      expect result.exit_code == 1 and result.stdout.contains("Not precise: too wide")
    }

    expect seeds_started() == "1 2 3 4 5" and show().exit_code == 1
    for _ in 0..2 { expect run().exit_code == 0 }
    expect seeds_started() == "1 2 3 4 5 6 7"
  })
}

test "however its runs go, a study ends only when it's precise or has used its budget" (
  runs: [(Fate, Length); 8],
  jobs: Jobs,
) {
  with_simulator(() => {
    write_file("plan", "min-runs 2\nA1 125 0.5")
    for index, (fate, seconds) in runs { script_fate(index + 1, fate, seconds) }

    result = run("--jobs {jobs} --max-runs {runs.size} --timeout 3s")
    study = saved_study()
    expect study.is_precise() or study.finished_count() == runs.size
    expect result.exit_code == if study.is_precise() { 0 } else { 1 }
  })
}

test "the time budget stops a run without failing it" {
  with_simulator(() => {
    result = run("--max-time 35s")
    expect result.exit_code == 1 and result.stdout.contains("Runs: 3 counted, 0 failed.")
    expect run().exit_code == 0 and seeds_started() == "1 2 3 4 4 5 6 7"
  })
}

test "the time budget is kept while runs are failing" {
  with_timed_simulator(() => {
    ends_after(1, 1100ms)
    for seed in 2..=64 { ends_after(seed, 100ms, code: 1) }
    expect run("--jobs 64 --max-runs 64 --max-time 1s").stdout.contains("0 counted, 63 failed.")
  })
}

test "runs that end just before the time budget does are still saved" {
  with_timed_simulator(() => {
    ends_after(1, 950ms, code: 1)
    ends_after(2, 960ms)
    expect run("--jobs 2 --max-time 1s").stdout.contains("Runs: 1 counted, 1 failed.")
  })
}
