// A signal stops the runs in progress, and the report so far is still printed.
import exec { Script }
import unix { SignalKind }
import server/scenarios { start_command, wait }
import ./machine {
  ends_after, run, run_line, script_seed, seeds_started, show, with_simulator, with_timed_simulator,
}

with scenarios

test "a signal prints the table so far, and the study resumes where it was" {
  with_simulator(() => {
    signal = each(SignalKind.int, :term, :hup)
    process = start_command(run_line(""))
    wait(35s)
    process.signal(signal)
    expect process.wait_for_exit(5s) == Int(signal.exit_code())
    expect process.stdout().contains("Runs: 3 counted, 0 failed.")
    expect run().exit_code == 0 and seeds_started() == "1 2 3 4 4 5 6 7"
  })
}

test "many runs that ignore SIGTERM are killed together, in time to print the table" {
  with_simulator(() => {
    for seed in 1..=20 {
      script_seed(seed, Script { steps: [:sleep(1h)], ignores_signals: true })
    }

    process = start_command(run_line("--jobs 20"))
    wait(1s)
    process.signal(:term)
    expect process.wait_for_exit(3s) == 143
    expect process.stdout().contains("Runs: 0 counted, 0 failed.")
  })
}

test "a signal that comes as the table is printed doesn't cut off what follows it" {
  with_timed_simulator(() => {
    for seed in 1..=4 { ends_after(seed, 0s, code: 1) }
    ends_after(5, 0s)
    _ = run("--max-runs 5")
    ends_after(3, 20ms)
    ends_after(4, 180ms)
    process = start_command(run_line("--retry 5,4,3 --jobs 2 --max-runs 5 --csv"))
    if process.wait_for_exit(1ms * each(280..=340)) is none { process.signal(:int) }
    expect process.wait_for_exit(5s) is not none

    shown = show("--csv")
    expect process.stdout() == shown.stdout and process.stderr().contains(shown.stderr)
  })
}
