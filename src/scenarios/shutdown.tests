// A shutdown signals every process, and may reach the simulator before this program.
import exec { Script }
import unix { SignalKind }
import server/scenarios { start_command, wait }
import ../study
import ./machine {
  begin_with_failures, ends_after, output_for, run, run_line, saved_study, script_seed,
  seeds_started, show, slow_seed, with_simulator, with_timed_simulator,
}

with scenarios

const run_time = 10s

// This is half of the 0.1 s that a run waits to be saved.
const signal_delay = 50ms

// Scripts a run that the shutdown will end with this exit code, once it has printed `output`.
fn cut_short(seed: Int, code: Int, output: Str = "") {
  script_seed(seed, Script { code, steps: [:sleep(run_time), :stdout(output)] })
}

// Starts a study, and signals it just after its first run has ended. Returns the report.
fn shut_down(options: Str = "", signal: SignalKind = :term) -> Text {
  process = start_command(run_line(options))
  wait(run_time + signal_delay)
  process.signal(signal)
  expect process.wait_for_exit(5s) == Int(signal.exit_code())
  process.stdout()
}

test "a simulator that dies just before a shutdown reaches us isn't a failed run" {
  with_simulator(() => {
    cut_short(1, code: 143)
    expect shut_down().contains("0 failed")
  })
}

// In `simulator | awk ...`, awk and the shell exit with 0 when the simulator is killed.
test "a script that exits with 0 just before a shutdown reaches us isn't a failed run" {
  with_simulator(() => {
    cut_short(1, code: 0)
    expect shut_down().contains("0 failed")
  })
}

test "a simulator that answers a shutdown with its values so far isn't counted" {
  with_simulator(() => {
    cut_short(1, code: 0, output: "A1 125 1000\nA1 250 1000\n")
    expect shut_down().contains("0 counted, 0 failed")

    slow_seed(1, 10s)
    expect run().stdout.contains("A1    125    0.571") and seeds_started() == "1 1 2 3 4 5 6 7"
  })
}

test "whatever a shutdown leaves of a run's output and exit code, its seed still gets to count" (
  code: u8,
  printed: u8,
  repeats_it: Bool,
) {
  with_simulator(() => {
    // The last value is left out or cut to something that isn't a number.
    output = "A1 125 1\nA1 250 -".first_bytes(printed).repeat(if repeats_it { 2 } else { 1 })
    cut_short(1, code, output)
    _ = shut_down(signal: each(SignalKind.int, :term, :hup))

    slow_seed(1, 10s)
    expect run("--max-runs 1").stdout.contains("Runs: 1 counted, 0 failed.")
  })
}

test "a retry that ends just before a shutdown reaches us leaves its old reason" {
  with_simulator(() => {
    begin_with_failures()
    cut_short(2, code: each(0, 143), output: output_for(2))
    _ = shut_down("--retry all")
    expect show().stdout.contains("Failed runs:\n  seeds 2, 3, 4: exit code 9\n\n")
  })
}

test "a shutdown that ends many runs fails none of them, even as the time budget ends" {
  with_timed_simulator(() => {
    ends_after(1, 800ms, code: 1)  // This one crashes by itself.
    for seed in 2..=9 { ends_after(seed, 1s + 10ms * seed, code: 143) }
    process = start_command(run_line("--jobs 9 --max-runs 9 --max-time {each("1h", "1060ms")}"))
    wait(1100ms)
    process.signal(:term)
    expect process.wait_for_exit(5s) == 143
    expect show().stdout.contains("Failed runs:\n  seed 1: exit code 1\n\n")
  })
}

type Lead = u8 where it <= 9

test "however runs end, a shutdown leaves out those from its last 0.1 s, and keeps the early ones" (
  runs: [(Lead, Bool, Bool); 4],
) {
  with_timed_simulator(() => {
    for index, (lead, is_early, crashes) in runs {
      latest = if is_early { 800ms } else { 1s }
      ends_after(index + 1, latest - 10ms * Int(lead), code: if crashes { 1 } else { 0 })
    }

    process = start_command(run_line("--jobs 4 --max-runs 4 --max-time {each("1h", "970ms")}"))
    wait(1s)
    process.signal(:term)
    expect process.wait_for_exit(5s) is not none

    study = saved_study()
    for index, (_, is_early, _) in runs { expect study.is_fresh(index + 1) == not is_early }
  })
}
