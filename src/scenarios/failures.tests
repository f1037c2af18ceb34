// Runs that fail or run out of time, and a simulator that can't be started.
import exec { Script }
import server/scenarios { write_file }
import ./machine {
  ends_after, prints, run, script_seed, seeds_started, show, slow_seed, with_simulator,
  with_timed_simulator, write_journal,
}

with scenarios

test "failed runs add nothing, are listed, use up the budget and aren't repeated" {
  with_simulator(() => {
    prints(1, "A1 125 1000")
    script_seed(2, Script { code: 9, steps: [:stdout("A1 125 1000\nA1 250 1000\n")] })
    slow_seed(3, 2m)
    expect run("--timeout 1m --max-runs 4").stdout.contains("Runs: 1 counted, 3 failed.")

    result = run()
    expect result.exit_code == 0 and seeds_started() == "1 2 3 4 5 6 7 8 9 10"
    expect result.stdout.contains("A1    125    0.429") and result.stdout.contains("""
        seed 1: no value for A1 250
        seed 2: exit code 9
        seed 3: ran out of time
      """)
  })
}

test "a report gives the bias and the forecast of a study with a timed-out run and a waiting one" {
  with_simulator(() => {
    write_file("plan", "min-runs 2\nA 125 0.02\n")
    write_journal([
      `bc6e749a {"command":["cat","o{seed}"],"first_seed":1,"measurements":["A 125"],"input_files":{}}`,
      `55718508 {"seed":1,"took_ms":60000,"outcome":{"measured":[1.0]}}`,
      `707fb6f0 {"seed":2,"took_ms":60000,"outcome":{"failed":"timed_out"}}`,
      `2d8a5b49 {"seed":3,"took_ms":60000,"outcome":{"measured":[1.2]}}`,
      `9358c9b8 {"seed":5,"took_ms":60000,"outcome":{"measured":[1.1]}}`,
    ])

    result = show()
    expect result.exit_code == 1 and result.stdout == """
      Seat  Band  Mean   +/-  Tolerance  Runs needed  Interval  Possible bias
      A     125   1.10  1.27       0.02          195  too wide  0.0333 !

      Failed runs:
        seed 2: ran out of time

      Warning: failed runs could bias the answer.
        1 of 4 runs failed (25.0%), and the intervals only describe the others.
        Possible bias is how far a mean would move if the failed runs had all given the most
        extreme value seen so far. Their real values could be further out still.
        It's beyond the tolerance for 1 measurement, marked with !.
        A time limit drops the slowest runs, which may be those with the longest echoes.
        To include them, run again with --retry timed-out and a longer --timeout.

      Runs: 2 counted, 1 failed, 1 waiting for seed 4.
      Most work: A 125.
      Forecast: about 256 runs to go, or 4 h with 1 job.
      Not precise: too wide at 95% confidence for 1 of 1 measurements.

      """
  })
}

test "a run that crashes just before the study is precise still brings the warning" {
  with_timed_simulator(() => {
    for seed in 1..=7 { ends_after(seed, 1s) }
    ends_after(8, 950ms, code: 1)
    result = run("--jobs 8 --max-runs 8")
    expect result.stdout.contains("Runs: 7 counted, 1 failed.")
    expect result.stdout.ends_with("but failed runs may bias it.\n")
  })
}

test "the time limit is kept while other runs are failing" {
  with_timed_simulator(() => {
    ends_after(1, each(1050ms, 3s))
    ends_after(2, 950ms)
    gap = each(0ms, 15ms)
    for seed in 3..=64 { ends_after(seed, gap * seed, code: 1) }
    result = run("--jobs 64 --max-runs 64 --timeout 1s")
    expect result.stdout.contains("  seed 1: ran out of time\n")
    expect result.stdout.contains("Runs: 1 counted, 63 failed.")
  })
}

test "a simulator that stops starting ends the work, and costs no seed" {
  with_simulator(() => {
    script_seed(3, Script { runnable: false })
    expect run().exit_code == 2
    slow_seed(3, 10s)
    expect run().stdout.contains("Runs: 7 counted, 0 failed.")
  })
}

test "a run that has ended is still saved when the next can't start" {
  with_simulator(() => {
    // Seed 2 is still waiting to be saved when seed 3 takes seed 1's job.
    slow_seed(2, 10s + 50ms)
    script_seed(3, Script { runnable: false })
    expect run("--jobs 2").exit_code == 2 and show().stdout.contains("Runs: 2 counted, 0 failed.")
  })
}
