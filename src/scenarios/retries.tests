// Which seeds --retry tries again, in what order, and what the report then says.
import tasks
import server/scenarios { CommandResult, start_command, wait, write_file }
import ../study
import ./machine {
  Fate, Jobs, Length, begin_with_failures, never_saved, prints, refusal, run, run_line, saved_study,
  script_fate, seeds_started, show, slow_seed, with_simulator,
}

with scenarios

test "a study is rescued by retrying its timed-out seeds, and then a list" {
  with_simulator(() => {
    write_file("plan", "min-runs 2\nA 125 5\n")
    for index, line in ["A 125 1.0", "A 125 2.0", "no licence", "A 125 1.2"] {
      prints(index + 1, line, after: if index == 1 { 2s } else { 0s })
    }

    first = run("--timeout 1s")
    expect first.exit_code == 0 and first.stdout == """
      Seat  Band  Mean   +/-  Tolerance  Runs needed  Interval  Possible bias
      A     125   1.10  1.27          5            2  ok        0.0500

      Failed runs:
        seed 2: ran out of time
        seed 3: no value for A 125

      Warning: failed runs could bias the answer.
        2 of 4 runs failed (50.0%), and the intervals only describe the others.
        Possible bias is how far a mean would move if the failed runs had all given the most
        extreme value seen so far. Their real values could be further out still.
        A time limit drops the slowest runs, which may be those with the longest echoes.
        To include them, run again with --retry timed-out and a longer --timeout.

      Runs: 2 counted, 2 failed.
      Most work: A 125.
      Precise: every interval is within its tolerance at 95% confidence, but failed runs may bias it.

      """

    prints(1, "A 125 99")
    prints(3, "A 125 1.5")
    second = run("--retry timed-out --timeout 8s")
    expect second.exit_code == 0 and second.stdout == """
      Seat  Band  Mean   +/-  Tolerance  Runs needed  Interval  Possible bias
      A     125   1.40  1.31          5            2  ok        0.150

      Failed runs:
        seed 3: no value for A 125

      Warning: failed runs could bias the answer.
        1 of 4 runs failed (25.0%), and the intervals only describe the others.
        Possible bias is how far a mean would move if the failed runs had all given the most
        extreme value seen so far. Their real values could be further out still.

      Runs: 3 counted, 1 failed.
      Recovered: seed 2.
      Most work: A 125.
      Precise: every interval is within its tolerance at 95% confidence, but failed runs may bias it.

      """

    expect run("--retry 3,47") == never_saved("seed 47")

    prints(2, "A 125 99")
    prints(3, "A 125 1.6")
    third = run("--retry 3,2,3 --max-runs 1")
    expect third.exit_code == 0 and third.stdout == """
      Seat  Band   Mean    +/-  Tolerance  Runs needed  Interval
      A     125   1.450  0.706          5            2  ok

      Runs: 4 counted, 0 failed.
      Recovered: seeds 2, 3.
      Most work: A 125.
      Precise: every interval is within its tolerance at 95% confidence.

      """
    expect show() == CommandResult { stdout: third.stdout } and seeds_started() == "1 2 3 4 2 3"
  })
}

test "fresh seeds follow a retry that widens an interval, and no command tries a seed twice" {
  with_simulator(() => {
    write_file("plan", "min-runs 2\nA 125 1\n")
    for index, value in ["1.0", "", "nan", "1.1", "nan", "1.7", "1.5", "1.8"] {
      prints(index + 1, if value == "" { "no licence" } else { "A 125 {value}" })
    }

    first = run("--retry all")
    expect first.exit_code == 0 and seeds_started() == "1 2 3 4"
    expect first.stdout.contains(
      "A     125   1.050  0.635          1            2  ok        0.0250"
    )
    expect first.stdout.contains("  seed 3: the value for A 125 isn't a usable number\n")

    prints(2, "A 125 3.0")
    prints(3, "no licence")
    second = run("--retry all")
    expect second.exit_code == 0 and seeds_started() == "1 2 3 4 2 3 5 6 7"
    expect second.stdout == """
      Seat  Band   Mean    +/-  Tolerance  Runs needed  Interval  Possible bias
      A     125   1.660  0.996          1            5  ok        0.383

      Failed runs:
        seed 3: no value for A 125
        seed 5: the value for A 125 isn't a usable number

      Warning: failed runs could bias the answer.
        2 of 7 runs failed (28.6%), and the intervals only describe the others.
        Possible bias is how far a mean would move if the failed runs had all given the most
        extreme value seen so far. Their real values could be further out still.

      Runs: 5 counted, 2 failed.
      Recovered: seed 2.
      Most work: A 125.
      Precise: every interval is within its tolerance at 95% confidence, but failed runs may bias it.

      """
  })
}

test "a precise study waits for its slowest retry, and keeps to its jobs" {
  with_simulator(() => {
    begin_with_failures()
    slow_seed(2, 5m)
    process = start_command(run_line("--retry 4,3,2 --jobs 2"))
    wait(5s)
    expect seeds_started() == "1 2 3 4 5 2 3"
    expect process.wait_for_exit(5m) == 0 and seeds_started() == "1 2 3 4 5 2 3 4"
    expect process.stdout().contains("Runs: 5 counted, 0 failed.\nRecovered: seeds 2, 3, 4.\n")
  })
}

test "once it's precise, a study waits for a retry, but not for a fresh seed" {
  with_simulator(() => {
    begin_with_failures()
    write_file("plan", "min-runs 3\nA1 250 5\n")
    slow_seed(2, 1m)
    slow_seed(6, 5m)
    result = run("--retry 2,3 --jobs 3")
    expect result.exit_code == 0 and seeds_started() == "1 2 3 4 5 2 3 6"
    expect saved_study().counted == [1, 5, 3, 2] and saved_study().is_fresh(6)
  })
}

test "a retry has its own command's time limit, and can be retried again" {
  with_simulator(() => {
    begin_with_failures()
    expect run("--retry 3 --timeout 5s").stdout
      .contains("Failed runs:\n  seeds 2, 4: exit code 9\n  seed 3: ran out of time\n\n")
    expect run("--retry timed-out").stdout.contains("2 failed.\nRecovered: seed 3.\n")
    expect run("--retry timed-out").exit_code == 0 and seeds_started() == "1 2 3 4 5 3 3"
  })
}

test "of several copies that retry at once, each seed is run by one" {
  with_simulator(() => {
    begin_with_failures()
    results = simulate(only: [], () => tasks.map_index(3, _ => run("--retry all")))
    expect results.all(result => {
      result.exit_code == 0 or result == refusal("runs: another process is running this study")
    })

    expect seeds_started() == "1 2 3 4 5 2 3 4" and saved_study().counted == [1, 5, 2, 3, 4]
  })
}

type Choice = nothing | all_failed | timed_out | even_seeds
data Sitting { choice: Choice, runs: [(Fate, Length); 5], jobs: Jobs, max_runs: Jobs }

test "over any commands, just the chosen seeds are tried again, first, and each has its say" (
  sittings: [Sitting; 3],
) {
  with_simulator(() => {
    write_file("plan", "min-runs 2\nA1 125 0.5")
    var latest = Map<Int, Fate>()
    for Sitting { choice, runs, jobs, max_runs } in sittings {
      for index, (fate, seconds) in runs { script_fate(index + 1, fate, seconds) }

      seeds = latest.keys().sorted()
      failed = seeds.filter(seed => latest[seed] is :crash | :overrun)
      evens = seeds.filter(seed => seed % 2 == 0).reversed().map(seed => "{seed}")
      (option, chosen): (Text, List<Int>) = match choice {
        :all_failed => ("--retry all", failed)
        :timed_out => ("--retry timed-out", failed.filter(seed => latest[seed] is :overrun))
        :even_seeds if not evens.is_empty() =>
          ("--retry {evens.join(",")}", failed.filter(seed => seed % 2 == 0))
        :even_seeds | :nothing => ("", [])
      }

      (budget, earlier) = (min(Int(max_runs), runs.size), Exec.calls.size)
      result = run("{option} --jobs {jobs} --max-runs {budget} --timeout 3s")
      started = Exec.calls[earlier..].filter_map(words => words[2].to_int())
      expect started.first_items(chosen.size) == chosen
      fresh = started[chosen.size..]
      expect fresh.all(seed => not latest.has(seed) and seed <= budget)
      expect Set.of(fresh).size == fresh.size

      // A fresh run may be stopped once the study is precise, but a retry may not.
      study = saved_study()
      for seed in chosen + fresh.filter(seed => not study.is_fresh(seed)) {
        latest[seed] = runs[seed - 1].0
      }

      var values = List<F64>(), has_gap = false
      for seed in 1..=runs.size {
        fate = latest.get(seed)
        expect (study.failures.get(seed) is some(:timed_out)) == (fate == :overrun)
        expect (study.failures.get(seed) is some(:exited(1, _))) == (fate == :crash)
        has_gap = has_gap or fate is none
        if has_gap and seed <= budget { expect study.is_precise() }
        if not has_gap and fate is some(:low | :high) { values.push(F64(Int(fate == :high))) }
      }

      expect study.counted.size == values.size
      expect (study.estimates[0].mean * F64(values.size)).is_near(values.sum(), 1e-9)
      expect result.exit_code == if study.is_precise() { 0 } else { 1 }
      expect result.stdout == show().stdout
    }
  })
}
