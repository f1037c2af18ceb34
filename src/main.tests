// These tests run the real main on a simulated machine, with a scripted simulator.
import exec { Script }
import tasks
import server/scenarios { CommandResult, read_file, remove_file, start_command, wait, write_file }
import ./samples { csv_heading }
import ./scenarios/machine {
  Jobs, Length, Step, begin_with_failures, ends_after, never_saved, plan_with, prints, refusal, run,
  run_line, saved_study, script_seed, seeds_started, show, slow_seed, step_time, with_simulator,
  with_timed_simulator,
}

with scenarios

fn changed(name: Str) -> CommandResult {
  refusal(
    "{name} has changed since this study began. Put it back to resume, or name another journal"
  )
}

test "a study doesn't resume on another hall, and does once the old one is back" {
  with_simulator(() => {
    for seed, value in ["1.0", "1.2", "1.1"] {
      script_seed(seed + 1, Script { steps: [:stdout("A 125 {value}\n")] })
    }

    write_file("plan", "min-runs 2\ninput-file main hall.txt  # the model\nA 125 5\n")
    write_file("main hall.txt", "absorption 0.30\n")
    first = run()
    expect first.exit_code == 0 and first.stdout.contains("A     125   1.10  1.27  ")

    write_file("plan", "min-runs 3\ninput-file main hall.txt  # the model\nA 125 5\n")
    write_file("main hall.txt", "absorption 0.15\n")
    expect run() == changed("main hall.txt")

    write_file("main hall.txt", "absorption 0.30\n")
    resumed = run()
    expect resumed.exit_code == 0 and resumed.stdout.contains("A     125   1.100  0.248  ")
    expect resumed.stdout.contains("Runs: 3 counted, 0 failed.") and seeds_started() == "1 2 3"
  })
}

test "a hall that's edited during a study stops it, and the run that ends then is done again" {
  with_simulator(() => {
    for seed, value in ["1.0", "1.2", "1.1"] {
      script_seed(seed + 1, Script { steps: [:sleep(10s), :stdout("A 125 {value}\n")] })
    }

    write_file("plan", "min-runs 3\ninput-file hall.txt  # the model\nA 125 5\n")
    write_file("hall.txt", "absorption 0.30\n")
    process = start_command(run_line(""))
    wait(25s)
    write_file("hall.txt", "absorption 0.15\n")
    expect process.wait_for_exit(10s) == 2 and process.stdout().is_empty()
    expect process.stderr().ends_with(changed("hall.txt").stderr)

    write_file("plan", "min-runs 2\ninput-file hall.txt  # the model\nA 125 5\n")
    so_far = show()
    expect so_far.exit_code == 0 and so_far.stdout.contains("A     125   1.10  1.27  ")
    expect so_far.stdout.contains("Runs: 2 counted, 0 failed.")

    write_file("plan", "min-runs 3\ninput-file hall.txt  # the model\nA 125 5\n")
    write_file("hall.txt", "absorption 0.30\n")
    expect run().stdout.contains("Runs: 3 counted, 0 failed.") and seeds_started() == "1 2 3 3"
  })
}

// Two of these are the same size, and differ only in their last byte.
type Contents = missing | empty | first | second

const input_names: List<Text> = ["hall", "../seats"]

fn set_contents(name: Str, contents: Contents) {
  write_file(name, if contents is :empty { "" } else { "absorption 0.{Int(contents)}" })
  if contents is :missing { remove_file(name) }
}

test "whatever the input files go through, a study runs just when they hold what it began with" (
  history: [[Contents; 2]; 4],
) {
  with_simulator(() => {
    var began_with: [Contents; 2]? = none
    for index, now in history {
      // The files are written afresh, and the plan names them in another order each time.
      for at, name in input_names { set_contents(name, now[at]) }
      write_file(
        "plan",
        plan_with(if index % 2 == 0 { input_names } else { input_names.reversed() }),
      )
      if not now.has(:missing) { began_with = began_with else now }

      (saved, started) = (read_file("runs"), Exec.calls.size)
      result = run("--max-runs {started + 1}")
      if began_with == now {
        expect result.stdout.contains("Runs: {started + 1} counted, 0 failed.")
        continue
      }

      expect result.exit_code == 2 and result.stdout.is_empty()
      expect read_file("runs") == saved and Exec.calls.size == started
      expect [0, 1].any(at => {
        is_wrong = now[at] is :missing or (began_with is some(first) and now[at] != first[at])
        is_wrong and result.stderr.contains(input_names[at])
      })
    }
  })
}

test "once a run ends while an input file is wrong, only the runs from before that are saved" (
  runs: [(Step, Bool); 3],
  wrong: Contents,
  which: Bool,
  edited_at: Step,
  lasts: Step,
) {
  with_timed_simulator(() => {
    write_file("plan", plan_with(input_names))
    for name in input_names { set_contents(name, :first) }
    for index, (step, crashes) in runs {
      ends_after(index + 1, 1020ms + step_time * Int(step), code: if crashes { 1 } else { 0 })
    }

    name = input_names[Int(which)]
    process = start_command(run_line("--jobs 3 --max-runs 3"))
    wait(1s + step_time * Int(edited_at))
    set_contents(name, wrong)
    wait(step_time * Int(lasts))
    set_contents(name, :first)
    code = process.wait_for_exit(5s)

    spoils_a_run = wrong is not :first and runs.any(run => edited_at <= run.0 < edited_at + lasts)
    study = journal.read("runs", plan.parse(plan_with(input_names))).study
    for index, (step, _) in runs {
      expect study.is_fresh(index + 1) == (spoils_a_run and step >= edited_at)
    }

    if spoils_a_run { expect code == 2 and process.stderr().contains(name) }
    if wrong is :first { expect code == 1 }
    expect run("--max-runs 3").exit_code == 1
    expect journal.read("runs", plan.parse(plan_with(input_names))).study.finished_count() == 3
  })
}

test "an edit is reported when the time budget ends, even if no run has ended since" {
  with_simulator(() => {
    write_file("hall", "1 s")
    write_file("plan", plan_with(["hall"]))
    process = start_command(run_line("--max-time 15s"))
    wait(12s)
    write_file("hall", "2 s")
    expect process.wait_for_exit(5s) == 2 and process.stderr().ends_with(changed("hall").stderr)
    expect show().stdout.contains("Runs: 1 counted, 0 failed.")
  })
}

test "an edit stops the runs in progress, and doesn't fail them or one that runs out of time" {
  with_simulator(() => {
    for seed in 2..=3 { slow_seed(seed, 1h) }
    write_file("hall", "1 s")
    write_file("plan", plan_with(["hall"]))
    process = start_command(run_line("--jobs 2 --timeout 1m"))
    wait(30s)
    write_file("hall", "2 s")
    expect process.wait_for_exit(35s) == 2 and Exec.signals.count(sent => sent is :term) == 2
    expect show().stdout.contains("Runs: 1 counted, 0 failed.")
  })
}

test "a signal ends a study with input files as it does any other" {
  with_simulator(() => {
    write_file("hall", "1 s")
    write_file("plan", plan_with(["hall"]))
    process = start_command(run_line(""))
    wait(15s)
    process.signal(:term)
    expect process.wait_for_exit(5s) == 143 and process.stdout().contains("1 counted, 0 failed")
  })
}

test "a study and its report are refused if the plan names another set of input files" {
  with_simulator(() => {
    for name in ["a", "b c", "d"] { write_file(name, "the same") }
    write_file("plan", plan_with(["b c", "a"]))
    _ = run("--max-runs 1")
    saved = read_file("runs")

    write_file("plan", plan_with(each([], ["a"], ["a", "d"], ["a", "b c", "d"], ["./a", "b c"])))
    refused = refusal(
      "runs: this study's input files are a 'b c'. To begin a new study, name another journal"
    )
    expect run() == refused and show() == refused and read_file("runs") == saved
  })
}

test "an input file that can't be read is named, and only stops `run`" {
  with_simulator(() => {
    write_file("hall", "1 s")
    write_file("plan", plan_with(["hall"]))
    report = run().stdout
    remove_file("hall")
    expect run() == refusal("can't read the input file hall: no such file or folder")
    warned = CommandResult { stdout: report, stderr: unreadable_warning("hall") }
    expect show() == warned

    write_file("hall/walls", "1 s")
    expect run() == refusal("can't read the input file hall: it's a folder") and show() == warned
  })
}

fn changed_warning(name: Str) -> Text {
  "Warning: {name} has changed since this study began, so this table is for its old contents.\n"
}

fn unreadable_warning(name: Str) -> Text {
  "Warning: can't read {name}, so it may have changed since this study began.\n"
}

test "a report on an old hall says that the hall has changed, or can't be read" {
  with_simulator(() => {
    write_file("plan", "input-file hall.txt\nmin-runs 2\nA 125 5\n")
    write_file("hall.txt", "absorption 0.30\n")
    prints(1, "A 125 1.0")
    prints(2, "A 125 1.2")
    ordinary = run().stdout
    rest = show("--csv").stderr

    write_file("hall.txt", "absorption 0.15\n")
    expect show("--csv") == CommandResult {
      stdout: csv_heading + "A,125,1.10,1.27,5,2,ok\n",
      stderr: rest + changed_warning("hall.txt"),
    }

    remove_file("hall.txt")
    expect show() == CommandResult { stdout: ordinary, stderr: unreadable_warning("hall.txt") }
  })
}

// These are in character order, which the plan's lines aren't.
const ordered_names: List<Text> = ["../seats", "Z hall", "a"]

test "whatever becomes of the input files, a report only adds a warning for each that's not as it was" (
  history: [[Contents; 3]; 2],
  is_precise: Bool,
  has_csv: Bool,
) {
  with_simulator(() => {
    write_file("plan", plan_with(ordered_names.reversed()))
    for name in ordered_names { set_contents(name, :first) }
    _ = run(if is_precise { "" } else { "--max-runs 1" })
    options = if has_csv { "--csv" } else { "" }
    (untouched, saved) = (show(options), read_file("runs"))
    expect not untouched.stderr.contains("since this study began")

    for now in history {
      var stderr = copy untouched.stderr
      for at, name in ordered_names {
        set_contents(name, now[at])
        match now[at] {
          :first => {}
          :empty | :second => stderr.add(changed_warning(name))
          :missing => stderr.add(unreadable_warning(name))
        }
      }

      expect show(options) == CommandResult { ..untouched, stderr } and read_file("runs") == saved
    }
  })
}

test "a journal with a torn end isn't mended while an input file differs" {
  with_simulator(() => {
    write_file("hall", "1 s")
    write_file("plan", plan_with(["hall"]))
    _ = run("--max-runs 2")
    torn = (read_file("runs") else "").trim_suffix("}\n")
    write_file("runs", torn)
    write_file("hall", "2 s")
    expect run() == changed("hall") and read_file("runs") == torn
  })
}

test "a study is rescued by retrying its timed-out seeds, and then a list" {
  with_simulator(() => {
    write_file("plan", "min-runs 2\nA 125 5\n")
    for index, line in ["A 125 1.0", "A 125 2.0", "no licence", "A 125 1.2"] {
      prints(index + 1, line, after: if index == 1 { 2s } else { 0s })
    }

    first = run("--timeout 1s")
    expect first.exit_code == 0 and first.stdout == """
      Seat  Band  Mean   +/-  Tolerance  Runs needed  Interval  Possible bias
      A     125   1.10  1.27          5            2  ok        0.0500

      Failed runs:
        seed 2: ran out of time
        seed 3: no value for A 125

      Warning: failed runs could bias the answer.
        2 of 4 runs failed (50.0%), and the intervals only describe the others.
        Possible bias is how far a mean would move if the failed runs had all given the most
        extreme value seen so far. Their real values could be further out still.
        A time limit drops the slowest runs, which may be those with the longest echoes.
        To include them, run again with --retry timed-out and a longer --timeout.

      Runs: 2 counted, 2 failed.
      Most work: A 125.
      Precise: every interval is within its tolerance at 95% confidence, but failed runs may bias it.

      """

    prints(1, "A 125 99")
    prints(3, "A 125 1.5")
    second = run("--retry timed-out --timeout 8s")
    expect second.exit_code == 0 and second.stdout == """
      Seat  Band  Mean   +/-  Tolerance  Runs needed  Interval  Possible bias
      A     125   1.40  1.31          5            2  ok        0.150

      Failed runs:
        seed 3: no value for A 125

      Warning: failed runs could bias the answer.
        1 of 4 runs failed (25.0%), and the intervals only describe the others.
        Possible bias is how far a mean would move if the failed runs had all given the most
        extreme value seen so far. Their real values could be further out still.

      Runs: 3 counted, 1 failed.
      Recovered: seed 2.
      Most work: A 125.
      Precise: every interval is within its tolerance at 95% confidence, but failed runs may bias it.

      """

    expect run("--retry 3,47") == never_saved("seed 47")

    prints(2, "A 125 99")
    prints(3, "A 125 1.6")
    third = run("--retry 3,2,3 --max-runs 1")
    expect third.exit_code == 0 and third.stdout == """
      Seat  Band   Mean    +/-  Tolerance  Runs needed  Interval
      A     125   1.450  0.706          5            2  ok

      Runs: 4 counted, 0 failed.
      Recovered: seeds 2, 3.
      Most work: A 125.
      Precise: every interval is within its tolerance at 95% confidence.

      """
    expect show() == CommandResult { stdout: third.stdout } and seeds_started() == "1 2 3 4 2 3"
  })
}

test "fresh seeds follow a retry that widens an interval, and no command tries a seed twice" {
  with_simulator(() => {
    write_file("plan", "min-runs 2\nA 125 1\n")
    for index, value in ["1.0", "", "nan", "1.1", "nan", "1.7", "1.5", "1.8"] {
      prints(index + 1, if value == "" { "no licence" } else { "A 125 {value}" })
    }

    first = run("--retry all")
    expect first.exit_code == 0 and seeds_started() == "1 2 3 4"
    expect first.stdout.contains(
      "A     125   1.050  0.635          1            2  ok        0.0250"
    )
    expect first.stdout.contains("  seed 3: the value for A 125 isn't a usable number\n")

    prints(2, "A 125 3.0")
    prints(3, "no licence")
    second = run("--retry all")
    expect second.exit_code == 0 and seeds_started() == "1 2 3 4 2 3 5 6 7"
    expect second.stdout == """
      Seat  Band   Mean    +/-  Tolerance  Runs needed  Interval  Possible bias
      A     125   1.660  0.996          1            5  ok        0.383

      Failed runs:
        seed 3: no value for A 125
        seed 5: the value for A 125 isn't a usable number

      Warning: failed runs could bias the answer.
        2 of 7 runs failed (28.6%), and the intervals only describe the others.
        Possible bias is how far a mean would move if the failed runs had all given the most
        extreme value seen so far. Their real values could be further out still.

      Runs: 5 counted, 2 failed.
      Recovered: seed 2.
      Most work: A 125.
      Precise: every interval is within its tolerance at 95% confidence, but failed runs may bias it.

      """
  })
}

test "a precise study waits for its slowest retry, and keeps to its jobs" {
  with_simulator(() => {
    begin_with_failures()
    slow_seed(2, 5m)
    process = start_command(run_line("--retry 4,3,2 --jobs 2"))
    wait(5s)
    expect seeds_started() == "1 2 3 4 5 2 3"
    expect process.wait_for_exit(5m) == 0 and seeds_started() == "1 2 3 4 5 2 3 4"
    expect process.stdout().contains("Runs: 5 counted, 0 failed.\nRecovered: seeds 2, 3, 4.\n")
  })
}

test "once it's precise, a study waits for a retry, but not for a fresh seed" {
  with_simulator(() => {
    begin_with_failures()
    write_file("plan", "min-runs 3\nA1 250 5\n")
    slow_seed(2, 1m)
    slow_seed(6, 5m)
    result = run("--retry 2,3 --jobs 3")
    expect result.exit_code == 0 and seeds_started() == "1 2 3 4 5 2 3 6"
    expect saved_study().counted == [1, 5, 3, 2] and saved_study().is_fresh(6)
  })
}

test "a retry has its own command's time limit, and can be retried again" {
  with_simulator(() => {
    begin_with_failures()
    expect run("--retry 3 --timeout 5s").stdout
      .contains("Failed runs:\n  seeds 2, 4: exit code 9\n  seed 3: ran out of time\n\n")
    expect run("--retry timed-out").stdout.contains("2 failed.\nRecovered: seed 3.\n")
    expect run("--retry timed-out").exit_code == 0 and seeds_started() == "1 2 3 4 5 3 3"
  })
}

type Interruption = time_budget | signal | kill | edited_hall | cannot_start

test "a retry that's cut short leaves its old reason, and the same command resumes" {
  with_simulator(() => {
    write_file("hall", "1 s")
    begin_with_failures(["hall"])
    how = each(Interruption.all)
    if how is :cannot_start { script_seed(3, Script { runnable: false }) }
    max_time = if how is :time_budget { "15s" } else { "1h" }
    process = start_command(run_line("--retry 2,3,4 --max-time {max_time}"))
    wait(15s)
    match how {
      :time_budget | :cannot_start => {}
      :signal => process.signal(:term)
      :kill => process.signal(:kill)
      :edited_hall => write_file("hall", "2 s")
    }

    expect process.wait_for_exit(10s) == match how {
      :time_budget => 0
      :signal => 143
      :kill => 137
      :edited_hall | :cannot_start => 2
    }

    expect show().stdout.contains("Failed runs:\n  seeds 3, 4: exit code 9\n\n")

    write_file("hall", "1 s")
    slow_seed(3, 10s)
    expect run("--retry 2,3,4").stdout.contains("5 counted, 0 failed.\nRecovered: seeds 2, 3, 4.\n")
    expect seeds_started() == "1 2 3 4 5 2 3 3 4"
  })
}

test "the chosen seeds that the time budget leaves untried are named after the report" {
  with_simulator(() => {
    write_file("plan", "min-runs 3\nA 125 0.02\n")
    for seed in 1..=4 { script_seed(seed, Script { code: 1 }) }
    for index, value in ["1.0", "1.2", "1.1"] { prints(index + 5, "A 125 {value}") }
    _ = run("--max-runs 7")

    // Seed 1 fails again, just as it did before.
    for seed in 2..=4 {
      prints(seed, "A 125 1.1", after: if seed == 3 { 8s } else { 0s })
    }

    result = run("--csv --retry all --max-time 3s")
    expect result.exit_code == 1
    expect result.stdout == csv_heading + "A,125,1.100,0.130,0.02,67,too wide\n"
    expect result.stderr.ends_with("{show("--csv").stderr}Not retried: seeds 3, 4.\n")
    expect run("--retry 3 --max-time 3s").stderr.ends_with("\nNot retried: seed 3.\n")
  })
}

// Retries end in steps that are shorter than the 0.1 s that a run waits to be saved, and so does
// the command. A retry that crashes does so for the same reason as before.
test "however a command's retries are cut short, it names just the chosen seeds that it saved no try of" (
  retries: [(Step, Bool, Bool); 4],
  jobs: Jobs,
  ends_at: Step,
  signal: Bool?,
  has_csv: Bool,
) {
  with_timed_simulator(() => {
    for seed in 1..=4 { ends_after(seed, 0s, code: 1) }
    ends_after(5, 0s)
    _ = run("--max-runs 5")
    earlier = read_file("runs") else ""

    var chosen = List<Int>()
    for index, (step, crashes, is_chosen) in retries {
      ends_after(index + 1, 20ms + step_time * Int(step), code: if crashes { 1 } else { 0 })
      if is_chosen { chosen.push(index + 1) }
    }

    // Seed 5 has succeeded, so listing it doesn't choose it.
    listed = (chosen + [5]).reversed().map(seed => "{seed}").join(",")
    form = if has_csv { "--csv" } else { "" }
    time = step_time * (Int(ends_at) + 1)
    limit = if signal is none { "--max-time {time}" } else { "" }
    process = start_command(run_line("--retry {listed} --jobs {jobs} --max-runs 5 {limit} {form}"))
    if signal is some(is_term) and process.wait_for_exit(time) is none {
      process.signal(if is_term { :term } else { :int })
    }

    expect process.wait_for_exit(5s) is not none
    added = (read_file("runs") else "").trim_prefix(earlier)
    untried = chosen.filter(seed => not added.contains("\{\"seed\":{seed},")).map(seed => "{seed}")
    line: Text = match untried {
      [] => ""
      [seed] => "Not retried: seed {seed}.\n"
      _ => "Not retried: seeds {untried.join(", ")}.\n"
    }

    shown = show(form)
    expect process.stdout() == shown.stdout and process.stderr().ends_with(shown.stderr + line)
    expect process.stderr().count("Not retried") == line.count("Not retried")
  })
}

test "of several copies that retry at once, each seed is run by one" {
  with_simulator(() => {
    begin_with_failures()
    results = simulate(only: [], () => tasks.map_index(3, _ => run("--retry all")))
    expect results.all(result => {
      result.exit_code == 0 or result == refusal("runs: another process is running this study")
    })

    expect seeds_started() == "1 2 3 4 5 2 3 4" and saved_study().counted == [1, 5, 2, 3, 4]
  })
}

test "whatever crashes or fills the disk during retries, each seed ends up counted once" {
  with_simulator(() => {
    begin_with_failures()
    _ = simulate(() => run("--retry all --jobs 2"))
    (so_far, started) = (saved_study(), Exec.calls.size)
    expect (so_far.counted + so_far.failures.keys()).sorted() == [1, 2, 3, 4, 5]

    expect run("--retry all").stdout.contains("5 counted, 0 failed.\nRecovered: seeds 2, 3, 4.\n")
    expect Exec.calls.size == started + so_far.failures.size
    expect saved_study().estimates[0].mean.is_near(2.03, 1e-9)
  })
}

type Ending = low | high | crash | overrun
type Choice = nothing | all_failed | timed_out | even_seeds
data Sitting { choice: Choice, runs: [(Ending, Length); 5], jobs: Jobs, max_runs: Jobs }

test "over any commands, just the chosen seeds are tried again, first, and each has its say" (
  sittings: [Sitting; 3],
) {
  with_simulator(() => {
    write_file("plan", "min-runs 2\nA1 125 0.5")
    var latest = Map<Int, Ending>()
    for Sitting { choice, runs, jobs, max_runs } in sittings {
      for index, (ending, seconds) in runs {
        script_seed(index + 1, Script {
          code: if ending is :crash { 1 } else { 0 },
          steps: [
            :sleep(if ending is :overrun { 1h } else { 1s * Int(seconds) }),
            :stdout("A1 125 {Int(ending)}\n"),
          ],
        })
      }

      seeds = latest.keys().sorted()
      failed = seeds.filter(seed => latest[seed] is :crash | :overrun)
      evens = seeds.filter(seed => seed % 2 == 0).reversed().map(seed => "{seed}")
      (option, chosen): (Text, List<Int>) = match choice {
        :all_failed => ("--retry all", failed)
        :timed_out => ("--retry timed-out", failed.filter(seed => latest[seed] is :overrun))
        :even_seeds if not evens.is_empty() =>
          ("--retry {evens.join(",")}", failed.filter(seed => seed % 2 == 0))
        :even_seeds | :nothing => ("", [])
      }

      (budget, earlier) = (min(Int(max_runs), runs.size), Exec.calls.size)
      result = run("{option} --jobs {jobs} --max-runs {budget} --timeout 3s")
      started = Exec.calls[earlier..].filter_map(words => words[2].to_int())
      expect started.first_items(chosen.size) == chosen
      fresh = started[chosen.size..]
      expect fresh.all(seed => not latest.has(seed) and seed <= budget)
      expect Set.of(fresh).size == fresh.size

      // A fresh run may be stopped once the study is precise, but a retry may not.
      study = saved_study()
      for seed in chosen + fresh.filter(seed => not study.is_fresh(seed)) {
        latest[seed] = runs[seed - 1].0
      }

      var values = List<F64>(), has_gap = false
      for seed in 1..=runs.size {
        ending = latest.get(seed)
        expect (study.failures.get(seed) is some(:timed_out)) == (ending == :overrun)
        expect (study.failures.get(seed) is some(:exited(1, _))) == (ending == :crash)
        has_gap = has_gap or ending is none
        if has_gap and seed <= budget { expect study.is_precise() }
        if not has_gap and ending is some(:low | :high) { values.push(F64(Int(ending == :high))) }
      }

      expect study.counted.size == values.size
      expect (study.estimates[0].mean * F64(values.size)).is_near(values.sum(), 1e-9)
      expect result.exit_code == if study.is_precise() { 0 } else { 1 }
      expect result.stdout == show().stdout
    }
  })
}
